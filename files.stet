// The package's only way to learn about files.

part of actionkeys

// A SHA-256 digest, which prints as hex.
pub data Digest { bytes: [u8; 32] }

pub fn Digest.of(contents: [u8]) -> Digest {
  claim result.bytes == sha256.sha256_of(contents)

  Digest { bytes: sha256.sha256(contents) }
}

pub Digest is Shown {
  fn text(self) -> Text { codec.hex(@bytes) }
}

// One name in a folder. A link counts as what it leads to, and all but a folder counts as a file.
pub data Entry { name: Text, is_folder: Bool }

// Gives the digest of an input, and the entries of a folder in any order. It can't return a file's
// contents, and a build tool that already knows its files can answer without reading anything.
//
// The operations don't say `reads path`, since only a fully trusted package may call one that
// does. Nor are they `readonly`, which would stop a provider from remembering what it has hashed.
pub port Files {
  digest(path: Str) within forever -> found(Digest) | failed(system.FsError)
  list(path: Str) within forever -> found(List<Entry>) | failed(system.FsError)
}

// Reads the files below one folder, a piece at a time, so their size doesn't matter. It refuses an
// absolute path, a link that leads out of the folder, and a ".." that steps back out of a link or
// climbs above the folder.
pub type Workspace { root: grants.Readable, hides_names: Bool }

pub fn Workspace.new(take root: grants.Readable) -> Workspace uses files.read {
  hides_names = is_restricted(edit root)
  Workspace { root, hides_names }
}

// A handle from `grants.readable_files` lists only the names that it was given, so a new file would
// go unnoticed. Whatever those are, it denies every `open`. Other handles call "." invalid there,
// so neither kind touches the disk.
fn is_restricted(edit root: grants.Readable) -> Bool {
  _ = root.open(".") catch e { return e.reason is not :invalid }
  true
}

pub Workspace is Files {
  fn digest(self, path: Str) -> Files.digest uses files.read {
    // Unless the path is refused, it makes one read, of the file that it's asked for. It has a
    // digest only if that worked.
    claim never uses files except [grants.Readable.read_with, grants.Readable.stat]
    claim Workspace.resolve.calls.size == 1
    claim grants.Readable.read_with.calls.size == if Workspace.resolve returned _ { 1 } else { 0 }
    claim before grants.Readable.read_with(_, name, _) {
      any Workspace.resolve(_, asked) returned resolved { asked == path and name == resolved }
    }

    claim (result is :found(_)) == (grants.Readable.read_with returned _)

    name = @resolve(path) catch reason { return :failed(reason) }
    var hash = sha256.Sha256.new()
    @root.read_with(name, piece => hash.add(piece)) catch e { return :failed(e.reason) }
    :found(Digest { bytes: hash.digest() })
  }

  fn list(self, path: Str) -> Files.list uses files.read {
    // It lists only the folder that it's asked for, and passes on every name in it. It reads no
    // byte of any file.
    claim never uses files except [
      grants.Readable.list_names,
      grants.Readable.list,
      grants.Readable.stat,
      grants.Readable.read_bytes_at,
    ]

    claim before grants.Readable.read_bytes_at(_, _, _, size) { size == 0 }

    // Any entry may be an output, and even opening a pipe disturbs its writer.
    claim before grants.Readable.read_bytes_at(_, name, _, _) { was_seen_to_be_no_pipe(name) }

    claim before grants.Readable.list_names(_, name) {
      any Workspace.resolve(_, asked) returned resolved { asked == path and name == resolved }
    }

    claim before grants.Readable.list(_, name) { grants.Readable.list_names(name: name) returned _ }
    claim (result is :found(_)) == (grants.Readable.list_names returned _)
    claim if result is :found(entries) {
      last grants.Readable.list_names returned names and entries.map(entry => entry.name) == names
    }

    folder = @resolve(path) catch reason { return :failed(reason) }
    if @hides_names { return :failed(:denied) }
    if @closes_loop(folder) { return :failed(:invalid) }

    // `root.list` would leave out a name that it can't look up.
    names = @root.list_names(folder) catch e { return :failed(e.reason) }
    kinds = if names.size > 1 { @kinds_in(folder) } else { Map() }
    :found(names.map(name => {
      Entry { name, is_folder: @is_folder(path_in(folder, name), kinds.get(name)) }
    }))
  }
}

// Looks up a folder's entries in one call, which follows the links on the way to it just once. It
// may miss some or all of them, and those have to be looked up one by one.
fn Workspace.kinds_in(self, folder: Str) -> Map<Text, system.FileKind> {
  entries = @root.list(folder) catch _ { return Map() }
  Map.of(entries, entry => (entry.name, entry.stat.kind))
}

// What can't be looked up or followed counts as a file, so that reading it gives the reason. But a
// path that's too long, or has too many links, counts as a folder. Listing that ends the walk at
// once, where it would otherwise try every way through a long loop before anything was read.
fn Workspace.is_folder(self, path: Str, known_kind: system.FileKind?) -> Bool {
  kind = (known_kind else @root.stat(path)?.kind) catch e { return e.reason is :invalid }
  if kind == :link { @leads_to_folder(path) } else { kind == :folder }
}

// One byte more than most disks allow in a name, and a path of the same size that they do allow.
const overlong_name = "x".repeat(256)
const padding = "{"x".repeat(128)}/{"x".repeat(127)}"

// `stat` doesn't follow a link, but it has to if it's asked for a name below one. That opens
// nothing, and fails with `not_folder` if the link leads to a file or a pipe. Only a folder gets as
// far as finding the name too long, so an overlong one usually settles it in a single call.
fn Workspace.leads_to_folder(self, link: Str) -> Bool {
  name = if @fits("{padding}/{link}") {
    overlong_name
  } else if @fits("xx{link}") {
    "x"
  } else {
    // No name fits below the link, so it's only of use as a file, unless it's too long itself.
    return not @fits(link)
  }

  _ = @root.stat("{link}/{name}") catch e {
    if e.reason is not :denied { return e.reason is :invalid }
    none
  }

  // It leads to a folder, nowhere, or out of our reach. A read of no bytes says which, and unlike a
  // listing it doesn't look inside what may be an output.
  _ = @root.read_bytes_at(link, 0, 0) catch e { return e.reason is :is_folder | :invalid }
  false
}

// Whether the system takes a path of this length, counting the workspace's own.
fn Workspace.fits(self, path: Str) -> Bool {
  _ = @root.stat(path) catch e { return e.reason is not :invalid }
  true
}

// Whether a path ends in a link that it has been through already, and could go round again without
// end. The system would refuse it in the end, but only after we had listed dozens of laps.
fn Workspace.closes_loop(self, path: Str) -> Bool {
  // A lap ends at the name where it began, so no other step is worth looking up.
  starts = earlier_steps_of_same_name(path)
  if starts.is_empty() { return false }
  link = @look_up(path) else return false
  link.kind is :link and starts.any(start => {
    @look_up(start) is some(earlier)
      and earlier.is_same_file(link)
      and @goes_round(path, lap: path.trim_prefix(start))
  })
}

// Returns the shorter paths along this one that end in the same name as it does, longest first.
fn earlier_steps_of_same_name(path: Str) -> List<Str> {
  var steps = List<Str>(), rest = path
  while rest.cut_last('/') is (before, some(_)) {
    if last_name_of(before) == last_name_of(path) { steps.push(before) }
    rest = before
  }

  steps
}

fn last_name_of(path: Str) -> Str { path.cut_last('/').1 else path }

// Whether a lap can be added to a path until the system finds it too long, or with too many links.
// Meeting a link twice isn't enough, since a hard link to it can lead elsewhere.
fn Workspace.goes_round(self, path: Str, lap: Str) -> Bool {
  var further = "{path}{lap}"
  while (@root.stat(further) catch e { return e.reason is :invalid }) is not none {
    further.add(lap)
  }

  false
}

fn Workspace.look_up(self, path: Str) -> system.Stat? {
  @root.stat(path) catch _ { none }
}

// Returns a path to the same place that has no "..", since `root` accepts none.
fn Workspace.resolve(self, path: Str) -> Text fails system.FsError {
  claim if not path.parts('/').has("..") {
    succeeds and result == path and grants.Readable.stat never called
  }

  // It's refused only for how it's written, or for a step that wasn't seen to be a real folder.
  claim if path.parts('/').has("..") { succeeds == (stays_below(path) and saw_only_folders()) }

  // The system would reach the same place by either path.
  claim every layout: Layout {
    if succeeds and folders_lead_back(layout) {
      place_of(steps_of(result), layout) == place_of(steps_of(path), layout)
    }
  }

  if not path.split('/').has("..") { return path }

  // Every part has to be a real step, or the ".." in ./../a.c would seem to undo the ".".
  if path.starts_with("/") or not looks_clean(path) { fail :invalid }
  var names = List<Str>()
  parts = path.split('/').list()
  for i, name in parts {
    invariant names.size == depth_of(parts[..i]) and saw_only_folders()
    invariant every end in 0..=i { depth_of(parts[..end]) >= 0 }
    invariant every kept in names { is_step(kept) and kept != ".." and not kept.has('/') }
    invariant every layout: Layout {
      if folders_lead_back(layout) { place_of(names, layout) == place_of(parts[..i], layout) }
    }

    if name != ".." {
      names.push(name)
    } else {
      if names.is_empty() { fail :invalid }
      proof splitting_undoes_joining(names)
      @check_real_folder(names.join("/"))
      _ = names.pop()
    }
  }

  prove steps_of(path) == parts
  proof if names.size > 0 { splitting_undoes_joining(names) }
  prove steps_of(names.join("/")) == names
  if names.is_empty() { "." } else { names.join("/") }
}

// A ".." undoes a step into a real folder. After a link, it leads to the parent of the link's
// target.
fn Workspace.check_real_folder(self, path: Str) fails system.FsError {
  stat = (@root.stat(path) catch e { fail e.reason }) else fail :missing
  if stat.kind is :link { fail :invalid }
  if stat.kind is not :folder { fail :not_folder }
}

// An input has no digest, or a folder has no listing, so there's no key. The path may be one that
// was found below a declared folder.
pub data UnreadableInput { path: Text, reason: system.FsError }

pub UnreadableInput is Shown {
  fn text(self) -> LogLine { "can't read the declared input {@path}: {@reason}" }
}

fn read_digest(path: Str) -> Digest {
  match Files.digest(path) {
    :found(digest) => digest
    :failed(reason) => fail UnreadableInput { path, reason }
    // std's own file calls report these three in the same way.
    :canceled => fail UnreadableInput { path, reason: :canceled }
    :timed_out => fail UnreadableInput { path, reason: :busy }
    :malformed => fail UnreadableInput { path, reason: :other }
  }
}
