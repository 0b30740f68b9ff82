// The provider of `Files` that reads a real folder. The parts in workspace/ follow a "..", say
// which entries are folders, and find loops.

part of actionkeys

// Reads the files below one folder, a piece at a time, so their size doesn't matter. It refuses an
// absolute path, a link that leads out of the folder, and a ".." that steps back out of a link or
// climbs above the folder.
pub type Workspace { root: grants.Readable, hides_names: Bool }

pub fn Workspace.new(take root: grants.Readable) -> Workspace uses files.read {
  Workspace { hides_names: hides_names(edit root), root }
}

// A handle from `grants.readable_files` lists only the names that it was given, so a new file would
// go unnoticed. Whatever those are, it denies every `open`. Other handles call "." invalid there,
// so neither kind touches the disk.
fn hides_names(edit root: grants.Readable) -> Bool {
  _ = root.open(".") catch e { return e.reason is not :invalid }
  true
}

pub Workspace is Files {
  fn digest(self, path: Str) -> Files.digest uses files.read {
    // Unless the path is refused, it makes one read, of the file that it's asked for. It has a
    // digest only if that worked.
    claim never uses files except [grants.Readable.read_with, grants.Readable.stat]
    claim Workspace.resolve.calls.size == 1
    claim grants.Readable.read_with.calls.size == if Workspace.resolve returned _ { 1 } else { 0 }
    claim before grants.Readable.read_with(_, name, _) {
      any Workspace.resolve(_, asked) returned resolved { asked == path and name == resolved }
    }

    claim (result is :found(_)) == (grants.Readable.read_with returned _)

    name = @resolve(path) catch reason { return :failed(reason) }
    var hash = sha256.Sha256.new()
    @root.read_with(name, piece => hash.add(piece)) catch e { return :failed(e.reason) }
    :found(Digest { bytes: hash.digest() })
  }

  fn list(self, path: Str) -> Files.list uses files.read {
    // It lists only the folder that it's asked for, and passes on every name in it. It reads no
    // byte of any file.
    claim never uses files except [
      grants.Readable.list_names,
      grants.Readable.list,
      grants.Readable.stat,
      grants.Readable.read_bytes_at,
    ]

    claim before grants.Readable.read_bytes_at(_, _, _, size) { size == 0 }

    // Any entry may be an output, and even opening a pipe disturbs its writer.
    claim before grants.Readable.read_bytes_at(_, name, _, _) { was_seen_to_be_no_pipe(name) }

    claim before grants.Readable.list_names(_, name) {
      any Workspace.resolve(_, asked) returned resolved { asked == path and name == resolved }
    }

    claim before grants.Readable.list(_, name) { grants.Readable.list_names(name: name) returned _ }
    claim (result is :found(_)) == (grants.Readable.list_names returned _)
    claim if result is :found(entries) {
      last grants.Readable.list_names returned names and entries.map(entry => entry.name) == names
    }

    folder = @resolve(path) catch reason { return :failed(reason) }
    if @hides_names { return :failed(:denied) }
    if @closes_loop(folder) { return :failed(:invalid) }

    // `root.list` would leave out a name that it can't look up.
    names = @root.list_names(folder) catch e { return :failed(e.reason) }

    // Looking up the whole folder only saves calls if it has more than one entry.
    kinds = if names.size > 1 { @kinds_in(folder) } else { Map() }
    :found(names.map(name => {
      Entry { name, is_folder: @should_list(path_in(folder, name), kinds.get(name)) }
    }))
  }
}

// Whether a call failed because a path or a name in it is too long, or it has too many links. Those
// all have one reason, which a handle also gives for a name that it refuses.
fn is_past_limits(reason: system.FsError) -> Bool { reason is :invalid }

// Whether the system was asked about something below a path, and answered or denied us. If the path
// led to a pipe, a device or a file that we could open, it would have said that it's not a folder.
spec fn was_seen_to_be_no_pipe(path: Str) -> Bool {
  (any grants.Readable.stat(_, below) returned _ { below.starts_with(path + "/") })
    or any grants.Readable.stat(_, below) failed problem {
      below.starts_with(path + "/") and problem.reason is :denied
    }
}
