// Fake files, for testing a build tool's keys with no disk. A test that says `with actionkeys`
// starts with an empty FakeFiles, and fills it through the port, as in
// `actionkeys.Files.write("main.c", "int main;")`.

import sorted { SortedMap }

// A folder only has a node if a test made it, or made it unreadable. A path that was made
// unreadable while nothing was there is `unknown`. That counts as a file, but the test may mean a
// folder, so listing it gives the reason too.
type FakeNode =
  | file(Files.digest)
  | unknown(system.FsError)
  | folder
  | unreadable_folder(system.FsError)

fn FakeNode.is_folder(self) -> Bool { self is :folder | :unreadable_folder(_) }

// It's shared, so that a build's tasks can derive keys at the same time.
pub shared type FakeFiles {
  nodes: SortedMap<Text, FakeNode> = SortedMap(),
  pub readonly paths_read: List<Text> = [],
  pub readonly paths_listed: List<Text> = [],
}

pub fn FakeFiles.new() -> FakeFiles { FakeFiles {} }

// Creates or replaces a file.
pub fn FakeFiles.write(edit self, path: Str, contents: [u8]) {
  _ = @nodes.put(clean_path(path), :file(:found(Digest.of(contents))))
}

// Creates a folder, which exists even while no file is below it.
pub fn FakeFiles.make_folder(edit self, path: Str) { _ = @nodes.put(clean_path(path), :folder) }

// Makes a file fail to read until it's written again, or a folder fail to list until it's made
// again. To remove a file, or a folder and all that's below it, give :missing as the reason.
pub fn FakeFiles.make_unreadable(edit self, path: Str, reason: system.FsError) {
  cleaned = clean_path(path)
  is_folder = @is_folder(cleaned)
  if reason is :missing {
    _ = @nodes.remove(cleaned)
    if is_folder {
      @nodes.retain((other, _) => path_below(cleaned, other) is none)
    }
  } else if is_folder {
    _ = @nodes.put(cleaned, :unreadable_folder(reason))
  } else if @nodes.get(cleaned) is some(:file(_)) {
    _ = @nodes.put(cleaned, :file(:failed(reason)))
  } else {
    _ = @nodes.put(cleaned, :unknown(reason))
  }
}

pub FakeFiles is Files {
  fn digest(edit self, path: Str) -> Files.digest {
    @paths_read.push(path)
    match @nodes.get(path) {
      some(:file(answer)) => answer
      some(:unreadable_folder(reason) | :unknown(reason)) => :failed(reason)
      else => :failed(if @is_folder(path) { :is_folder } else { @why_absent(path) })
    }
  }

  fn list(edit self, path: Str) -> Files.list {
    @paths_listed.push(path)
    entries = @entries_of(path)
    match @nodes.get(path) {
      some(:file(_)) if entries.is_empty() => :failed(:not_folder)
      some(:unreadable_folder(reason) | :unknown(reason) | :file(:failed(reason))) =>
        :failed(reason)
      none if entries.is_empty() and path != "." => :failed(@why_absent(path))
      else => :found(entries)
    }
  }
}

fn FakeFiles.is_folder(self, path: Str) -> Bool {
  node = @nodes.get(path) else return path == "." or not @entries_of(path).is_empty()
  node.is_folder()
}

// The reason that a disk gives for a path with nothing at it. A step that's a folder as well as a
// file counts as a folder.
fn FakeFiles.why_absent(self, path: Str) -> system.FsError {
  var rest = path
  while rest.cut_last('/') is (before, some(_)) {
    if @nodes.get(before) is some(node)
        and not node.is_folder()
        and @entries_of(before).is_empty() {
      return :not_folder
    }

    rest = before
  }

  :missing
}

fn FakeFiles.entries_of(self, folder: Str) -> List<Entry> {
  var entries = Set<Entry>()
  for (path, node) in sorted.with_prefix(@nodes.iter(), path_in(folder, "")).pairs() {
    below = path_below(folder, path) else continue
    (name, rest) = below.cut('/')
    entries.add(Entry { name, is_folder: rest is not none or node.is_folder() })
  }

  entries.keys()
}

// Returns the rest of a path that's below a folder. A ".." isn't followed, so src/../a.c is below
// "src/..", and not below "src".
fn path_below(folder: Str, path: Str) -> Str? {
  rest = try path.strip_prefix(path_in(folder, ""))
  if rest.split('/').all(name => is_valid_entry(name)) { rest } else { none }
}

with Files = replaceable(FakeFiles.new())
