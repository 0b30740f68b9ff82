// Fake files, for testing a build tool's keys with no disk. A test that says `with actionkeys`
// starts with an empty FakeFiles, and fills it through the port, as in
// `actionkeys.Files.write("main.c", "int main;")`.

import sorted { SortedMap }

// A folder only has a node if a test made it, or made it unreadable.
type FakeNode = file(Files.digest) | folder | unreadable_folder(system.FsError)

// It's shared, so that a build's tasks can derive keys at the same time.
pub shared type FakeFiles {
  nodes: SortedMap<Text, FakeNode> = SortedMap(),
  pub readonly paths_read: List<Text> = [],
  pub readonly paths_listed: List<Text> = [],
}

pub fn FakeFiles.new() -> FakeFiles { FakeFiles {} }

// Creates or replaces a file.
pub fn FakeFiles.write(edit self, path: Str, contents: [u8]) {
  _ = @nodes.put(clean_path(path), :file(:found(Digest.of(contents))))
}

// Creates a folder, which exists even while no file is below it.
pub fn FakeFiles.make_folder(edit self, path: Str) { _ = @nodes.put(clean_path(path), :folder) }

// Makes a file fail to read until it's written again, or a folder fail to list until it's made
// again. To remove a file, or a folder and all that's below it, give :missing as the reason.
pub fn FakeFiles.make_unreadable(edit self, path: Str, reason: system.FsError) {
  cleaned = clean_path(path)
  is_folder = @is_folder(cleaned)
  if reason is :missing {
    _ = @nodes.remove(cleaned)
    if is_folder {
      @nodes.retain((other, _) => path_below(cleaned, other) is none)
    }
  } else {
    _ = @nodes.put(
      cleaned,
      if is_folder { :unreadable_folder(reason) } else { :file(:failed(reason)) },
    )
  }
}

pub FakeFiles is Files {
  fn digest(edit self, path: Str) -> Files.digest {
    @paths_read.push(path)
    if @nodes.get(path) is some(:file(answer)) { answer } else { :failed(:missing) }
  }

  fn list(edit self, path: Str) -> Files.list {
    @paths_listed.push(path)
    entries = @entries_of(path)
    match @nodes.get(path) {
      some(:unreadable_folder(reason)) | some(:file(:failed(reason))) => :failed(reason)
      some(:file(_)) if entries.is_empty() => :failed(:not_folder)
      none if entries.is_empty() and path != "." => :failed(:missing)
      else => :found(entries)
    }
  }
}

fn FakeFiles.is_folder(self, path: Str) -> Bool {
  node = @nodes.get(path) else return path == "." or not @entries_of(path).is_empty()
  node is not :file(_)
}

fn FakeFiles.entries_of(self, folder: Str) -> List<Entry> {
  var entries = Set<Entry>()
  for (path, node) in sorted.with_prefix(@nodes.iter(), prefix_of(folder)).pairs() {
    below = path_below(folder, path) else continue
    (name, rest) = below.cut('/')
    entries.add(Entry { name, is_folder: rest is not none or node is not :file(_) })
  }

  entries.keys()
}

// Returns the rest of a path that's below a folder. A ".." isn't followed, so src/../a.c is below
// "src/..", and not below "src".
fn path_below(folder: Str, path: Str) -> Str? {
  rest = try path.strip_prefix(prefix_of(folder))
  if rest.split('/').any(name => name is "" | "." | "..") { none } else { rest }
}

fn prefix_of(folder: Str) -> Text {
  if folder == "." { "" } else if folder == "/" { "/" } else { "{folder}/" }
}

with Files = replaceable(FakeFiles.new())
