// Fake files, for testing a build tool's keys with no disk. A test that says `with actionkeys`
// starts with an empty FakeFiles, and fills it through the port, as in
// `actionkeys.Files.write("main.c", "int main;")`.

// It's shared, so that a build's tasks can derive keys at the same time.
pub shared type FakeFiles {
  files: Map<Text, Files.digest> = Map(),
  pub readonly paths_read: List<Text> = [],
}

pub fn FakeFiles.new() -> FakeFiles { FakeFiles {} }

// Creates or replaces a file.
pub fn FakeFiles.write(edit self, path: Str, contents: [u8]) {
  @files[clean_path(path)] = :found(Digest.of(contents))
}

// Makes a file fail to read until it's written again. To remove it, give :missing as the reason.
pub fn FakeFiles.make_unreadable(edit self, path: Str, reason: system.FsError) {
  @files[clean_path(path)] = :failed(reason)
}

pub FakeFiles is Files {
  fn digest(edit self, path: Str) -> Files.digest {
    @paths_read.push(path)
    @files.get(path) else :failed(:missing)
  }
}

with Files = replaceable(FakeFiles.new())
