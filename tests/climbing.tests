// Inputs with ".." in them, as a compiler lists its headers.
import actionkeys { Digest, Files, UnreadableInput, Workspace }
import file_details
import grants
import io
import system { FakeDisk }
import tasks
import ./helpers { Rule, digest_of }

fn sample_disk() -> FakeDisk {
  var disk = FakeDisk.new()
  disk.write_file("project/a.c", "top")
  disk.write_file("project/src/a.c", "in src")
  disk.write_file("project/src/deep/a.c", "in deep")
  disk.write_file("project/include/a.h", "header")
  disk
}

with Fs, Disk, FileInfo, FileControl = sample_disk()
with Files = Workspace.new(grants.readable("project"))

fn add_link() {
  io.make_folders("project/src/deep/sub")
  file_details.make_symlink("src/deep", "project/in")
}

test "a header is read by the path that the compiler lists" {
  expect digest_of("src/../include/a.h") == Digest.of("header")
}

test "a path may step back out of any real folder, even one that it reached through a link" {
  add_link()
  expect digest_of("src/deep/../../a.c") == Digest.of("top")
  expect digest_of("in/sub/../a.c") == Digest.of("in deep")
  expect digest_of("./src//../src/deep/./../a.c") == Digest.of("in src")
}

test "an input keeps its .. in the key and in an explanation" {
  rule = Rule { inputs: ["src/../include/a.h"] }
  first = rule.key()
  expect first.digest != Rule { inputs: ["include/a.h"] }.key().digest
  Disk.write_file("project/include/a.h", "edited")
  expect rule.key().first_change_since(first) == :input("src/../include/a.h", :changed)
}

test "a path can't step back out of a link, or climb above the workspace" {
  add_link()
  path: Text = each(
    "in/../a.c",
    "in/sub/../../a.c",
    "../project/a.c",
    "src/../../project/a.c",
    "/../a.c",
    "/src/../a.c",
  )
  expect digest_of(path) fails UnreadableInput(e) and e.path == path and e.reason == :invalid
}

test "a path can't step back out of what isn't a folder, or end at a folder" {
  expect digest_of("nope/../a.c") fails UnreadableInput { path: "nope/../a.c", reason: :missing }
  expect digest_of("a.c/../a.c") fails UnreadableInput { path: "a.c/../a.c", reason: :not_folder }
  expect digest_of("a.c/b/../../a.c") fails UnreadableInput { reason: :not_folder, .. }
  expect digest_of("src/..") fails UnreadableInput { path: "src/..", reason: :is_folder }
}

test "of several faults in a path, the first gives the reason" {
  expect digest_of("nope/../../a.c") fails UnreadableInput { reason: :missing, .. }
  expect digest_of("../nope/../a.c") fails UnreadableInput { reason: :invalid, .. }
}

test "a path that hasn't been cleaned is refused if the port is called directly" {
  expect Files.digest(each("./../a.c", "src/./../a.c", "src//../a.c", "./a.c")) == :failed(:invalid)
}

test "tasks that climb at the same time on a failing disk never get another file's digest" {
  add_link()
  paths: List<Text> = ["in/sub/../a.c", "src/../a.c", "in/../a.c"]
  expected: List<Digest?> = [Digest.of("in deep"), Digest.of("top"), none]
  expect tasks.map(paths, path => some(digest_of(path)) catch UnreadableInput(_) { none })
    == expected

  simulate(() => {
    digests = tasks.map(paths, path => some(digest_of(path)) catch UnreadableInput(_) { none })
    for i, digest in digests { expect digest is none or digest == expected[i] }
  })
}
