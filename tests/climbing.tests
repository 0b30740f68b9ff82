// Inputs with ".." in them, as a compiler lists its headers.
import actionkeys { Action, ActionKey, Digest, Files, Workspace }
import grants
import system { FakeDisk }

fn sample_disk() -> FakeDisk {
  var disk = FakeDisk.new()
  disk.write_file("project/a.c", "top")
  disk.write_file("project/src/a.c", "in src")
  disk.write_file("project/src/deep/a.c", "in deep")
  disk.write_file("project/include/a.h", "header")
  disk
}

with Fs, Disk, FileInfo, FileControl = sample_disk()
with Files = Workspace.new(grants.readable("project"))

fn key_of(path: Text) -> ActionKey { actionkeys.derive(Action.new(["cc"], "gcc 13", [path])).key }

fn digest_of(path: Text) -> Digest { key_of(path).description.inputs[0].digest }

test "a header is read by the path that the compiler lists" {
  expect digest_of("src/../include/a.h") == Digest.of("header")
}
