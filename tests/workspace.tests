// Workspace reads a file or lists a folder, and stays inside its own.
import actionkeys { Digest, Entry, Files, InvalidInput, UnreadableInput, Workspace }
import grants
import io
import system { FakeDisk }
import tasks
import ./helpers { digest_of }

const large: List<u8> = List.filled_by(200_000, i => u8(i % 251))

fn sample_disk() -> FakeDisk {
  var disk = FakeDisk.new()
  disk.write_file("project/src/a.c", "int a;")
  disk.write_file("project/empty.h", "")
  disk.write_file("project/large.bin", large)
  disk.write_file("secret.txt", "hunter2")
  disk
}

with Fs, Disk, FileInfo, FileControl = sample_disk()
with Files = Workspace.new(grants.readable("project"))

test "a file's digest is that of all its contents" {
  expect digest_of("./src/a.c") == Digest.of("int a;")
  expect digest_of("empty.h") == Digest.of("")
  expect digest_of("large.bin") == Digest.of(large)
  expect Disk.open_count() == 0
}

test "any contents are hashed just as they are" (contents: List<u8>) {
  Disk.write_file("project/any.bin", contents)
  expect digest_of("any.bin") == Digest.of(contents)
}

test "no line ending, byte order mark or other pair of bytes is tidied away" {
  pairs = List.filled_by(1 << 16, i => u16(i)).flat_map(pair => copy pair.be_bytes()[..])
  contents = concat([[0xef, 0xbb, 0xbf], pairs, " \r\n"])
  Disk.write_file("project/pairs.bin", contents)
  expect digest_of("pairs.bin") == Digest.of(contents)
}

test "a missing file or a folder has no digest" {
  expect digest_of("src/b.c") fails UnreadableInput { path: "src/b.c", reason: :missing }
  expect digest_of("src") fails UnreadableInput { path: "src", reason: :is_folder }
  expect digest_of("") fails UnreadableInput { path: ".", reason: :is_folder }
}

test "nothing outside the workspace is read" {
  path = each("../secret.txt", "src/../../secret.txt", "/here/secret.txt")
  expect digest_of(path) fails UnreadableInput { reason: :invalid, .. }
}

test "tasks can read through one workspace at the same time" {
  paths: List<Text> = ["large.bin", "src/a.c", "large.bin"]
  expect tasks.map(paths, path => digest_of(path))
    == [Digest.of(large), Digest.of("int a;"), Digest.of(large)]
}

test "a failing disk never gives the digest of part of a file" {
  simulate(() => {
    digest = digest_of("large.bin") catch UnreadableInput(_) { return }
    expect digest == Digest.of(large)
  })
}

test "a folder's entries say which are folders" {
  expect Files.list(each(".", "src/..")) == :found([
    Entry { name: "empty.h", is_folder: false },
    Entry { name: "large.bin", is_folder: false },
    Entry { name: "src", is_folder: true },
  ])
}

test "only a folder in the workspace can be listed" {
  expect Files.list("nope") == :failed(:missing)
  expect Files.list("src/a.c") == :failed(:not_folder)
  expect Files.list(each("..", "../project", "/here/project")) == :failed(:invalid)
}

test "an input that the system can't open doesn't get the key of a file that it can" {
  path: Text = each("src/a.c/", "src/a.c/.")
  expect io.read(system.any_path("project/{path}")) fails io.Error { reason: :not_folder, .. }
  expect digest_of(path) fails InvalidInput(e) and e.path == path
}
