// Workspace refuses links that go round in a loop, and no others.
import actionkeys { Files, UnreadableInput, Workspace }
import file_details
import grants
import io
import system
import ./helpers { Rule }
import ./samples { project_disk, usual, usual_inputs }

with Fs, Disk, FileInfo, FileControl = project_disk()
with Files = Workspace.new(grants.readable("project"))

test "links that go round in a loop give no key, and the second lap isn't made" {
  target: Path = each(".", "..", "../include")
  file_details.make_symlink(target, "project/include/x")
  file_details.make_symlink(target, "project/include/y")
  expect usual.key() fails UnreadableInput(e)
    and e.path.starts_with("include/x/")
    and e.reason == :invalid
  expect Files.list.calls.size <= 8 and Files.digest never called
}

test "a loop may take more than one link" {
  file_details.make_symlink("../third", "project/include/t")
  file_details.make_symlink("../include", "project/third/i")
  expect usual.key() fails UnreadableInput { path: "include/t/i/t", reason: :invalid }
}

test "a forked loop of more links than the system follows is refused promptly" {
  for i in 0..50 {
    io.make_folders("project/gen/{i}")
    for name in ["x", "y"] {
      file_details.make_symlink(system.any_path("../{(i + 1) % 50}"), "project/gen/{i}/{name}")
    }
  }

  expect Rule { ..usual, folders: ["gen"] }.key() fails UnreadableInput(e)
    and e.path.starts_with("gen/0/x/")
    and e.reason == :invalid
  expect Files.list.calls.size < 50
}

test "two links to one folder aren't a loop, and nor is a loop on the way to a declared folder" {
  file_details.make_symlink("../third", "project/include/t")
  file_details.make_symlink("../../third", "project/include/sys/t")
  expect usual.input_paths().filter(path => not usual_inputs.has(path))
    == ["include/sys/t/config.h", "include/t/config.h"]

  file_details.make_symlink(".", "project/self")
  expect Rule { folders: ["self/self/third"] }.input_paths() == ["self/self/third/config.h"]
}

// `cp -al` and stores that merge equal files give one link several names.
test "one link in two folders isn't a loop if it leads to two places" {
  Disk.write_file("project/gen/sub/sub/d.h", "d")
  file_details.make_symlink("sub", "project/gen/next")
  file_details.make_hard_link("project/gen/next", "project/gen/sub/next")
  expect Rule { folders: ["gen"] }.input_paths()
    == ["gen/next/next/d.h", "gen/next/sub/d.h", "gen/sub/next/d.h", "gen/sub/sub/d.h"]
}
