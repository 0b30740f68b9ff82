// Input folders, as Workspace finds them on a disk.
import actionkeys { Description, Digest, Files, UnreadableInput, Workspace }
import file_details
import grants
import io
import system { FakeDisk }
import ./helpers { Rule, explained, paths_in }

fn sample_disk() -> FakeDisk {
  var disk = FakeDisk.new()
  disk.write_file("project/src/m.c", "main")
  disk.write_file("project/include/a.h", "a")
  disk.write_file("project/include/sys/b.h", "b")
  disk.write_file("project/include/.hidden", "h")
  disk.write_file("project/include-x/c.h", "c")
  disk.write_file("project/third/config.h", "one")
  disk.write_file("outside/secret.h", "hunter2")
  disk.folders["project/gen"] = true
  disk
}

with Fs, Disk, FileInfo, FileControl = sample_disk()
with Files = Workspace.new(grants.readable("project"))

const usual = Rule {
  inputs: ["src/m.c"],
  folders: ["third", "./include/", "include"],
  outputs: ["m.o"],
}

const usual_inputs: List<Text> = [
  "include/.hidden", "include/a.h", "include/sys/b.h", "src/m.c", "third/config.h",
]

test "a description has the declared folders, and every file below them" {
  key = usual.key()
  expect key.description.folders == ["include", "third"] and paths_in(key) == usual_inputs
  expect key.description.inputs.map(input => input.digest)
    == ["h", "a", "b", "main", "one"].map(contents => Digest.of(contents))
  expect key.is_shareable()
  expect Description.decode(key.description.encode()) == key.description

  var folders = usual.folders
  folders.swap(0, each(0..3))
  folders.swap(1, each(1..3))
  expect Rule { ..usual, folders }.key() == key
}

test "a header that shadows another changes the key, until it's deleted" {
  first = usual.key()
  Disk.write_file("project/include/config.h", "")
  expect explained(usual.key(), first) == "the input include/config.h was added"
  expect usual.key().digest != first.digest
  io.remove("project/include/config.h")
  expect usual.key() == first
}

test "editing or renaming a file in a folder is a change to that input" {
  first = usual.key()
  Disk.write_file("project/include/sys/b.h", "edited")
  expect explained(usual.key(), first) == "the input include/sys/b.h was changed"
  Disk.write_file("project/include/sys/b.h", "b")
  io.rename("project/include/a.h", "project/include/z.h")
  expect explained(usual.key(), first) == "the input include/a.h was removed"
}

test "neither a file outside the folders nor an empty subfolder changes the key" {
  first = usual.key()
  Disk.write_file("project/include-x/c.h", "edited")
  io.make_folders("project/include/new")
  expect usual.key() == first
}

test "a file that's declared too is still one input" {
  expect Rule { ..usual, inputs: ["src/m.c", "include/a.h"] }.key() == usual.key()
}

test "a nested folder adds no input, and each is read once" {
  nested = Rule { ..usual, folders: usual.folders + ["include/sys"] }.key()
  expect paths_in(nested) == usual_inputs
  expect Files.digest.calls.map(call => call.args.path) == usual_inputs
  expect explained(nested, usual.key()) == "the folder include/sys was added"
}

test "a folder that comes or goes is named before its files, even if it's empty" {
  expect explained(Rule { ..usual, folders: usual.folders + ["gen"] }.key(), usual.key())
    == "the folder gen was added"
  expect explained(Rule { ..usual, folders: ["include"] }.key(), usual.key())
    == "the folder third was removed"
}

test "a found file's path is the folder's and then its own, in byte order" {
  expect Rule { folders: ["."] }.input_paths() == ["include-x/c.h"] + usual_inputs
  expect Rule { folders: ["src/../third"] }.input_paths() == ["src/../third/config.h"]
}

test "only a folder in the workspace can be declared" {
  (path, reason): (Text, system.FsError) = each(
    ("nope", :missing),
    ("src/m.c", :not_folder),
    ("/usr/include", :invalid),
    ("../project", :invalid),
  )

  rule = Rule { ..usual, folders: [path] }
  expect rule.key() fails UnreadableInput(e) and e.path == path and e.reason == reason
}

test "an action with no folders keeps its key, and can be compared with one that has some" {
  without = Rule { ..usual, folders: [] }.key()
  expect "{without}" == "f53698902f8faae95a46333bad9239b99edac85e474bf3ef587ccddbde7c587d"
  stored = Description.decode(without.description.encode()).key()
  expect explained(usual.key(), stored) == "the folder include was added"
}

test "a failing disk never gives the key of part of a folder" {
  file_details.make_symlink("../third", "project/include/t")
  expected = usual.key()
  simulate(() => {
    key = usual.key() catch UnreadableInput(_) { return }
    expect key == expected
  })
}

test "a link counts as the file or folder that it leads to, under its own name" {
  file_details.make_symlink("a.h", "project/include/l.h")
  file_details.make_symlink("../third", "project/include/t")
  found = usual.key().description.inputs.filter(input => not usual_inputs.has(input.path))
  expect usual.input_paths().size == 7
  expect found.map(input => (input.path, input.digest))
    == [("include/l.h", Digest.of("a")), ("include/t/config.h", Digest.of("one"))]
}

test "a declared folder may be a link, but its path can't step back out of one" {
  file_details.make_symlink("include/sys", "project/in")
  expect Rule { folders: ["in"] }.input_paths() == ["in/b.h"]
  rule = Rule { ..usual, folders: ["in/.."] }
  expect rule.key() fails UnreadableInput { path: "in/..", reason: :invalid }
}

test "a link that leads nowhere or out of the workspace isn't skipped" {
  (target, reason): (Path, system.FsError) = each(
    ("nothing", :missing),
    ("a.h/b.h", :not_folder),
    ("x", :invalid),
    ("../../outside", :denied),
    ("../../outside/secret.h", :denied),
  )

  file_details.make_symlink(target, "project/include/x")
  expect usual.key() fails UnreadableInput(e) and e.path == "include/x" and e.reason == reason
}

test "a pipe isn't skipped or waited for" {
  file_details.make_pipe("project/include/x", 0o644)
  expect usual.key() fails UnreadableInput { path: "include/x", reason: :not_file }
}

test "an entry that can't be looked up isn't skipped" {
  path: Text = each("include/a.h", "include/sys")
  Disk.denied = ["project/{path}"]
  expect usual.key() fails UnreadableInput(e) and e.path == path and e.reason == :denied
}

test "links that go round in a loop give no key, and the second lap isn't made" {
  target: Path = each(".", "..", "../include")
  file_details.make_symlink(target, "project/include/x")
  file_details.make_symlink(target, "project/include/y")
  expect usual.key() fails UnreadableInput(e)
    and e.path.starts_with("include/x/")
    and e.reason == :invalid
  expect Files.list.calls.size <= 8 and Files.digest never called
}

test "a loop may take more than one link" {
  file_details.make_symlink("../third", "project/include/t")
  file_details.make_symlink("../include", "project/third/i")
  expect usual.key() fails UnreadableInput { path: "include/t/i/t", reason: :invalid }
}

test "a forked loop of more links than the system follows is refused promptly" {
  for i in 0..50 {
    io.make_folders("project/gen/{i}")
    for name in ["x", "y"] {
      file_details.make_symlink(system.any_path("../{(i + 1) % 50}"), "project/gen/{i}/{name}")
    }
  }

  expect Rule { ..usual, folders: ["gen"] }.key() fails UnreadableInput(e)
    and e.path.starts_with("gen/0/x/")
    and e.reason == :invalid
  expect Files.list.calls.size < 50
}

test "two links to one folder aren't a loop, and nor is a loop on the way to a declared folder" {
  file_details.make_symlink("../third", "project/include/t")
  file_details.make_symlink("../../third", "project/include/sys/t")
  expect usual.input_paths().filter(path => not usual_inputs.has(path))
    == ["include/sys/t/config.h", "include/t/config.h"]

  file_details.make_symlink(".", "project/self")
  expect Rule { folders: ["self/self/third"] }.input_paths() == ["self/self/third/config.h"]
}

// `cp -al` and stores that merge equal files give one link several names.
test "one link in two folders isn't a loop if it leads to two places" {
  Disk.write_file("project/gen/sub/sub/d.h", "d")
  file_details.make_symlink("sub", "project/gen/next")
  file_details.make_hard_link("project/gen/next", "project/gen/sub/next")
  expect Rule { folders: ["gen"] }.input_paths()
    == ["gen/next/next/d.h", "gen/next/sub/d.h", "gen/sub/next/d.h", "gen/sub/sub/d.h"]
}

test "a workspace of listed files gives no key for a folder, since it can't see all of one" {
  listed = grants.readable_files("project", ["include", "include/a.h"], max_file_bytes: 100)
  with Files = Workspace.new(listed) {
    path: Text = each("include", ".")
    expect Rule { folders: [path] }.key() fails UnreadableInput(e)
      and e.path == path
      and e.reason == :denied
    expect Rule { inputs: ["include/a.h"] }.input_paths() == ["include/a.h"]
  }
}

test "a link that leads nowhere or out of the workspace counts as a file, so its fault comes late" {
  target: Path = each("nothing", "../../outside")
  file_details.make_symlink(target, "project/include/x")
  rule = Rule { ..usual, inputs: ["a.c"] }
  expect rule.key() fails UnreadableInput { path: "a.c", reason: :missing }
}

test "a link to an empty folder that can be listed but not searched changes nothing" {
  first = usual.key()
  file_details.make_symlink("../gen", "project/include/g")
  file_details.chmod("project/gen", 0o400)
  expect usual.key() == first
}

test "a folder or an output may end in a slash, and so may the input that's the whole workspace" {
  Disk.write_file("project/a.c", "a")
  Disk.write_file("project/inc/a.h", "h")
  spelled = Rule { inputs: ["./a.c"], outputs: ["out/"], folders: ["inc/"] }
  plain = Rule { inputs: ["a.c"], outputs: ["out"], folders: ["inc"] }
  expect spelled.key() == plain.key()
  expect Rule { inputs: ["./"] }.key() fails UnreadableInput { path: ".", reason: :is_folder }
}
