// Input folders, as Workspace finds them on a disk.
import actionkeys { Action, ActionKey, Description, Digest, Files, UnreadableInput, Workspace }
import file_details
import grants
import io
import system { FakeDisk }

fn sample_disk() -> FakeDisk {
  var disk = FakeDisk.new()
  disk.write_file("project/src/m.c", "main")
  disk.write_file("project/include/a.h", "a")
  disk.write_file("project/include/sys/b.h", "b")
  disk.write_file("project/include/.hidden", "h")
  disk.write_file("project/include-x/c.h", "c")
  disk.write_file("project/third/config.h", "one")
  disk.write_file("outside/secret.h", "hunter2")
  disk.folders["project/gen"] = true
  disk
}

with Fs, Disk, FileInfo, FileControl = sample_disk()
with Files = Workspace.new(grants.readable("project"))

const usual_folders: List<Text> = ["third", "./include/", "include"]

const usual_inputs: List<Text> = [
  "include/.hidden", "include/a.h", "include/sys/b.h", "src/m.c", "third/config.h",
]

fn key_for(folders: [Text] = usual_folders, inputs: [Text] = ["src/m.c"]) -> ActionKey {
  actionkeys.derive(Action.new(["cc"], "gcc", inputs, outputs: ["m.o"], folders: folders)).key
}

fn paths_in(key: ActionKey) -> List<Text> { key.description.inputs.map(input => input.path) }

fn explained(later: ActionKey, earlier: ActionKey) -> Text {
  change = later.first_change_since(earlier) else return "nothing"
  "{change}"
}

test "a description has the declared folders, and every file below them" {
  key = key_for()
  expect key.description.folders == ["include", "third"] and paths_in(key) == usual_inputs
  expect key.description.inputs.map(input => input.digest)
    == ["h", "a", "b", "main", "one"].map(contents => Digest.of(contents))
  expect key.is_shareable()
  expect Description.decode(key.description.encode()) == key.description

  var folders = usual_folders
  folders.swap(0, each(0..3))
  folders.swap(1, each(1..3))
  expect key_for(folders) == key
}

test "a header that shadows another changes the key, until it's deleted" {
  first = key_for()
  Disk.write_file("project/include/config.h", "")
  expect explained(key_for(), first) == "the input include/config.h was added"
  expect key_for().digest != first.digest
  io.remove("project/include/config.h")
  expect key_for() == first
}

test "editing or renaming a file in a folder is a change to that input" {
  first = key_for()
  Disk.write_file("project/include/sys/b.h", "edited")
  expect explained(key_for(), first) == "the input include/sys/b.h was changed"
  Disk.write_file("project/include/sys/b.h", "b")
  io.rename("project/include/a.h", "project/include/z.h")
  expect explained(key_for(), first) == "the input include/a.h was removed"
}

test "neither a file outside the folders nor an empty subfolder changes the key" {
  first = key_for()
  Disk.write_file("project/include-x/c.h", "edited")
  io.make_folders("project/include/new")
  expect key_for() == first
}

test "a file that's declared too is still one input" {
  expect key_for(inputs: ["src/m.c", "include/a.h"]) == key_for()
}

test "a nested folder adds no input, and each is read once" {
  nested = key_for(usual_folders + ["include/sys"])
  expect paths_in(nested) == usual_inputs
  expect Files.digest.calls.map(call => call.args.path) == usual_inputs
  expect explained(nested, key_for()) == "the folder include/sys was added"
}

test "a folder that comes or goes is named before its files, even if it's empty" {
  expect explained(key_for(usual_folders + ["gen"]), key_for()) == "the folder gen was added"
  expect explained(key_for(["include"]), key_for()) == "the folder third was removed"
}

test "a found file's path is the folder's and then its own, in byte order" {
  expect paths_in(key_for(["."], [])) == ["include-x/c.h"] + usual_inputs
  expect paths_in(key_for(["src/../third"], [])) == ["src/../third/config.h"]
}

test "only a folder in the workspace can be declared" {
  expect key_for(["nope"]) fails UnreadableInput { path: "nope", reason: :missing }
  expect key_for(["src/m.c"]) fails UnreadableInput { path: "src/m.c", reason: :not_folder }
  path: Text = each("/usr/include", "../project")
  expect key_for([path]) fails UnreadableInput(e) and e.path == path and e.reason == :invalid
}

test "an action with no folders keeps its key, and can be compared with one that has some" {
  without = key_for([])
  expect "{without}" == "f53698902f8faae95a46333bad9239b99edac85e474bf3ef587ccddbde7c587d"
  stored = Description.decode(without.description.encode()).key()
  expect explained(key_for(), stored) == "the folder include was added"
}

test "a failing disk never gives the key of part of a folder" {
  file_details.make_symlink("../third", "project/include/t")
  expected = key_for()
  simulate(() => {
    key = key_for() catch UnreadableInput(_) { return }
    expect key == expected
  })
}

test "a link counts as the file or folder that it leads to, under its own name" {
  file_details.make_symlink("a.h", "project/include/l.h")
  file_details.make_symlink("../third", "project/include/t")
  found = key_for().description.inputs.filter(input => not usual_inputs.has(input.path))
  expect paths_in(key_for()).size == 7
  expect found.map(input => (input.path, input.digest))
    == [("include/l.h", Digest.of("a")), ("include/t/config.h", Digest.of("one"))]
}

test "a declared folder may be a link, but its path can't step back out of one" {
  file_details.make_symlink("include/sys", "project/in")
  expect paths_in(key_for(["in"], [])) == ["in/b.h"]
  expect key_for(["in/.."]) fails UnreadableInput { path: "in/..", reason: :invalid }
}

test "a link that leads nowhere or out of the workspace isn't skipped" {
  (target, reason): (Path, system.FsError) = each(
    ("nothing", :missing),
    ("a.h/b.h", :not_folder),
    ("x", :invalid),
    ("../../outside", :denied),
    ("../../outside/secret.h", :denied),
  )

  file_details.make_symlink(target, "project/include/x")
  expect key_for() fails UnreadableInput(e) and e.path == "include/x" and e.reason == reason
}

test "a pipe isn't skipped or waited for" {
  file_details.make_pipe("project/include/x", 0o644)
  expect key_for() fails UnreadableInput { path: "include/x", reason: :not_file }
}

test "an entry that can't be looked up isn't skipped" {
  path: Text = each("include/a.h", "include/sys")
  Disk.denied = ["project/{path}"]
  expect key_for() fails UnreadableInput(e) and e.path == path and e.reason == :denied
}

test "links that go round in a loop give no key, and the second lap isn't made" {
  target: Path = each(".", "..", "../include")
  file_details.make_symlink(target, "project/include/x")
  file_details.make_symlink(target, "project/include/y")
  expect key_for() fails UnreadableInput(e)
    and e.path.starts_with("include/x/")
    and e.reason == :invalid
  expect Files.list.calls.size <= 8 and Files.digest never called
}

test "a loop may take more than one link" {
  file_details.make_symlink("../third", "project/include/t")
  file_details.make_symlink("../include", "project/third/i")
  expect key_for() fails UnreadableInput { path: "include/t/i/t", reason: :invalid }
}

test "a forked loop of more links than the system follows is refused promptly" {
  for i in 0..50 {
    io.make_folders("project/gen/{i}")
    for name in ["x", "y"] {
      file_details.make_symlink(system.any_path("../{(i + 1) % 50}"), "project/gen/{i}/{name}")
    }
  }

  expect key_for(["gen"]) fails UnreadableInput(e)
    and e.path.starts_with("gen/0/x/")
    and e.reason == :invalid
  expect Files.list.calls.size < 50
}

test "two links to one folder aren't a loop, and nor is a loop on the way to a declared folder" {
  file_details.make_symlink("../third", "project/include/t")
  file_details.make_symlink("../../third", "project/include/sys/t")
  expect paths_in(key_for()).filter(path => not usual_inputs.has(path))
    == ["include/sys/t/config.h", "include/t/config.h"]

  file_details.make_symlink(".", "project/self")
  expect paths_in(key_for(["self/self/third"], [])) == ["self/self/third/config.h"]
}

// `cp -al` and stores that merge equal files give one link several names.
test "one link in two folders isn't a loop if it leads to two places" {
  Disk.write_file("project/gen/sub/sub/d.h", "d")
  file_details.make_symlink("sub", "project/gen/next")
  file_details.make_hard_link("project/gen/next", "project/gen/sub/next")
  expect paths_in(key_for(["gen"], []))
    == ["gen/next/next/d.h", "gen/next/sub/d.h", "gen/sub/next/d.h", "gen/sub/sub/d.h"]
}

test "a workspace of listed files gives no key for a folder, since it can't see all of one" {
  listed = grants.readable_files("project", ["include", "include/a.h"], max_file_bytes: 100)
  with Files = Workspace.new(listed) {
    path: Text = each("include", ".")
    expect key_for([path], []) fails UnreadableInput(e) and e.path == path and e.reason == :denied
    expect paths_in(key_for([], ["include/a.h"])) == ["include/a.h"]
  }
}

test "a link that leads nowhere or out of the workspace counts as a file, so its fault comes late" {
  target: Path = each("nothing", "../../outside")
  file_details.make_symlink(target, "project/include/x")
  expect key_for(inputs: ["a.c"]) fails UnreadableInput { path: "a.c", reason: :missing }
}

test "a link to an empty folder that can be listed but not searched changes nothing" {
  first = key_for()
  file_details.make_symlink("../gen", "project/include/g")
  file_details.chmod("project/gen", 0o400)
  expect key_for() == first
}

test "a folder or an output may end in a slash, and so may the input that's the whole workspace" {
  Disk.write_file("project/a.c", "a")
  Disk.write_file("project/inc/a.h", "h")
  spelled = Action.new(["cc"], "gcc", ["./a.c"], outputs: ["out/"], folders: ["inc/"])
  plain = Action.new(["cc"], "gcc", ["a.c"], outputs: ["out"], folders: ["inc"])
  expect actionkeys.derive(spelled).key == actionkeys.derive(plain).key
  expect key_for([], ["./"]) fails UnreadableInput { path: ".", reason: :is_folder }
}
