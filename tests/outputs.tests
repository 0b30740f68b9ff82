// Folders that hold the action's own outputs, as Workspace finds them on a disk.
import actionkeys { Action, ActionKey, Description, Digest, Files, UnreadableInput, Workspace }
import file_details
import grants
import io
import system { FakeDisk }

fn sample_disk() -> FakeDisk {
  var disk = FakeDisk.new()
  disk.write_file("project/src/m.c", "main")
  disk.write_file("project/include/a.h", "a")
  disk
}

with Fs, Disk, FileInfo, FileControl = sample_disk()
with Files = Workspace.new(grants.readable("project"))

fn key_for(output: Text = "m.o", folder: Text = ".", inputs: [Text] = ["src/m.c"]) -> ActionKey {
  actionkeys.derive(Action.new(["cc"], "gcc", inputs, outputs: [output], folders: [folder])).key
}

fn paths_in(key: ActionKey) -> List<Text> { key.description.inputs.map(input => input.path) }

fn explained(later: ActionKey, earlier: ActionKey) -> Text {
  change = later.first_change_since(earlier) else return "nothing"
  "{change}"
}

test "compiling in place doesn't change the key" {
  first = key_for()
  expect paths_in(first) == ["include/a.h", "src/m.c"]
  expect "{first}" == "c542653dc4512ebcc1d1ceb7db67eb29d5f0401e1b1c3329e68aa609094da0cf"
  for contents in ["obj", "edited"] {
    Disk.write_file("project/m.o", contents)
    expect key_for() == first
  }

  io.remove("project/m.o")
  file_details.make_symlink("nothing", "project/m.o")
  expect key_for() == first
}

test "an output covers no path but its own" {
  Disk.write_file("project/m.o", "obj")
  first = key_for()
  expect explained(key_for("n.o"), first) == "the input m.o was added"
  path = each("src/m.o", "m.o.d", "M.o")
  Disk.write_file("project/{path}", "")
  expect explained(key_for(), first) == "the input {path} was added"
}

test "an output goes by its cleaned path, and its neighbors count" {
  first = key_for("./out//obj/m.o")
  Disk.write_file("project/out/obj/m.o", "obj")
  expect key_for("./out//obj/m.o") == first
  Disk.write_file("project/out/obj/n.o", "obj")
  expect explained(key_for("./out//obj/m.o"), first) == "the input out/obj/n.o was added"
}

test "all that's in an output folder goes with it" {
  first = key_for("out")
  for path in ["a.o", "sub/b.o"] { Disk.write_file("project/out/{path}", "obj") }
  file_details.make_pipe("project/out/p", 0o644)
  file_details.make_symlink(".", "project/out/y")
  expect key_for("out") == first
  Disk.write_file("project/out2/a.o", "obj")
  expect explained(key_for("out"), first) == "the input out2/a.o was added"
}

test "an output that's found through a link counts under the link's name" {
  Disk.write_file("project/m.o", "obj")
  file_details.make_symlink("m.o", "project/l.o")
  expect key_for().description.inputs.map(input => (input.path, input.digest))
    == [("include/a.h", Digest.of("a")), ("l.o", Digest.of("obj")), ("src/m.c", Digest.of("main"))]

  io.remove("project/m.o")
  expect key_for() fails UnreadableInput { path: "l.o", reason: :missing }
}

test "an output that's found through a .. counts, unless it's declared by that path" {
  Disk.write_file("project/include/m.o", "obj")
  expect paths_in(key_for("include/m.o", "include")) == ["include/a.h", "src/m.c"]
  expect paths_in(key_for("include/m.o", "src/../include"))
    == ["src/../include/a.h", "src/../include/m.o", "src/m.c"]
  expect paths_in(key_for("src/../include/m.o", "src/../include"))
    == ["src/../include/a.h", "src/m.c"]
}

test "an output may be a link to anywhere, and what it leads to keeps its own name" {
  first = key_for()
  target: Path = each(".", "m.o", "include", "include/a.h", "../outside")
  file_details.make_symlink(target, "project/m.o")
  expect key_for() == first
}

test "an output may be a pipe, even one that can't be looked up" {
  first = key_for()
  file_details.make_pipe("project/m.o", 0o644)
  expect key_for() == first
  Disk.denied = ["project/m.o"]
  expect key_for() == first
}

// Folders used to give their outputs as inputs, so stored descriptions have this form too.
test "a description whose output is also an input still decodes" {
  Disk.write_file("project/m.o", "obj")
  stored = Description.decode(key_for(inputs: ["src/m.c", "m.o"]).description.encode()).key()
  expect explained(key_for(), stored) == "the input m.o was removed"
}
