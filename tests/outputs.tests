// A folder passes over the action's own outputs. The tests with fake files see what's asked for,
// and the others use Workspace.
import actionkeys { Description, Digest, Files, UnreadableInput, Workspace }
import file_details
import grants
import io
import system { FakeDisk }
import ./helpers { Rule, explained, paths_in }
import ./samples { fake_files }

fn sample_disk() -> FakeDisk {
  var disk = FakeDisk.new()
  disk.write_file("project/src/m.c", "main")
  disk.write_file("project/include/a.h", "a")
  disk
}

with Fs, Disk, FileInfo, FileControl = sample_disk()
with Files = Workspace.new(grants.readable("project"))

const in_place = Rule { inputs: ["src/m.c"], folders: ["."], outputs: ["m.o"] }

test "compiling in place doesn't change the key" {
  first = in_place.key()
  expect paths_in(first) == ["include/a.h", "src/m.c"]
  expect "{first}" == "c542653dc4512ebcc1d1ceb7db67eb29d5f0401e1b1c3329e68aa609094da0cf"
  for contents in ["obj", "edited"] {
    Disk.write_file("project/m.o", contents)
    expect in_place.key() == first
  }

  io.remove("project/m.o")
  file_details.make_symlink("nothing", "project/m.o")
  expect in_place.key() == first
}

test "an output covers no path but its own" {
  Disk.write_file("project/m.o", "obj")
  first = in_place.key()
  expect explained(Rule { ..in_place, outputs: ["n.o"] }.key(), first) == "the input m.o was added"
  path = each("src/m.o", "m.o.d", "M.o")
  Disk.write_file("project/{path}", "")
  expect explained(in_place.key(), first) == "the input {path} was added"
}

test "an output goes by its cleaned path, and its neighbors count" {
  rule = Rule { ..in_place, outputs: ["./out//obj/m.o"] }
  first = rule.key()
  Disk.write_file("project/out/obj/m.o", "obj")
  expect rule.key() == first
  Disk.write_file("project/out/obj/n.o", "obj")
  expect explained(rule.key(), first) == "the input out/obj/n.o was added"
}

test "all that's in an output folder goes with it" {
  rule = Rule { ..in_place, outputs: ["out"] }
  first = rule.key()
  for path in ["a.o", "sub/b.o"] { Disk.write_file("project/out/{path}", "obj") }
  file_details.make_pipe("project/out/p", 0o644)
  file_details.make_symlink(".", "project/out/y")
  expect rule.key() == first
  Disk.write_file("project/out2/a.o", "obj")
  expect explained(rule.key(), first) == "the input out2/a.o was added"
}

test "an output that's found through a link counts under the link's name" {
  Disk.write_file("project/m.o", "obj")
  file_details.make_symlink("m.o", "project/l.o")
  expect in_place.key().description.inputs.map(input => (input.path, input.digest))
    == [("include/a.h", Digest.of("a")), ("l.o", Digest.of("obj")), ("src/m.c", Digest.of("main"))]

  io.remove("project/m.o")
  expect in_place.key() fails UnreadableInput { path: "l.o", reason: :missing }
}

test "a link to a pipe that's passed over is an input, unless it's an output too" {
  Disk.write_file("piped/m.c", "main")
  io.make_folders("piped/out")
  file_details.make_pipe("piped/out/p", 0o644)
  file_details.make_symlink("out/p", "piped/l.o")
  with Files = Workspace.new(grants.readable("piped")) {
    var rule = Rule { folders: ["."], outputs: ["out"] }
    expect rule.key() fails UnreadableInput { path: "l.o", reason: :not_file }
    rule.outputs.push("l.o")
    expect "{rule.key()}" == "659d77719434f9400cc95dba3f10210005cc854cc322dd9378ba2eb563974398"
  }
}

test "an output that's found through a .. counts, unless it's declared by that path" {
  Disk.write_file("project/include/m.o", "obj")
  var rule = Rule { ..in_place, folders: ["include"], outputs: ["include/m.o"] }
  expect rule.input_paths() == ["include/a.h", "src/m.c"]
  rule.folders = ["src/../include"]
  expect rule.input_paths() == ["src/../include/a.h", "src/../include/m.o", "src/m.c"]
  rule.outputs = ["src/../include/m.o"]
  expect rule.input_paths() == ["src/../include/a.h", "src/m.c"]
}

test "an output may be a link to anywhere, and what it leads to keeps its own name" {
  first = in_place.key()
  target: Path = each(".", "m.o", "include", "include/a.h", "../outside")
  file_details.make_symlink(target, "project/m.o")
  expect in_place.key() == first
}

test "an output may be a pipe, even one that can't be looked up" {
  first = in_place.key()
  file_details.make_pipe("project/m.o", 0o644)
  expect in_place.key() == first
  Disk.denied = ["project/m.o"]
  expect in_place.key() == first
}

// Folders used to give their outputs as inputs, so stored descriptions have this form too.
test "a description whose output is also an input still decodes" {
  Disk.write_file("project/m.o", "obj")
  both = Rule { ..in_place, inputs: ["src/m.c", "m.o"] }.key()
  stored = Description.decode(both.description.encode()).key()
  expect explained(in_place.key(), stored) == "the input m.o was removed"
}

test "an output below a declared folder is neither listed nor read"
    with Files = fake_files(["a.c", "m.o", "out/x.o"]) {
  rule = Rule { folders: ["."], outputs: ["m.o", "out"] }
  first = rule.key()
  expect Files.paths_listed == ["."] and Files.paths_read == ["a.c"]
  for path in ["m.o", "out"] { Files.make_unreadable(path, :denied) }
  expect rule.key() == first
}

test "an output that's declared as an input, or holds one, doesn't hide it"
    with Files = fake_files() {
  output: Text = each("inc", "inc/a.h")
  rule = Rule { folders: ["."], inputs: ["inc/a.h"], outputs: [output] }
  first = rule.key()
  Files.write("inc/a.h", "edited")
  expect rule.key().first_change_since(first) == :input("inc/a.h", :changed)
}

test "a declared folder that is an output, or lies inside one, still gives its files"
    with Files = fake_files() {
  expect Rule { folders: ["inc"], outputs: ["inc"] }.input_paths() == ["inc/a.h", "inc/sub/b.h"]
  expect Rule { folders: ["inc/sub"], outputs: ["inc"] }.input_paths() == ["inc/sub/b.h"]
  expect Rule { folders: [".", "inc/sub"], outputs: ["inc"] }.input_paths()
    == ["inc/sub/b.h", "inc2/c.h"]
  expect Rule { folders: [".", "inc"], outputs: ["inc", "inc/sub"] }.input_paths()
    == ["inc/a.h", "inc2/c.h"]
}

test "a folder on the way to an output still has to be listed" with Files = fake_files() {
  Files.make_unreadable("inc2", :denied)
  rule = Rule { folders: ["."], outputs: ["inc2/c.h"] }
  expect rule.key() fails UnreadableInput { path: "inc2", reason: :denied }
}

test "an absolute output is only passed over by an absolute folder"
    with Files = fake_files(["/m.o", "m.o"]) {
  expect Rule { folders: [".", "/"], outputs: ["/m.o"] }.input_paths() == ["m.o"]
  expect Rule { folders: [".", "/"], outputs: ["m.o"] }.input_paths() == ["/m.o"]
}
