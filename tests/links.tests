// How Workspace follows links. Those that go round are in loops.tests.
import actionkeys { Digest, Files, UnreadableInput, Workspace }
import file_details
import grants
import system
import ./helpers { Rule, digest_of }
import ./samples { project_disk, usual, usual_inputs }

with Fs, Disk, FileInfo, FileControl = project_disk()
with Files = Workspace.new(grants.readable("project"))

test "a link is followed only while it stays in the workspace" {
  file_details.make_symlink("src/m.c", "project/inside")
  file_details.make_symlink("../outside/secret.h", "project/outside")
  expect digest_of("inside") == Digest.of("main")
  expect digest_of("outside") fails UnreadableInput { path: "outside", reason: :denied }
}

test "a link counts as the file or folder that it leads to, under its own name" {
  file_details.make_symlink("a.h", "project/include/l.h")
  file_details.make_symlink("../third", "project/include/t")
  found = usual.key().description.inputs.filter(input => not usual_inputs.has(input.path))
  expect usual.input_paths().size == 7
  expect found.map(input => (input.path, input.digest))
    == [("include/l.h", Digest.of("a")), ("include/t/config.h", Digest.of("one"))]
}

test "a declared folder may be a link, but its path can't step back out of one" {
  file_details.make_symlink("include/sys", "project/in")
  expect Rule { folders: ["in"] }.input_paths() == ["in/b.h"]
  rule = Rule { ..usual, folders: ["in/.."] }
  expect rule.key() fails UnreadableInput { path: "in/..", reason: :invalid }
}

test "a link that leads nowhere or out of the workspace isn't skipped" {
  (target, reason): (Path, system.FsError) = each(
    ("nothing", :missing),
    ("a.h/b.h", :not_folder),
    ("x", :invalid),
    ("../../outside", :denied),
    ("../../outside/secret.h", :denied),
  )

  file_details.make_symlink(target, "project/include/x")
  expect usual.key() fails UnreadableInput(e) and e.path == "include/x" and e.reason == reason
}

test "a link that leads nowhere or out of the workspace counts as a file, so its fault comes late" {
  target: Path = each("nothing", "../../outside")
  file_details.make_symlink(target, "project/include/x")
  rule = Rule { ..usual, inputs: ["a.c"] }
  expect rule.key() fails UnreadableInput { path: "a.c", reason: :missing }
}

test "a link to an empty folder that can be listed but not searched changes nothing" {
  first = usual.key()
  file_details.make_symlink("../gen", "project/include/g")
  file_details.chmod("project/gen", 0o400)
  expect usual.key() == first
}
