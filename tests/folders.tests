// A declared folder gives the files below it. The tests with fake files see what's asked for, and
// the others use Workspace.
import actionkeys { Description, Digest, Files, UnreadableInput, Workspace }
import file_details
import grants
import io
import system
import tasks
import ./helpers { Rule, explained, paths_in }
import ./samples { fake_files, project_disk, usual, usual_inputs }

with Fs, Disk, FileInfo, FileControl = project_disk()
with Files = Workspace.new(grants.readable("project"))

const just_inc = Rule { folders: ["inc"] }

test "a description has the declared folders, and every file below them" {
  key = usual.key()
  expect key.description.folders == ["include", "third"] and paths_in(key) == usual_inputs
  expect key.description.inputs.map(input => input.digest)
    == ["h", "a", "b", "main", "one"].map(contents => Digest.of(contents))
  expect key.is_shareable()
  expect Description.decode(key.description.encode()) == key.description

  var folders = usual.folders
  folders.swap(0, each(0..3))
  folders.swap(1, each(1..3))
  expect Rule { ..usual, folders }.key() == key
}

test "a header that shadows another changes the key, until it's deleted" {
  first = usual.key()
  Disk.write_file("project/include/config.h", "")
  expect explained(usual.key(), first) == "the input include/config.h was added"
  expect usual.key().digest != first.digest
  io.remove("project/include/config.h")
  expect usual.key() == first
}

test "editing or renaming a file in a folder is a change to that input" {
  first = usual.key()
  Disk.write_file("project/include/sys/b.h", "edited")
  expect explained(usual.key(), first) == "the input include/sys/b.h was changed"
  Disk.write_file("project/include/sys/b.h", "b")
  io.rename("project/include/a.h", "project/include/z.h")
  expect explained(usual.key(), first) == "the input include/a.h was removed"
}

test "neither a file outside the folders nor an empty subfolder changes the key" {
  first = usual.key()
  Disk.write_file("project/include-x/c.h", "edited")
  io.make_folders("project/include/new")
  expect usual.key() == first
}

test "a file that's declared too is still one input" {
  expect Rule { ..usual, inputs: ["src/m.c", "include/a.h"] }.key() == usual.key()
}

test "a nested folder adds no input, and each is read once" {
  nested = Rule { ..usual, folders: usual.folders + ["include/sys"] }.key()
  expect paths_in(nested) == usual_inputs
  expect Files.digest.calls.map(call => call.args.path) == usual_inputs
  expect explained(nested, usual.key()) == "the folder include/sys was added"
}

test "a folder that comes or goes is named before its files, even if it's empty" {
  expect explained(Rule { ..usual, folders: usual.folders + ["gen"] }.key(), usual.key())
    == "the folder gen was added"
  expect explained(Rule { ..usual, folders: ["include"] }.key(), usual.key())
    == "the folder third was removed"
}

test "a found file's path is the folder's and then its own, in byte order" {
  expect Rule { folders: ["."] }.input_paths() == ["include-x/c.h"] + usual_inputs
  expect Rule { folders: ["src/../third"] }.input_paths() == ["src/../third/config.h"]
}

test "names that differ only in case or Unicode form are different files, and different outputs" {
  for name in ["A.h", "a.h", "\u{e9}.h", "e\u{301}.h"] {
    Disk.write_file("project/inc/{name}", "x")
  }

  expect just_inc.input_paths() == ["inc/A.h", "inc/a.h", "inc/e\u{301}.h", "inc/\u{e9}.h"]
  expect "{just_inc.key()}" == "4ac84d0a18485579071729135275c55ca31c4c4055d6c0cc6876a70ef15efae9"

  rule = Rule { ..just_inc, outputs: ["inc/A.h", "inc/\u{e9}.h"] }
  expect rule.input_paths() == ["inc/a.h", "inc/e\u{301}.h"]
  expect "{rule.key()}" == "f96209173cd4dc13139fb4a4befa1549f7f9cdc60dcd8035105e35af1dcfc40e"
}

test "only a folder in the workspace can be declared" {
  (path, reason): (Text, system.FsError) = each(
    ("nope", :missing),
    ("src/m.c", :not_folder),
    ("/usr/include", :invalid),
    ("../project", :invalid),
  )

  rule = Rule { ..usual, folders: [path] }
  expect rule.key() fails UnreadableInput(e) and e.path == path and e.reason == reason
}

test "an action with no folders keeps its key, and can be compared with one that has some" {
  without = Rule { ..usual, folders: [] }.key()
  expect "{without}" == "f53698902f8faae95a46333bad9239b99edac85e474bf3ef587ccddbde7c587d"
  stored = Description.decode(without.description.encode()).key()
  expect explained(usual.key(), stored) == "the folder include was added"
}

test "a failing disk never gives the key of part of a folder" {
  file_details.make_symlink("../third", "project/include/t")
  expected = usual.key()
  simulate(() => {
    key = usual.key() catch UnreadableInput(_) { return }
    expect key == expected
  })
}

test "a pipe isn't skipped or waited for" {
  file_details.make_pipe("project/include/x", 0o644)
  expect usual.key() fails UnreadableInput { path: "include/x", reason: :not_file }
}

test "an entry that can't be looked up isn't skipped" {
  path: Text = each("include/a.h", "include/sys")
  Disk.denied = ["project/{path}"]
  expect usual.key() fails UnreadableInput(e) and e.path == path and e.reason == :denied
}

test "a folder or an output may end in a slash, and so may the input that's the whole workspace" {
  Disk.write_file("project/a.c", "a")
  Disk.write_file("project/inc/a.h", "h")
  spelled = Rule { inputs: ["./a.c"], outputs: ["out/"], folders: ["inc/"] }
  plain = Rule { inputs: ["a.c"], outputs: ["out"], folders: ["inc"] }
  expect spelled.key() == plain.key()
  expect Rule { inputs: ["./"] }.key() fails UnreadableInput { path: ".", reason: :is_folder }
}

test "a folder gives the files below it, and its neighbor is neither listed nor read"
    with Files = fake_files() {
  expect just_inc.input_paths() == ["inc/a.h", "inc/sub/b.h"]
  expect Files.paths_listed == ["inc", "inc/sub"]
  expect Files.paths_read == ["inc/a.h", "inc/sub/b.h"]
}

test "a folder is missing until it's made, and then it's in the key with no inputs"
    with Files = fake_files() {
  expect Rule { folders: ["nope"] }.key() fails UnreadableInput { path: "nope", reason: :missing }
  Files.make_folder("nope")
  expect Rule { folders: ["nope"] }.input_paths() == []
  expect Rule { folders: ["nope"] }.key().digest != Rule {}.key().digest
}

test "a removed file is left out, and what's unreadable isn't" with Files = fake_files() {
  Files.make_unreadable("inc/a.h", :missing)
  expect just_inc.input_paths() == ["inc/sub/b.h"]
  Files.make_unreadable("inc/sub/b.h", :busy)
  expect just_inc.key() fails UnreadableInput { path: "inc/sub/b.h", reason: :busy }
  Files.make_unreadable("inc/sub", :denied)
  expect just_inc.key() fails UnreadableInput { path: "inc/sub", reason: :denied }
}

test "an action with no folders lists nothing" with Files = fake_files() {
  _ = Rule { inputs: ["inc/a.h"] }.key()
  expect Files.paths_listed == []
}

test "what's reached twice is listed once and read once" with Files = fake_files() {
  _ = Rule { folders: ["inc/sub", ".", "inc"], inputs: ["inc/sub/b.h"] }.key()
  expect Files.paths_listed == [".", "inc", "inc/sub", "inc2"]
  expect Files.paths_read == ["inc/a.h", "inc/sub/b.h", "inc2/c.h"]
}

test "tasks that list at the same time get the right key, or none if an answer is lost"
    with Files = fake_files() {
  rules = [Rule { folders: ["."] }, just_inc, Rule { folders: ["inc/sub"] }]
  expected = rules.map(rule => rule.key())
  simulate(() => {
    keys = tasks.map(rules, rule => some(rule.key()) catch UnreadableInput(_) { none })
    for i, key in keys { expect key is none or key == expected[i] }
    expect keys.count(key => key is none)
      == Files.list.calls.count(call => call.result is not :found(_))
        + Files.digest.calls.count(call => call.result is not :found(_))
  })
}
