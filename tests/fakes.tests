// The shipped fake files. fakes_and_disk.tests compares them with Workspace.
import actionkeys { Digest, Files, UnreadableInput }
import ./helpers { Rule, digest_of }

with actionkeys

// A folder's names, with a slash after each subfolder, or else the reason that it has none.
fn listing(path: Str) -> Text {
  match Files.list(path) {
    :found(entries) => entries
      .map(entry => if entry.is_folder { "{entry.name}/" } else { entry.name })
      .sorted()
      .join(" ")
    :failed(reason) => "({reason.name})"
    else => panic("the fake always answers")
  }
}

test "a fake file is unreadable under any spelling, until it's written again" {
  Files.write("src/a.c", "old")
  Files.make_unreadable("./src//a.c", :denied)
  rule = Rule { inputs: ["src/a.c", "z.c"] }
  expect rule.key() fails UnreadableInput { path: "src/a.c", reason: :denied }
  expect Files.paths_read == ["src/a.c"]

  Files.write("src/./a.c", "new")
  Files.write("z.c", "")
  expect rule.key().description.inputs[0].digest == Digest.of("new")
}

test "a fake folder exists if a file is below it, or if the test made it" {
  expect listing(".") == "" and listing("inc") == "(missing)"
  for path in ["inc/a.h", "inc/sub/b.h", "inc/sub/c.h", "inc2/c.h"] { Files.write(path, "") }
  Files.make_folder("./gen//deep/")
  expect listing(".") == "gen/ inc/ inc2/" and listing("inc") == "a.h sub/"
  expect listing("gen") == "deep/" and listing("gen/deep") == ""
  expect listing("in") == "(missing)" and listing("inc/a.h") == "(not_folder)"
  expect Files.paths_listed == [".", "inc", ".", "inc", "gen", "gen/deep", "in", "inc/a.h"]
  expect Files.paths_read == []
}

test "a removed file isn't listed, and an unreadable one is" {
  for path in ["inc/a.h", "inc/b.h", "inc/sub/c.h"] { Files.write(path, "") }
  Files.make_unreadable("inc/a.h", :missing)
  Files.make_unreadable("inc/b.h", :denied)
  Files.make_unreadable("inc/sub/c.h", :missing)
  expect listing("inc") == "b.h" and listing("inc/sub") == "(missing)"
}

test "a fake folder is unreadable until it's made again" {
  if each(false, true) { Files.write("inc/sub/b.h", "") } else { Files.make_folder("inc/sub") }
  before = listing("inc/sub")
  Files.make_unreadable("inc/sub/", :denied)
  expect listing("inc") == "sub/" and listing("inc/sub") == "(denied)"
  Files.make_folder("inc/sub")
  expect listing("inc/sub") == before
}

test "removing a fake folder removes what's below it, and nothing else" {
  for path in ["inc/a.h", "inc/sub/b.h", "inc2/c.h"] { Files.write(path, "") }
  Files.make_unreadable("inc", :missing)
  expect listing(".") == "inc2/" and listing("inc") == "(missing)"
  expect Files.digest("inc/sub/b.h") == :failed(:missing)
}

test "an absolute path or a .. doesn't put a fake file below a folder" {
  for path in ["/usr/a.h", "../b.h", "src/../c.h", "src/m.c", "/", "."] { Files.write(path, "") }
  expect listing(".") == "src/" and listing("src") == "m.c"
  expect listing("/") == "usr/" and listing("..") == "b.h" and listing("src/..") == "c.h"
}

test "a fake folder isn't a file, and nothing is below a fake file" {
  Files.write("inc/a.h", "a")
  Files.make_folder("e")
  expect digest_of(each("inc", "e", ".")) fails UnreadableInput { reason: :is_folder, .. }
  expect digest_of("inc/a.h/x") fails UnreadableInput { path: "inc/a.h/x", reason: :not_folder }
  expect Rule { folders: ["inc/a.h/x"] }.key() fails UnreadableInput { reason: :not_folder, .. }
  expect digest_of("inc/b.h") fails UnreadableInput { path: "inc/b.h", reason: :missing }
}

test "a fake path may be both a file and a folder" {
  for path in ["inc/a.h", "inc"] { Files.write(path, "") }
  expect Rule { folders: ["."] }.input_paths() == ["inc", "inc/a.h"]
  expect Files.digest("inc/b.h") == :failed(:missing)
}

test "an unreadable fake file still isn't a folder, but a path with nothing there may be either" {
  Files.write("a.h", "")
  for path in ["a.h", "gen"] { Files.make_unreadable(path, :denied) }
  expect listing("a.h") == "(not_folder)"
  expect listing("gen") == "(denied)" and Files.digest("gen") == :failed(:denied)
}
