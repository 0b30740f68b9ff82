import tasks

with actionkeys

fn key_for(folders: [Text], inputs: [Text] = [], outputs: [Text] = []) -> ActionKey {
  derive(Action.new(["cc"], "gcc", inputs, outputs: outputs, folders: folders)).key
}

fn inputs_for(folders: [Text], outputs: [Text] = []) -> List<Text> {
  key_for(folders, outputs: outputs).description.inputs.map(input => input.path)
}

fn write_headers() {
  for path in ["inc/a.h", "inc/sub/b.h", "inc2/c.h"] { Files.write(path, path) }
}

test "a folder gives the files below it, and its neighbor is neither listed nor read" {
  write_headers()
  expect inputs_for(["inc"]) == ["inc/a.h", "inc/sub/b.h"]
  expect Files.paths_listed == ["inc", "inc/sub"]
  expect Files.paths_read == ["inc/a.h", "inc/sub/b.h"]
}

test "a folder is missing until it's made, and then it's in the key with no inputs" {
  write_headers()
  expect key_for(["nope"]) fails UnreadableInput { path: "nope", reason: :missing }
  Files.make_folder("nope")
  expect inputs_for(["nope"]) == []
  expect key_for(["nope"]).digest != key_for([]).digest
}

test "a removed file is left out, and what's unreadable isn't" {
  write_headers()
  Files.make_unreadable("inc/a.h", :missing)
  expect inputs_for(["inc"]) == ["inc/sub/b.h"]
  Files.make_unreadable("inc/sub/b.h", :busy)
  expect key_for(["inc"]) fails UnreadableInput { path: "inc/sub/b.h", reason: :busy }
  Files.make_unreadable("inc/sub", :denied)
  expect key_for(["inc"]) fails UnreadableInput { path: "inc/sub", reason: :denied }
}

test "an action with no folders lists nothing" {
  write_headers()
  _ = key_for([], ["inc/a.h"])
  expect Files.paths_listed == []
}

test "what's reached twice is listed once and read once" {
  write_headers()
  _ = key_for(["inc/sub", ".", "inc"], ["inc/sub/b.h"])
  expect Files.paths_listed == [".", "inc", "inc/sub", "inc2"]
  expect Files.paths_read == ["inc/a.h", "inc/sub/b.h", "inc2/c.h"]
}

test "an output below a declared folder is neither listed nor read" {
  for path in ["a.c", "m.o", "out/x.o"] { Files.write(path, path) }
  first = key_for(["."], outputs: ["m.o", "out"])
  expect Files.paths_listed == ["."] and Files.paths_read == ["a.c"]
  for path in ["m.o", "out"] { Files.make_unreadable(path, :denied) }
  expect key_for(["."], outputs: ["m.o", "out"]) == first
}

test "an output that's declared as an input, or holds one, doesn't hide it" {
  write_headers()
  output: Text = each("inc", "inc/a.h")
  first = key_for(["."], ["inc/a.h"], [output])
  Files.write("inc/a.h", "edited")
  expect key_for(["."], ["inc/a.h"], [output]).first_change_since(first)
    == :input("inc/a.h", :changed)
}

test "a declared folder that is an output, or lies inside one, still gives its files" {
  write_headers()
  expect inputs_for(["inc"], outputs: ["inc"]) == ["inc/a.h", "inc/sub/b.h"]
  expect inputs_for(["inc/sub"], outputs: ["inc"]) == ["inc/sub/b.h"]
  expect inputs_for([".", "inc/sub"], outputs: ["inc"]) == ["inc/sub/b.h", "inc2/c.h"]
  expect inputs_for([".", "inc"], outputs: ["inc", "inc/sub"]) == ["inc/a.h", "inc2/c.h"]
}

test "a folder on the way to an output still has to be listed" {
  write_headers()
  Files.make_unreadable("inc2", :denied)
  expect key_for(["."], outputs: ["inc2/c.h"]) fails UnreadableInput {
    path: "inc2",
    reason: :denied,
  }
}

test "an absolute output is only passed over by an absolute folder" {
  for path in ["/m.o", "m.o"] { Files.write(path, path) }
  expect inputs_for([".", "/"], outputs: ["/m.o"]) == ["m.o"]
  expect inputs_for([".", "/"], outputs: ["m.o"]) == ["/m.o"]
}

test "a reader that gives no listing gives no key" {
  write_headers()
  Files.list.answer_next(:canceled)
  expect key_for(["inc"]) fails UnreadableInput { path: "inc", reason: :canceled }
  Files.list.answer_next(:timed_out)
  expect key_for(["inc"]) fails UnreadableInput { path: "inc", reason: :busy }
  Files.list.answer_next(:malformed)
  expect key_for(["inc"]) fails UnreadableInput { path: "inc", reason: :other }
}

test "a listing can't lead anywhere but one step down" {
  write_headers()
  entry = Entry {
    name: each("", ".", "..", "../inc2/c.h", "sub/b.h"),
    is_folder: each(false, true),
  }

  Files.list.answer_next(:found([entry]))
  outputs: List<Text> = each([], ["inc/sub/b.h", "inc/../inc2/c.h"])
  expect key_for(["inc"], outputs: outputs) fails UnreadableInput { path: "inc", reason: :invalid }
  expect Files.list.calls.size == 1 and Files.paths_read == []
}

test "tasks that list at the same time get the right key, or none if an answer is lost" {
  write_headers()
  folders: List<Text> = [".", "inc", "inc/sub"]
  expected = folders.map(folder => key_for([folder]))
  simulate(() => {
    keys = tasks.map(folders, folder => some(key_for([folder])) catch UnreadableInput(_) { none })
    for i, key in keys { expect key is none or key == expected[i] }
    expect keys.count(key => key is none)
      == Files.list.calls.count(call => call.result is not :found(_))
        + Files.digest.calls.count(call => call.result is not :found(_))
  })
}
