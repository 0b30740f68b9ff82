import tasks
import ./tests/helpers { Rule }

with actionkeys

const just_inc = Rule { folders: ["inc"] }

fn write_headers() {
  for path in ["inc/a.h", "inc/sub/b.h", "inc2/c.h"] { Files.write(path, path) }
}

test "a folder gives the files below it, and its neighbor is neither listed nor read" {
  write_headers()
  expect just_inc.input_paths() == ["inc/a.h", "inc/sub/b.h"]
  expect Files.paths_listed == ["inc", "inc/sub"]
  expect Files.paths_read == ["inc/a.h", "inc/sub/b.h"]
}

test "a folder is missing until it's made, and then it's in the key with no inputs" {
  write_headers()
  expect Rule { folders: ["nope"] }.key() fails UnreadableInput { path: "nope", reason: :missing }
  Files.make_folder("nope")
  expect Rule { folders: ["nope"] }.input_paths() == []
  expect Rule { folders: ["nope"] }.key().digest != Rule {}.key().digest
}

test "a removed file is left out, and what's unreadable isn't" {
  write_headers()
  Files.make_unreadable("inc/a.h", :missing)
  expect just_inc.input_paths() == ["inc/sub/b.h"]
  Files.make_unreadable("inc/sub/b.h", :busy)
  expect just_inc.key() fails UnreadableInput { path: "inc/sub/b.h", reason: :busy }
  Files.make_unreadable("inc/sub", :denied)
  expect just_inc.key() fails UnreadableInput { path: "inc/sub", reason: :denied }
}

test "an action with no folders lists nothing" {
  write_headers()
  _ = Rule { inputs: ["inc/a.h"] }.key()
  expect Files.paths_listed == []
}

test "what's reached twice is listed once and read once" {
  write_headers()
  _ = Rule { folders: ["inc/sub", ".", "inc"], inputs: ["inc/sub/b.h"] }.key()
  expect Files.paths_listed == [".", "inc", "inc/sub", "inc2"]
  expect Files.paths_read == ["inc/a.h", "inc/sub/b.h", "inc2/c.h"]
}

test "an output below a declared folder is neither listed nor read" {
  for path in ["a.c", "m.o", "out/x.o"] { Files.write(path, path) }
  rule = Rule { folders: ["."], outputs: ["m.o", "out"] }
  first = rule.key()
  expect Files.paths_listed == ["."] and Files.paths_read == ["a.c"]
  for path in ["m.o", "out"] { Files.make_unreadable(path, :denied) }
  expect rule.key() == first
}

test "an output that's declared as an input, or holds one, doesn't hide it" {
  write_headers()
  output: Text = each("inc", "inc/a.h")
  rule = Rule { folders: ["."], inputs: ["inc/a.h"], outputs: [output] }
  first = rule.key()
  Files.write("inc/a.h", "edited")
  expect rule.key().first_change_since(first) == :input("inc/a.h", :changed)
}

test "a declared folder that is an output, or lies inside one, still gives its files" {
  write_headers()
  expect Rule { folders: ["inc"], outputs: ["inc"] }.input_paths() == ["inc/a.h", "inc/sub/b.h"]
  expect Rule { folders: ["inc/sub"], outputs: ["inc"] }.input_paths() == ["inc/sub/b.h"]
  expect Rule { folders: [".", "inc/sub"], outputs: ["inc"] }.input_paths()
    == ["inc/sub/b.h", "inc2/c.h"]
  expect Rule { folders: [".", "inc"], outputs: ["inc", "inc/sub"] }.input_paths()
    == ["inc/a.h", "inc2/c.h"]
}

test "a folder on the way to an output still has to be listed" {
  write_headers()
  Files.make_unreadable("inc2", :denied)
  rule = Rule { folders: ["."], outputs: ["inc2/c.h"] }
  expect rule.key() fails UnreadableInput { path: "inc2", reason: :denied }
}

test "an absolute output is only passed over by an absolute folder" {
  for path in ["/m.o", "m.o"] { Files.write(path, path) }
  expect Rule { folders: [".", "/"], outputs: ["/m.o"] }.input_paths() == ["m.o"]
  expect Rule { folders: [".", "/"], outputs: ["m.o"] }.input_paths() == ["/m.o"]
}

test "a reader that gives no listing gives no key" {
  write_headers()
  Files.list.answer_next(:canceled)
  expect just_inc.key() fails UnreadableInput { path: "inc", reason: :canceled }
  Files.list.answer_next(:timed_out)
  expect just_inc.key() fails UnreadableInput { path: "inc", reason: :busy }
  Files.list.answer_next(:malformed)
  expect just_inc.key() fails UnreadableInput { path: "inc", reason: :other }
}

test "a listing can't lead anywhere but one step down" {
  write_headers()
  entry = Entry {
    name: each("", ".", "..", "../inc2/c.h", "sub/b.h"),
    is_folder: each(false, true),
  }

  Files.list.answer_next(:found([entry]))
  outputs: List<Text> = each([], ["inc/sub/b.h", "inc/../inc2/c.h"])
  rule = Rule { folders: ["inc"], outputs }
  expect rule.key() fails UnreadableInput { path: "inc", reason: :invalid }
  expect Files.list.calls.size == 1 and Files.paths_read == []
}

test "tasks that list at the same time get the right key, or none if an answer is lost" {
  write_headers()
  rules = [Rule { folders: ["."] }, just_inc, Rule { folders: ["inc/sub"] }]
  expected = rules.map(rule => rule.key())
  simulate(() => {
    keys = tasks.map(rules, rule => some(rule.key()) catch UnreadableInput(_) { none })
    for i, key in keys { expect key is none or key == expected[i] }
    expect keys.count(key => key is none)
      == Files.list.calls.count(call => call.result is not :found(_))
        + Files.digest.calls.count(call => call.result is not :found(_))
  })
}
