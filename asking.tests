import ./tests/helpers { Rule }
import ./tests/samples { fake_files }

with Files = fake_files()

test "a reader that gives no answer gives no description" {
  action = Rule { inputs: ["a.c"] }.action()
  Files.digest.answer_next(:canceled)
  expect describe(action) fails UnreadableInput { path: "a.c", reason: :canceled }
  Files.digest.answer_next(:timed_out)
  expect describe(action) fails UnreadableInput { path: "a.c", reason: :busy }
  Files.digest.answer_next(:malformed)
  expect describe(action) fails UnreadableInput { path: "a.c", reason: :other }
}

test "a reader that gives no listing gives no key" {
  rule = Rule { folders: ["inc"] }
  Files.list.answer_next(:canceled)
  expect rule.key() fails UnreadableInput { path: "inc", reason: :canceled }
  Files.list.answer_next(:timed_out)
  expect rule.key() fails UnreadableInput { path: "inc", reason: :busy }
  Files.list.answer_next(:malformed)
  expect rule.key() fails UnreadableInput { path: "inc", reason: :other }
}

test "a listing can't lead anywhere but one step down" {
  entry = Entry {
    name: each("", ".", "..", "../inc2/c.h", "sub/b.h"),
    is_folder: each(false, true),
  }

  Files.list.answer_next(:found([entry]))
  outputs: List<Text> = each([], ["inc/sub/b.h", "inc/../inc2/c.h"])
  rule = Rule { folders: ["inc"], outputs }
  expect rule.key() fails UnreadableInput { path: "inc", reason: :invalid }
  expect Files.list.calls.size == 1 and Files.paths_read == []
}

expect "{UnreadableInput { path: "a.c", reason: :missing }}"
  == "can't read the declared input a.c: no such file or folder"
