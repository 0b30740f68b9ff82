import ./tests/helpers { Rule }

with actionkeys

test "each declared file is read once, and no other is" {
  Files.write("a.c", "abc")
  Files.write("./b.c", "")
  Files.write("secret.txt", "hunter2")

  description = describe(Rule { inputs: ["b.c", "a.c", "./a.c"] }.action())
  expect Files.paths_read == ["a.c", "b.c"]

  // These are SHA-256's published test vectors.
  expect description.inputs.map(input => "{input.path} {input.digest}") == [
    "a.c ba7816bf8f01cfea414140de5dae2223b00361a396177a9cb410ff61f20015ad",
    "b.c e3b0c44298fc1c149afbf4c8996fb92427ae41e4649b934ca495991b7852b855",
  ]
}

test "a file that can't be read isn't treated as empty or left out" {
  Files.write("a.c", "")
  action = Rule { inputs: ["a.c", "b.c"] }.action()
  expect describe(action) fails UnreadableInput { path: "b.c", reason: :missing }

  Files.make_unreadable("a.c", :denied)
  expect describe(action) fails UnreadableInput { path: "a.c", reason: :denied }
}
