with actionkeys

fn size(n: u8) -> List<u8> { [0, 0, 0, 0, 0, 0, 0, n] }

fn sample() -> Description {
  Files.write("a.c", "abc")
  env = [Variable { name: "TZ", value: "é" }]
  var action = Action.new(["cc", ""], "gcc", inputs: ["a.c"], env: env, outputs: ["a.o"])
  action.allow_undeclared("HOME", "/home/ann")
  describe(action)
}

// Every stored key depends on these bytes, so a change to them needs a new version in the header.
test "the format, worked by hand" {
  expect sample().encode() == concat([
    "actionkeys 1\n",
    concat([size(2), size(2), "cc", size(0)]),
    concat([size(1), size(3), "a.c", sha256.sha256("abc")]),
    concat([size(1), size(2), "TZ", size(2), [0xc3, 0xa9]]),
    concat([size(3), "gcc"]),
    concat([size(1), size(3), "a.o"]),
    concat([size(1), size(4), "HOME"]),
  ])
}
