test "inputs, variables and outputs are sorted, and repeats are dropped" {
  lang = Variable { name: "LANG", value: "C" }
  arch = Variable { name: "ARCH", value: "arm64" }
  action = Action.new(
    command: ["cc", "b.c", "a.c", "a.c"],
    toolchain: "gcc 13",
    inputs: ["b.c", "./a.c", "a.c"],
    env: [lang, arch, lang],
    outputs: ["out//app.map", "out/app"],
  )

  expect action.command == ["cc", "b.c", "a.c", "a.c"]
  expect action.inputs == ["a.c", "b.c"]
  expect action.env == [arch, lang]
  expect action.outputs == ["out/app", "out/app.map"]
}

test "a variable with two values is refused, whichever comes first" {
  var env = [
    Variable { name: "LANG", value: "C" },
    Variable { name: "TZ", value: "UTC" },
    Variable { name: "LANG", value: "" },
  ]

  if each(false, true) { env.reverse() }
  expect Action.new(["cc"], "gcc 13", env: env) fails ConflictingValues { name: "LANG" }
}

expect "{ConflictingValues { name: "LANG" }}"
  == "the variable LANG is declared with two different values"

test "a bad name is refused before anything else, and the first in byte order is given" {
  var env = [
    Variable { name: "b=1", value: "" },
    Variable { name: "CC", value: "gcc" },
    Variable { name: "CC", value: "clang" },
    Variable { name: "a=2", value: "" },
  ]

  if each(false, true) { env.reverse() }
  expect Action.new(["cc"], "gcc 13", env: env, outputs: [""]) fails InvalidName { name: "a=2" }
}

test "a bad name can't be declared or escaped, and trying changes nothing" {
  name: Text = each("TZ=x", "", "A\0B", "=", "=A", "A=")
  expect Action.new(["cc"], "gcc 13", env: [Variable { name, value: "" }]) fails InvalidName(
    declared
  ) and declared.name == name

  var action = Action.new(["cc"], "gcc 13", env: [Variable { name: "TZ", value: "UTC" }])
  before = copy action
  expect action.allow_undeclared(name, each(none, some("y"))) fails InvalidName(escaped)
    and escaped.name == name
  expect action == before
  expect with Files = FakeFiles.new() { derive(action).key.is_shareable() }
}

test "any other name is accepted, and so is any value" {
  env = [
    Variable { name: "CFLAGS", value: "-DX=1" },
    Variable { name: "NUL", value: "a\0b" },
    Variable { name: "my var.é", value: "" },
  ]

  expect Action.new(["cc"], "gcc 13", env: env).env == env
  var action = Action.new(["cc"], "gcc 13")
  for variable in env { action.allow_undeclared(variable.name, variable.value) }
  expect action.escaped_env == env
}

expect "{InvalidName { name: "TZ=x" }}" == `the variable name "TZ=x" is empty, or holds = or a NUL`
expect "{InvalidName { name: "" }}" == `the variable name "" is empty, or holds = or a NUL`

test "an empty output doesn't become the whole folder" {
  expect Action.new(["cc"], "gcc 13", outputs: [""]) fails InvalidOutput { path: "" }
}

test "an output that doesn't end in a name is refused, as it was written" {
  path: Text = each("./", "//", "..", "out/../.", ".", "/", "/..", "../../")
  expect Action.new(["cc"], "gcc 13", outputs: ["a.o", path]) fails InvalidOutput(e)
    and e.path == path
}

test "of several bad outputs, the first as they're written is given" {
  var outputs: List<Text> = ["out/..", each("./", "./z/..")]
  first = outputs[1]
  if each(false, true) { outputs.reverse() }
  expect Action.new(["cc"], "gcc 13", outputs: outputs) fails InvalidOutput(e) and e.path == first
}

test "a variable with two values is refused before a bad output" {
  env = [Variable { name: "CC", value: "gcc" }, Variable { name: "CC", value: "clang" }]
  expect Action.new(["cc"], "gcc 13", env: env, outputs: [""]) fails ConflictingValues {
    name: "CC",
  }
}

test "any other output is accepted" {
  action =
    Action.new(["cc"], "gcc 13", outputs: ["out/", "/tmp/a.o", "../build/a.o", "...", "a..", "b/."])
  expect action.outputs == ["...", "../build/a.o", "/tmp/a.o", "a..", "b", "out"]
}

expect "{InvalidOutput { path: "" }}" == `the output "" doesn't end in a name`

test "an input that ends as only a folder can is refused, as it was written" {
  path: Text = each("a.c/", "a.c/.", "./a.c//", "a.c/./", "/a.c/", "../", "src/../.")
  expect Action.new(["cc"], "gcc", ["a.h", path]) fails InvalidInput(e) and e.path == path
}

test "of several bad inputs, the first as they're written is given, after any other fault" {
  var inputs: List<Text> = [each("b.c/", "a.b/"), "./a.c/."]
  if each(false, true) { inputs.reverse() }
  expect Action.new(["cc"], "gcc", inputs) fails InvalidInput { path: "./a.c/." }
  expect Action.new(["cc"], "gcc", inputs, outputs: ["out/.."]) fails InvalidOutput {
    path: "out/..",
  }
}

test "any other input is accepted" {
  action = Action.new(["cc"], "gcc", ["", "./", "./.", "/", "//.", "a.", "a/..", "a/./b", "a/.b"])
  expect action.inputs == [".", "/", "a.", "a/..", "a/.b", "a/b"]
}

expect "{InvalidInput { path: "a.c/" }}" == "the input a.c/ ends in / or /., so it can't be a file"
