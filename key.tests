import tasks
import ./tests/helpers { Rule }

with actionkeys

const usual = Rule {
  command: ["cc", "-c", "a.c"],
  toolchain: "gcc 13",
  inputs: ["a.c", "a.h"],
  env: [Variable { name: "A", value: "bc" }, Variable { name: "TZ", value: "" }],
  outputs: ["a.o", "a.d"],
}

fn write_sources() {
  Files.write("a.c", "int a;")
  Files.write("a.h", "")
}

test "a key is the SHA-256 of the encoding" {
  write_sources()
  key = usual.key()
  expect "{key}" == codec.hex(sha256.sha256(key.description.encode()))
}

test "the order of declarations changes neither the key nor the environment" {
  write_sources()
  reordered = Rule {
    ..usual,
    inputs: usual.inputs.reversed(),
    env: usual.env.reversed(),
    outputs: usual.outputs.reversed(),
  }

  expect reordered.key() == usual.key()
  expect derive(reordered.action()).environment == usual.env
}

test "a key follows the contents of the declared files, and of no others" {
  write_sources()
  first = usual.key()
  Files.write("README", "hello")
  expect usual.key() == first
  Files.write("a.h", "\n")
  expect usual.key().digest != first.digest

  // The same contents are there, but under each other's names.
  Files.write("a.h", "int a;")
  Files.write("a.c", "")
  expect usual.key().digest != first.digest

  write_sources()
  expect usual.key() == first
}

test "actions that look alike when their fields are run together have different keys" {
  write_sources()
  tz = Variable { name: "TZ", value: "" }
  rules = [
    usual,
    Rule { ..usual, command: ["cc", "-c a.c"] },
    Rule { ..usual, command: ["cc", "-ca", ".c"] },
    Rule { ..usual, command: ["cc", "a.c", "-c"] },
    Rule { ..usual, command: ["cc", "-c", "a.c", ""] },
    Rule { ..usual, command: ["cc", "-c\0a.c"] },
    Rule { ..usual, env: [Variable { name: "Ab", value: "c" }, tz] },
    Rule { ..usual, env: [Variable { name: "A", value: "bc" }] },
    Rule { ..usual, toolchain: "gcc 13a.d", outputs: ["a.o"] },
    Rule { ..usual, inputs: ["a.c"], outputs: ["a.h", "a.o", "a.d"] },
  ]

  expect Set.of(rules.map(rule => "{rule.key()}")).size == rules.size
}

test "tasks that derive keys at the same time get the right one, or none if a read is lost" {
  write_sources()
  rules = [usual, Rule { ..usual, inputs: ["a.h"] }, Rule { ..usual, toolchain: "gcc 14" }]
  expected = rules.map(rule => rule.key())
  expect tasks.map(rules, rule => rule.key()) == expected

  simulate(() => {
    keys = tasks.map(rules, rule => some(rule.key()) catch UnreadableInput(_) { none })
    for i, key in keys { expect key is none or key == expected[i] }

    // Only a failed read stops a key, and it stops just one.
    expect keys.count(key => key is none)
      == Files.digest.calls.count(call => call.result is not :found(_))
  })
}

fn plan_with_escapes(escapes: [(Text, Text?)]) -> Plan {
  write_sources()
  var action = usual.action()
  for (name, value) in escapes { action.allow_undeclared(name, value) }
  derive(action)
}

test "an action with no escapes is shareable, and sees just what it declared" {
  plan = plan_with_escapes([])
  expect plan.key.is_shareable()
  expect plan.environment == usual.env
}

test "an escape is listed and flagged, even if the variable isn't set" {
  key = plan_with_escapes([("HOME", each(none, some(""), some("/home/ann")))]).key
  expect key.description.escapes == ["HOME"]
  expect not key.is_shareable()
  expect "{key}" == "unsound-{key.digest}"

  // So its output can't be mistaken for the sound action's, even by a cache that ignores the flag.
  expect key.digest != plan_with_escapes([]).key.digest
}

test "an escaped value reaches the action, and not the key" {
  ann = plan_with_escapes([("USER", "ann"), ("HOME", "/home/ann")])
  bob = plan_with_escapes([("HOME", "/home/bob"), ("USER", none)])
  expect ann.key == bob.key
  expect bob.environment == usual.env + [Variable { name: "HOME", value: "/home/bob" }]
  expect ann.environment.map(variable => variable.name) == ["A", "TZ", "HOME", "USER"]
}

test "an escaped variable that's empty is still set" {
  plan = plan_with_escapes([("HOME", "/a"), ("HOME", ""), ("USER", "")])
  expect plan.environment
    == usual.env + [Variable { name: "HOME", value: "" }, Variable { name: "USER", value: "" }]
}

test "escaping a variable again replaces its value" {
  plan = plan_with_escapes([("HOME", "/a"), ("USER", "ann"), ("HOME", "/b"), ("USER", none)])
  expect plan.key.description.escapes == ["HOME", "USER"]
  expect plan.environment == usual.env + [Variable { name: "HOME", value: "/b" }]
}

test "an escape can't override a declared variable" {
  expect plan_with_escapes([("TZ", "UTC")]) fails AlreadyDeclared { name: "TZ" }
  expect "{AlreadyDeclared { name: "TZ" }}" == "the variable TZ is declared, so it can't escape"
}

// With so few names, steps often meet. The usual rule declares TZ, and the others sort on both
// sides of it.
table Name | spelling: Str {
  home     | "HOME"
  zone     | "TZ"
  user     | "USER"
}

test "the escapes agree with a plain map, in whatever order they come" (
  steps: List<(Name, Text?)>,
) {
  write_sources()
  var action = usual.action(), model = Map<Text, Text?>()
  for (name, value) in steps {
    if name is :zone {
      expect action.allow_undeclared("TZ", value) fails AlreadyDeclared { name: "TZ" }
    } else {
      action.allow_undeclared(name.spelling, value)
      model[name.spelling] = value
    }

    plan = derive(action)
    set = model.filter_map((escaped, last) => Variable { name: escaped, value: try last })
    expect plan.environment == usual.env + set.sorted()
    expect plan.key.description.escapes == model.keys().sorted()
    expect plan.key.is_shareable() == model.is_empty()
  }
}

test "an escape can't override a declared variable by a name that has = in it" {
  var action = Action.new(["cc"], "gcc 13", env: [Variable { name: "TZ", value: "UTC" }])
  expect action.allow_undeclared("TZ=x", "y") fails InvalidName { name: "TZ=x" }
  entries = derive(action).environment.map(variable => "{variable.name}={variable.value}")
  expect entries == ["TZ=UTC"]
}
