import tasks

with actionkeys

// A declaration as a build tool has it, before it's put in normal form.
data Rule {
  command: List<Text> = ["cc", "-c", "a.c"],
  toolchain: Text = "gcc 13",
  inputs: List<Text> = ["a.c", "a.h"],
  env: List<Variable> = [Variable { name: "A", value: "bc" }, Variable { name: "TZ", value: "" }],
  outputs: List<Text> = ["a.o", "a.d"],
}

fn Rule.action(self) -> Action { Action.new(@command, @toolchain, @inputs, @env, @outputs) }

fn Rule.key(self) -> Text { "{derive(@action()).key}" }

fn write_sources() {
  Files.write("a.c", "int a;")
  Files.write("a.h", "")
}

test "a key is the SHA-256 of the encoding" {
  write_sources()
  key = derive(Rule {}.action()).key
  expect "{key}" == codec.hex(sha256.sha256(key.description.encode()))
}

test "the order of declarations changes neither the key nor the environment" {
  write_sources()
  rule = Rule {}
  reordered = Rule {
    inputs: rule.inputs.reversed(),
    env: rule.env.reversed(),
    outputs: rule.outputs.reversed(),
  }

  expect reordered.key() == rule.key()
  expect derive(reordered.action()).environment == rule.env
}

test "a key follows the contents of the declared files, and of no others" {
  write_sources()
  first = Rule {}.key()
  Files.write("README", "hello")
  expect Rule {}.key() == first
  Files.write("a.h", "\n")
  expect Rule {}.key() != first

  // The same contents are there, but under each other's names.
  Files.write("a.h", "int a;")
  Files.write("a.c", "")
  expect Rule {}.key() != first

  write_sources()
  expect Rule {}.key() == first
}

test "actions that look alike when their fields are run together have different keys" {
  write_sources()
  tz = Variable { name: "TZ", value: "" }
  rules = [
    Rule {},
    Rule { command: ["cc", "-c a.c"] },
    Rule { command: ["cc", "-ca", ".c"] },
    Rule { command: ["cc", "a.c", "-c"] },
    Rule { command: ["cc", "-c", "a.c", ""] },
    Rule { command: ["cc", "-c\0a.c"] },
    Rule { env: [Variable { name: "Ab", value: "c" }, tz] },
    Rule { env: [Variable { name: "A", value: "bc" }] },
    Rule { toolchain: "gcc 13a.d", outputs: ["a.o"] },
    Rule { inputs: ["a.c"], outputs: ["a.h", "a.o", "a.d"] },
  ]

  expect Set.of(rules.map(rule => rule.key())).size == rules.size
}

test "tasks that derive keys at the same time get the right one, or none if a read is lost" {
  write_sources()
  rules = [Rule {}, Rule { inputs: ["a.h"] }, Rule { toolchain: "gcc 14" }]
  expected = rules.map(rule => rule.key())
  expect tasks.map(rules, rule => rule.key()) == expected

  simulate(() => {
    keys = tasks.map(rules, rule => some(rule.key()) catch UnreadableInput(_) { none })
    for i, key in keys { expect key is none or key == expected[i] }

    // Only a failed read stops a key, and it stops just one.
    expect keys.count(key => key is none)
      == Files.digest.calls.count(call => call.result is not :found(_))
  })
}

fn plan_with_escapes(escapes: [(Text, Text?)]) -> Plan {
  write_sources()
  var action = Rule {}.action()
  for (name, value) in escapes { action.allow_undeclared(name, value) }
  derive(action)
}

test "an action with no escapes is shareable, and sees just what it declared" {
  plan = plan_with_escapes([])
  expect plan.key.is_shareable()
  expect plan.environment == Rule {}.env
}

test "an escape is listed and flagged, even if the variable isn't set" {
  key = plan_with_escapes([("HOME", each(none, some(""), some("/home/ann")))]).key
  expect key.description.escapes == ["HOME"]
  expect not key.is_shareable()
  expect "{key}" == "unsound-{key.digest}"

  // So its output can't be mistaken for the sound action's, even by a cache that ignores the flag.
  expect key.digest != plan_with_escapes([]).key.digest
}

test "an escaped value reaches the action, and not the key" {
  ann = plan_with_escapes([("USER", "ann"), ("HOME", "/home/ann")])
  bob = plan_with_escapes([("HOME", "/home/bob"), ("USER", none)])
  expect ann.key == bob.key
  expect bob.environment == Rule {}.env + [Variable { name: "HOME", value: "/home/bob" }]
  expect ann.environment.map(variable => variable.name) == ["A", "TZ", "HOME", "USER"]
}

test "an escaped variable that's empty is still set" {
  plan = plan_with_escapes([("HOME", "/a"), ("HOME", ""), ("USER", "")])
  expect plan.environment
    == Rule {}.env + [Variable { name: "HOME", value: "" }, Variable { name: "USER", value: "" }]
}

test "escaping a variable again replaces its value" {
  plan = plan_with_escapes([("HOME", "/a"), ("USER", "ann"), ("HOME", "/b"), ("USER", none)])
  expect plan.key.description.escapes == ["HOME", "USER"]
  expect plan.environment == Rule {}.env + [Variable { name: "HOME", value: "/b" }]
}

test "an escape can't override a declared variable" {
  expect plan_with_escapes([("TZ", "UTC")]) fails AlreadyDeclared { name: "TZ" }
  expect "{AlreadyDeclared { name: "TZ" }}" == "the variable TZ is declared, so it can't escape"
}

// With so few names, steps often meet. Rule declares TZ, and the others sort on both sides of it.
table Name | spelling: Str {
  home     | "HOME"
  zone     | "TZ"
  user     | "USER"
}

test "the escapes agree with a plain map, in whatever order they come" (
  steps: List<(Name, Text?)>,
) {
  write_sources()
  var action = Rule {}.action(), model = Map<Text, Text?>()
  for (name, value) in steps {
    if name is :zone {
      expect action.allow_undeclared("TZ", value) fails AlreadyDeclared { name: "TZ" }
    } else {
      action.allow_undeclared(name.spelling, value)
      model[name.spelling] = value
    }

    plan = derive(action)
    set = model.filter_map((escaped, last) => Variable { name: escaped, value: try last })
    expect plan.environment == Rule {}.env + set.sorted()
    expect plan.key.description.escapes == model.keys().sorted()
    expect plan.key.is_shareable() == model.is_empty()
  }
}

test "an escape can't override a declared variable by a name that has = in it" {
  var action = Action.new(["cc"], "gcc 13", env: [Variable { name: "TZ", value: "UTC" }])
  expect action.allow_undeclared("TZ=x", "y") fails InvalidName { name: "TZ=x" }
  entries = derive(action).environment.map(variable => "{variable.name}={variable.value}")
  expect entries == ["TZ=UTC"]
}
