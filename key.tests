import tasks

with actionkeys

// A declaration as a build tool has it, before it's put in normal form.
data Rule {
  command: List<Text> = ["cc", "-c", "a.c"],
  toolchain: Text = "gcc 13",
  inputs: List<Text> = ["a.c", "a.h"],
  env: List<Variable> = [Variable { name: "A", value: "bc" }, Variable { name: "TZ", value: "" }],
  outputs: List<Text> = ["a.o", "a.d"],
}

fn Rule.action(self) -> Action { Action.new(@command, @toolchain, @inputs, @env, @outputs) }

fn Rule.key(self) -> Text { "{derive(@action()).key}" }

fn write_sources() {
  Files.write("a.c", "int a;")
  Files.write("a.h", "")
}

test "a key is the SHA-256 of the encoding" {
  write_sources()
  key = derive(Rule {}.action()).key
  expect "{key}" == codec.hex(sha256.sha256(key.description.encode()))
}

test "the order of declarations changes neither the key nor the environment" {
  write_sources()
  rule = Rule {}
  reordered = Rule {
    inputs: rule.inputs.reversed(),
    env: rule.env.reversed(),
    outputs: rule.outputs.reversed(),
  }

  expect reordered.key() == rule.key()
  expect derive(reordered.action()).environment == rule.env
}

test "a key follows the contents of the declared files, and of no others" {
  write_sources()
  first = Rule {}.key()
  Files.write("README", "hello")
  expect Rule {}.key() == first
  Files.write("a.h", "\n")
  expect Rule {}.key() != first

  // The same contents are there, but under each other's names.
  Files.write("a.h", "int a;")
  Files.write("a.c", "")
  expect Rule {}.key() != first

  write_sources()
  expect Rule {}.key() == first
}

test "actions that look alike when their fields are run together have different keys" {
  write_sources()
  tz = Variable { name: "TZ", value: "" }
  rules = [
    Rule {},
    Rule { command: ["cc", "-c a.c"] },
    Rule { command: ["cc", "-ca", ".c"] },
    Rule { command: ["cc", "a.c", "-c"] },
    Rule { command: ["cc", "-c", "a.c", ""] },
    Rule { command: ["cc", "-c\0a.c"] },
    Rule { env: [Variable { name: "Ab", value: "c" }, tz] },
    Rule { env: [Variable { name: "A", value: "bc" }] },
    Rule { toolchain: "gcc 13a.d", outputs: ["a.o"] },
    Rule { inputs: ["a.c"], outputs: ["a.h", "a.o", "a.d"] },
  ]

  expect Set.of(rules.map(rule => rule.key())).size == rules.size
}

test "tasks that derive keys at the same time get the right one, or none if a read is lost" {
  write_sources()
  rules = [Rule {}, Rule { inputs: ["a.h"] }, Rule { toolchain: "gcc 14" }]
  expected = rules.map(rule => rule.key())
  expect tasks.map(rules, rule => rule.key()) == expected

  simulate(() => {
    keys = tasks.map(rules, rule => some(rule.key()) catch UnreadableInput(_) { none })
    for i, key in keys { expect key is none or key == expected[i] }

    // Only a failed read stops a key, and it stops just one.
    expect keys.count(key => key is none)
      == Files.digest.calls.count(call => call.result is not :found(_))
  })
}
