import tasks
import ./tests/helpers { Rule }

with actionkeys

const usual = Rule {
  command: ["cc", "-c", "a.c"],
  toolchain: "gcc 13",
  inputs: ["a.c", "a.h"],
  env: [Variable { name: "A", value: "bc" }, Variable { name: "TZ", value: "" }],
  outputs: ["a.o", "a.d"],
}

fn write_sources() {
  Files.write("a.c", "int a;")
  Files.write("a.h", "")
}

test "a key is the SHA-256 of the encoding" {
  write_sources()
  key = usual.key()
  expect "{key}" == codec.hex(sha256.sha256(key.description.encode()))
}

test "the order of declarations changes neither the key nor the environment" {
  write_sources()
  reordered = Rule {
    ..usual,
    inputs: usual.inputs.reversed(),
    env: usual.env.reversed(),
    outputs: usual.outputs.reversed(),
  }

  expect reordered.key() == usual.key()
  expect derive(reordered.action()).environment == usual.env
}

test "a key follows the contents of the declared files, and of no others" {
  write_sources()
  first = usual.key()
  Files.write("README", "hello")
  expect usual.key() == first
  Files.write("a.h", "\n")
  expect usual.key().digest != first.digest

  // The same contents are there, but under each other's names.
  Files.write("a.h", "int a;")
  Files.write("a.c", "")
  expect usual.key().digest != first.digest

  write_sources()
  expect usual.key() == first
}

test "actions that look alike when their fields are run together have different keys" {
  write_sources()
  tz = Variable { name: "TZ", value: "" }
  rules = [
    usual,
    Rule { ..usual, command: ["cc", "-c a.c"] },
    Rule { ..usual, command: ["cc", "-ca", ".c"] },
    Rule { ..usual, command: ["cc", "a.c", "-c"] },
    Rule { ..usual, command: ["cc", "-c", "a.c", ""] },
    Rule { ..usual, command: ["cc", "-c\0a.c"] },
    Rule { ..usual, env: [Variable { name: "Ab", value: "c" }, tz] },
    Rule { ..usual, env: [Variable { name: "A", value: "bc" }] },
    Rule { ..usual, toolchain: "gcc 13a.d", outputs: ["a.o"] },
    Rule { ..usual, inputs: ["a.c"], outputs: ["a.h", "a.o", "a.d"] },
  ]

  expect Set.of(rules.map(rule => "{rule.key()}")).size == rules.size
}

test "tasks that derive keys at the same time get the right one, or none if a read is lost" {
  write_sources()
  rules = [usual, Rule { ..usual, inputs: ["a.h"] }, Rule { ..usual, toolchain: "gcc 14" }]
  expected = rules.map(rule => rule.key())
  expect tasks.map(rules, rule => rule.key()) == expected

  simulate(() => {
    keys = tasks.map(rules, rule => some(rule.key()) catch UnreadableInput(_) { none })
    for i, key in keys { expect key is none or key == expected[i] }

    // Only a failed read stops a key, and it stops just one.
    expect keys.count(key => key is none)
      == Files.digest.calls.count(call => call.result is not :found(_))
  })
}
