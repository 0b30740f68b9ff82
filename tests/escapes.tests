// The marked call that lets an action read a variable which it doesn't declare.
import actionkeys { Action, AlreadyDeclared, FakeFiles, Files, InvalidName, Plan, Variable }
import ./helpers { Rule, paths_in }
import ./samples { fake_files }

with Files = fake_files(["a.c", "a.h"])

const declared = Rule {
  inputs: ["a.c", "a.h"],
  env: [Variable { name: "A", value: "bc" }, Variable { name: "TZ", value: "" }],
  outputs: ["a.o", "a.d"],
}

fn plan_with_escapes(escapes: [(Text, Text?)]) -> Plan {
  var action = declared.action()
  for (name, value) in escapes { action.allow_undeclared(name, value) }
  actionkeys.derive(action)
}

test "an action with no escapes is shareable, and sees just what it declared" {
  plan = plan_with_escapes([])
  expect plan.key.is_shareable()
  expect plan.environment == declared.env
}

test "an escape is listed and flagged, even if the variable isn't set" {
  key = plan_with_escapes([("HOME", each(none, some(""), some("/home/ann")))]).key
  expect key.description.escapes == ["HOME"]
  expect not key.is_shareable()
  expect "{key}" == "unsound-{key.digest}"

  // So its output can't be mistaken for the sound action's, even by a cache that ignores the flag.
  expect key.digest != plan_with_escapes([]).key.digest
}

test "an escaped value reaches the action, and not the key" {
  ann = plan_with_escapes([("USER", "ann"), ("HOME", "/home/ann")])
  bob = plan_with_escapes([("HOME", "/home/bob"), ("USER", none)])
  expect ann.key == bob.key
  expect bob.environment == declared.env + [Variable { name: "HOME", value: "/home/bob" }]
  expect ann.environment.map(variable => variable.name) == ["A", "TZ", "HOME", "USER"]
}

test "an action that compiles in place may have an escape too" with Files = FakeFiles.new() {
  Files.write("m.c", "main")
  Files.write("m.o", "obj")
  zone = Variable { name: "TZ", value: "UTC" }
  var action = Rule { folders: [each("", ".")], env: [zone], outputs: ["m.o"] }.action()
  action.allow_undeclared("HOME", "/h")
  plan = actionkeys.derive(action)
  expect paths_in(plan.key) == ["m.c"]
  expect plan.environment == [zone, Variable { name: "HOME", value: "/h" }]
  expect "{plan.key}" == "unsound-39eb0c5d2220c5b4c18f4bcd7d54388f989575fb475a80a6889c60313fec6c28"
}

test "an escaped variable that's empty is still set" {
  plan = plan_with_escapes([("HOME", "/a"), ("HOME", ""), ("USER", "")])
  expect plan.environment
    == declared.env + [Variable { name: "HOME", value: "" }, Variable { name: "USER", value: "" }]
}

test "escaping a variable again replaces its value" {
  plan = plan_with_escapes([("HOME", "/a"), ("USER", "ann"), ("HOME", "/b"), ("USER", none)])
  expect plan.key.description.escapes == ["HOME", "USER"]
  expect plan.environment == declared.env + [Variable { name: "HOME", value: "/b" }]
}

test "an escape can't override a declared variable" {
  expect plan_with_escapes([("TZ", "UTC")]) fails AlreadyDeclared { name: "TZ" }
  expect "{AlreadyDeclared { name: "TZ" }}" == "the variable TZ is declared, so it can't escape"
}

// With so few names, steps often meet. TZ is declared, and the others sort on both sides of it.
table Name | spelling: Str {
  home     | "HOME"
  zone     | "TZ"
  user     | "USER"
}

test "the escapes agree with a plain map, in whatever order they come" (
  steps: List<(Name, Text?)>,
) {
  var action = declared.action(), model = Map<Text, Text?>()
  for (name, value) in steps {
    if name is :zone {
      expect action.allow_undeclared("TZ", value) fails AlreadyDeclared { name: "TZ" }
    } else {
      action.allow_undeclared(name.spelling, value)
      model[name.spelling] = value
    }

    plan = actionkeys.derive(action)
    set = model.filter_map((escaped, last) => Variable { name: escaped, value: try last })
    expect plan.environment == declared.env + set.sorted()
    expect plan.key.description.escapes == model.keys().sorted()
    expect plan.key.is_shareable() == model.is_empty()
  }
}

test "an escape can't override a declared variable by a name that has = in it" {
  var action = Action.new(["cc"], "gcc 13", env: [Variable { name: "TZ", value: "UTC" }])
  expect action.allow_undeclared("TZ=x", "y") fails InvalidName { name: "TZ=x" }
  entries =
    actionkeys.derive(action).environment.map(variable => "{variable.name}={variable.value}")
  expect entries == ["TZ=UTC"]
}

test "the order of escapes makes no difference to an action" {
  var one = Action.new(["cc"], "gcc 13"), other = Action.new(["cc"], "gcc 13")
  one.allow_undeclared("HOME", "/home/ann")
  one.allow_undeclared("USER", "ann")
  other.allow_undeclared("USER", "ann")
  other.allow_undeclared("HOME", "/home/ann")
  expect one == other
}

test "repeating an escape leaves an action as it was" {
  var action = Action.new(["cc"], "gcc 13")
  action.allow_undeclared("HOME", "/home/ann")
  action.allow_undeclared("USER", "ann")
  before = copy action
  action.allow_undeclared("HOME", "/home/ann")
  expect action == before
}
