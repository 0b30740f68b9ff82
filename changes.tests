import ./tests/helpers { explained }

with actionkeys

// An action in which each field can be varied. An input or a variable is a name and its contents.
data Build {
  command: List<Text> = ["cc", "-O2"],
  folders: List<Text> = [],
  inputs: List<(Text, Text)> = [("a.c", "1"), ("c.c", "3")],
  env: List<(Text, Text)> = [("LANG", "C"), ("TOKEN", "hunter2")],
  toolchain: Text = "gcc 13",
  outputs: List<Text> = ["app"],
  escapes: List<Text> = [],
}

fn Build.key(self) -> ActionKey {
  for (path, contents) in @inputs { Files.write(path, contents) }
  for path in @folders { Files.make_folder(path) }
  paths = @inputs.map(((path, _)) => path)
  env = @env.map(((name, value)) => Variable { name, value })
  var action = Action.new(@command, @toolchain, paths, env, @outputs, @folders)
  for name in @escapes { action.allow_undeclared(name, none) }
  derive(action).key
}

// How this build's key differs from that of the default one.
fn Build.change(self) -> Text { explained(@key(), Build {}.key()) }

test "keys that are the same have nothing to explain" {
  expect Build { inputs: [("c.c", "3"), ("./a.c", "1")] }.change() == "nothing"
}

test "an argument is named by its position" {
  expect Build { command: ["cc", "-O3"] }.change() == "argument 1 was changed"
  expect Build { command: ["cc", "-O2", ""] }.change() == "argument 2 was added"
  expect Build { command: [] }.change() == "argument 0 was removed"
}

test "an input that comes or goes isn't blamed on its neighbor" {
  expect Build { inputs: [("a.c", "1"), ("b.c", "2"), ("c.c", "3")] }.change()
    == "the input b.c was added"
  expect Build { inputs: [("c.c", "3")] }.change() == "the input a.c was removed"
  expect Build { inputs: [("a.c", "1")] }.change() == "the input c.c was removed"
  expect Build { inputs: [("a.c", "1"), ("c.c", "4")] }.change() == "the input c.c was changed"
}

test "a variable's value isn't shown" {
  expect Build { env: [("LANG", "C"), ("TOKEN", "swordfish")] }.change()
    == "the variable TOKEN was changed"
}

test "a strange name can't break the line" {
  expect Build { outputs: ["app", "x\ny"] }.change() == `the output "x\x0ay" was added`
}

test "a long name is cut in the text, and whole in the change" {
  name = "a".repeat(1500)
  build = Build { outputs: ["app", name] }
  expect build.change() == "the output \"{name[..1000]}...\" was added"
  expect build.key().first_change_since(Build {}.key()) == :output(name, :added)
}

test "of several changes, the one in the earliest field is named" {
  var build = Build { escapes: ["HOME"] }
  expect build.change() == "the escape of HOME was added"
  expect explained(Build {}.key(), build.key()) == "the escape of HOME was removed"
  build.outputs = ["bin"]
  expect build.change() == "the output app was removed"
  build.toolchain = "gcc 14"
  expect build.change() == "the toolchain was changed"
  build.env.push(("TZ", "UTC"))
  expect build.change() == "the variable TZ was added"
  build.inputs = [("c.c", "4"), ("a.c", "2")]
  expect build.change() == "the input a.c was changed"
  build.folders = ["lib", "inc"]
  expect build.change() == "the folder inc was added"
  build.command[0] = "c++"
  expect build.change() == "argument 0 was changed"
}
