with actionkeys

// An action in which each field can be varied. An input or a variable is a name and its contents.
data Build {
  command: List<Text> = ["cc", "-O2"],
  folders: List<Text> = [],
  inputs: List<(Text, Text)> = [("a.c", "1"), ("c.c", "3")],
  env: List<(Text, Text)> = [("LANG", "C"), ("TOKEN", "hunter2")],
  toolchain: Text = "gcc 13",
  outputs: List<Text> = ["app"],
  escapes: List<Text> = [],
}

fn Build.key(self) -> ActionKey {
  for (path, contents) in @inputs { Files.write(path, contents) }
  for path in @folders { Files.make_folder(path) }
  paths = @inputs.map(((path, _)) => path)
  env = @env.map(((name, value)) => Variable { name, value })
  var action = Action.new(@command, @toolchain, paths, env, @outputs, @folders)
  for name in @escapes { action.allow_undeclared(name, none) }
  derive(action).key
}

fn explained(later: Build, earlier: Build = Build {}) -> Text {
  change = later.key().first_change_since(earlier.key()) else return "nothing"
  "{change}"
}

test "keys that are the same have nothing to explain" {
  expect explained(Build { inputs: [("c.c", "3"), ("./a.c", "1")] }) == "nothing"
}

test "an argument is named by its position" {
  expect explained(Build { command: ["cc", "-O3"] }) == "argument 1 was changed"
  expect explained(Build { command: ["cc", "-O2", ""] }) == "argument 2 was added"
  expect explained(Build { command: [] }) == "argument 0 was removed"
}

test "an input that comes or goes isn't blamed on its neighbor" {
  expect explained(Build { inputs: [("a.c", "1"), ("b.c", "2"), ("c.c", "3")] })
    == "the input b.c was added"
  expect explained(Build { inputs: [("c.c", "3")] }) == "the input a.c was removed"
  expect explained(Build { inputs: [("a.c", "1")] }) == "the input c.c was removed"
  expect explained(Build { inputs: [("a.c", "1"), ("c.c", "4")] }) == "the input c.c was changed"
}

test "a variable's value isn't shown" {
  expect explained(Build { env: [("LANG", "C"), ("TOKEN", "swordfish")] })
    == "the variable TOKEN was changed"
}

test "a strange name can't break the line" {
  expect explained(Build { outputs: ["app", "x\ny"] }) == `the output "x\x0ay" was added`
}

test "of several changes, the one in the earliest field is named" {
  var build = Build { escapes: ["HOME"] }
  expect explained(build) == "the escape of HOME was added"
  expect explained(Build {}, earlier: build) == "the escape of HOME was removed"
  build.outputs = ["bin"]
  expect explained(build) == "the output app was removed"
  build.toolchain = "gcc 14"
  expect explained(build) == "the toolchain was changed"
  build.env.push(("TZ", "UTC"))
  expect explained(build) == "the variable TZ was added"
  build.inputs = [("c.c", "4"), ("a.c", "2")]
  expect explained(build) == "the input a.c was changed"
  build.folders = ["lib", "inc"]
  expect explained(build) == "the folder inc was added"
  build.command[0] = "c++"
  expect explained(build) == "argument 0 was changed"
}
