// A build tool in miniature. It builds one action several times in a scratch folder, and says each
// time whether the last output could be reused, and why not.
import actionkeys { Action, Description, Files, Variable, Workspace }
import grants
import io

fn compile_hello(inputs: [Text]) -> Action {
  Action.new(
    command: ["cc", "-c", "hello.c"],
    toolchain: "gcc 13.2 x86_64",
    inputs: inputs,
    env: [Variable { name: "LANG", value: "C" }],
    outputs: ["hello.o"],
  )
}

fn build(folder: Path, action: Action) {
  plan = with Files = Workspace.new(grants.readable(folder)) { actionkeys.derive(action) }
  key = plan.key
  Console.print("  key {key}")

  // The last run's description is all that's needed to explain a miss.
  record: Path = "{folder}/hello.description"
  if io.exists(record) {
    last = Description.decode(io.read(record)).key()
    change = key.first_change_since(last) else {
      Console.print("  hit")
      return
    }

    Console.print("  miss, because {change}")
  }

  // A real tool would run the command here, with these variables and no others.
  names = plan.environment.map(variable => variable.name).join(" and ")
  cache = if key.is_shareable() { "shared" } else { "local" }
  Console.print("  run with {names}, and store in the {cache} cache")
  io.save(record, key.description.encode())
}

fn main() {
  io.with_temp_folder(folder => {
    io.save("{folder}/hello.c", "#include \"hello.h\"\n")
    io.save("{folder}/hello.h", "int answer = 41;\n")

    Console.print("The first build")
    build(folder, compile_hello(["hello.c", "hello.h"]))

    Console.print("The inputs in another order")
    build(folder, compile_hello(["./hello.h", "hello.c"]))

    Console.print("After the header is edited")
    io.save("{folder}/hello.h", "int answer = 42;\n")
    var action = compile_hello(["hello.c", "hello.h"])
    build(folder, action)

    Console.print("With an old compiler that insists on reading HOME")
    action.allow_undeclared("HOME", Env.get("HOME"))
    build(folder, action)
  })
}
