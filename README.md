# actionkeys

A Stet package that derives cache keys for build actions from their declared inputs only, and says why two keys differ.

Add it with `stet add PATH/TO/THIS/FOLDER build/actionkeys`. To let it read a folder that you hand it, write `may use files.read` below its entry in package.stet. Your program's own limits have to allow that folder too, as in `may read project`.

```stet
import build/actionkeys { Action, Files, Variable, Workspace }
import grants

fn compile_hello() -> Action {
  Action.new(
    command: ["cc", "-c", "hello.c"],
    toolchain: "gcc 13.2 x86_64",
    inputs: ["hello.c"],
    env: [Variable { name: "LANG", value: "C" }],
    outputs: ["hello.o"],
  )
}

fn main() {
  with Files = Workspace.new(grants.readable("project")) {
    plan = actionkeys.derive(compile_hello())
    Console.print("{plan.key}")
  }
}
```

The package runs nothing, so a key is only sound if you run the action with `plan.environment` and no other variables, let it read only its declared inputs, and don't change those until it ends. [demo/main.stet](demo/main.stet) is a whole build tool in miniature, and `stet run demo/main.stet` builds and runs it.

| Call | What it does |
|-|-|
| `Action.new(…)` | Declares an action. It sorts the inputs, variables and outputs, drops repeats, and cleans `./a//b` to `a/b`. It fails if a variable has two values. |
| `derive(action)` | Asks `Files` for each input's digest, and returns a `Plan` with a `key` and an `environment`. It fails if an input can't be read. |
| `key.is_shareable()` | Says whether the key may be used with a cache that other machines use. |
| `key.first_change_since(earlier)` | Returns the first field that changed, which prints as in `the input hello.h was changed`. It looks at the command, inputs, variables, toolchain, outputs and escapes, in that order, and shows no values. |
| `key.description.encode()` | Returns the canonical encoding, whose SHA-256 is the key. It holds the declared variables' values in the clear. [encoding.stet](encoding.stet) has the format. |
| `Description.decode(bytes).key()` | Gets a stored key back, to compare with a later one. |

`Workspace` reads the files below one folder, and refuses a path that's absolute or has `..`, and a link that leads out. To read from elsewhere, or to use digests that you already have, provide the `Files` port yourself. It has one operation, `digest(path)`.

## Undeclared variables

If an old compiler insists on reading a variable that nobody declared, allow that before you derive the key:

```stet
var action = compile_hello()
action.allow_undeclared("HOME", Env.get("HOME"))
```

The value goes into `plan.environment`, and only the name goes into the key, in `key.description.escapes`. The key isn't shareable, and prints as `unsound-` and then its digest. The call is a marked opt-out, so a program can ban it with `nobody may use build/actionkeys.Action.allow_undeclared` in its limits.

## Testing your keys

A test that says `with actionkeys` gets fake files, from [actionkeys.fakes](actionkeys.fakes).

```stet
test "an edit to hello.c changes the key" with actionkeys {
  Files.write("hello.c", "int a;")
  first = actionkeys.derive(compile_hello()).key
  Files.write("hello.c", "int b;")
  second = actionkeys.derive(compile_hello()).key
  expect second.first_change_since(first) == :input("hello.c", :changed)
  expect Files.paths_read == ["hello.c", "hello.c"]

  Files.make_unreadable("hello.c", :denied)
  expect actionkeys.derive(compile_hello()) fails actionkeys.UnreadableInput { .. }
}
```

## What's proved

- The order of the inputs, variables and outputs makes no difference to an action, or to its key if the files have the same digests.
- A description has everything that was declared, with the digests that `Files` gave, and any change to a description changes its encoding.
- Decoding an encoding gives back the same description. The decoder accepts no other bytes, always ends and never panics.
- A key is shareable exactly when no variable was escaped.
- A plan's environment has every declared variable, and no other unless it's on the escape list.
- `Files` is asked only about the declared inputs, and there's a key exactly when every answer is a digest.
- The change that's named really happened, and nothing before it changed. None is named only if the descriptions are the same.

These are only tested: that cleaning a path leaves it naming the same file, that `Workspace` hashes a whole file and stays in its folder, that an escaped value reaches the environment, and the text of keys, explanations and errors. That different encodings have different keys rests on SHA-256, from Stet's standard library, which marks it as experimental.
