# actionkeys

A Stet package that derives cache keys for build actions from their declared inputs only, and says why two keys differ.

Add it with `stet add PATH/TO/THIS/FOLDER build/actionkeys`. To let it read a folder that you hand it, write `may use files.read` below its entry in package.stet. Your program's own limits have to allow that folder too, as in `may read project`.

```stet
import build/actionkeys { Action, Files, Variable, Workspace }
import grants

fn compile_hello() -> Action {
  Action.new(
    command: ["cc", "-c", "hello.c"],
    toolchain: "gcc 13.2 x86_64",
    inputs: ["hello.c"],
    env: [Variable { name: "LANG", value: "C" }],
    outputs: ["hello.o"],
  )
}

fn main() {
  with Files = Workspace.new(grants.readable("project")) {
    plan = actionkeys.derive(compile_hello())
    Console.print("{plan.key}")
  }
}
```

The package runs nothing, so a key is only sound if you run the action with `plan.environment` and no other variables, let it read only its declared inputs, and don't change those until it ends. [demo/main.stet](demo/main.stet) is a whole build tool in miniature, and `stet run demo/main.stet` builds and runs it.

| Call | What it does |
|-|-|
| `Action.new(…)` | Declares an action. It sorts the inputs, variables and outputs, drops repeats, and cleans `./a//b` to `a/b`. It fails if a variable's name is empty or holds `=` or a NUL, if a variable has two values, or if an output doesn't end in a name, such as `""`, `/` or `out/..`. It checks those in that order, and gives the first culprit in byte order. |
| `derive(action)` | Asks `Files` for each input's digest, and returns a `Plan` with a `key` and an `environment`. It fails if an input can't be read. |
| `key.is_shareable()` | Says whether the key may be used with a cache that other machines use. |
| `key.first_change_since(earlier)` | Returns the first field that changed, which prints as in `the input hello.h was changed`. It looks at the command, inputs, variables, toolchain, outputs and escapes, in that order, and shows no values. |
| `key.description.encode()` | Returns the canonical encoding, whose SHA-256 is the key. It holds the declared variables' values in the clear. [encoding.stet](encoding.stet) has the format. |
| `Description.decode(bytes).key()` | Gets a stored key back, to compare with a later one. It fails on bytes that no action could give. |

`Workspace` reads the files below one folder. A path may have a `..` that steps back out of a real folder below that one, as in `src/../include/a.h`, though that's a different input from `include/a.h`. It refuses an absolute path, a link that leads out, a `..` that steps back out of a link, and one that climbs above its folder. To read from elsewhere, or to use digests that you already have, provide the `Files` port yourself. It has one operation, `digest(path)`.

## Undeclared variables

If an old compiler insists on reading a variable that nobody declared, allow that before you derive the key:

```stet
var action = compile_hello()
action.allow_undeclared("HOME", Env.get("HOME"))
```

A name that `Action.new` would refuse fails here too, even if it isn't set. The value goes into `plan.environment`, and only the name goes into the key, in `key.description.escapes`. The key isn't shareable, and prints as `unsound-` and then its digest. The call is a marked opt-out, so a program can ban it with `nobody may use build/actionkeys.Action.allow_undeclared` in its limits, or along with every such call by `nobody may use other opt-outs`.

## Testing your keys

A test that says `with actionkeys` gets fake files, from [actionkeys.fakes](actionkeys.fakes). Unlike `Workspace`, they accept any path, even an absolute one, and they don't follow a `..`, so `src/../a.c` and `a.c` are two files.

```stet
test "an edit to hello.c changes the key" with actionkeys {
  Files.write("hello.c", "int a;")
  first = actionkeys.derive(compile_hello()).key
  Files.write("hello.c", "int b;")
  second = actionkeys.derive(compile_hello()).key
  expect second.first_change_since(first) == :input("hello.c", :changed)
  expect Files.paths_read == ["hello.c", "hello.c"]

  Files.make_unreadable("hello.c", :denied)
  expect actionkeys.derive(compile_hello()) fails actionkeys.UnreadableInput { .. }
}
```

## Limits

- A file's executable bit isn't in the key. A tool that needs it can work it into the digests of its own `Files` provider.
- An escaped variable's value isn't in the key, so even a local cache can give a stale output after that value changes. To prevent that, declare the variable.
- An input that changes during a build isn't noticed. Derive the key again after the run, and store the output only if it's the same.
- A variable's value may hold a NUL. A tool that packs the `name=value` entries into one block, with a NUL after each, has to refuse such a value itself, or the rest of it would be read as another variable.

## What's proved

- The order of the inputs, variables and outputs makes no difference to an action, to the error if it's refused, or to its key if the files have the same digests. Two actions are equal exactly when they declare the same things, and escape the same names with the same values.
- `Action.new` fails exactly when there's a bad name, a variable with two values or an output that doesn't end in a name. The error is for the first of those kinds, and gives the first culprit in byte order, as it was declared. `allow_undeclared` fails exactly when the name is bad or declared, and then changes nothing.
- Cleaning a path drops only its empty and `.` parts. It keeps every other part in order, including each `..`, and whether the path is absolute. Two paths clean to the same text exactly when they agree in those.
- A description has everything that was declared, with the digests that `Files` gave, and any change to a description changes its encoding.
- Decoding an encoding gives back the same description. The decoder accepts no other bytes, always ends and never panics. What it accepts, some action could give: the lists are in order, the paths are clean, each output ends in a name, and no name is bad, or both declared and escaped.
- Every key's digest is the SHA-256 of its own description's encoding, and it's shareable exactly when no variable was escaped. Its text has the whole digest, and begins with `unsound-` exactly when it isn't shareable.
- A plan's environment has every declared variable, and each escaped one that's set, with the value that it was last given, even an empty one. It has nothing else, and no name twice. Joined to its value with `=`, each name sets just that variable, so none is set twice. The declared ones come first, and each group is in order of name.
- `Files` is asked only about the declared inputs. There's a key exactly when every answer is a digest, and then each input was asked for once, in order. Otherwise the asking stops at the input that the failure names.
- Unless it refuses a path, `Workspace` makes one read, and gives a digest exactly when that read succeeds. A path with no `..` is read as it is. One with a `..` is read exactly when it's clean and relative, never climbs above the folder, and each step that was looked at is a real folder. What's read then leads to the same place as the path that was asked for, whatever links are on the way.
- The change that's named really happened, and nothing before it changed. None is named only if the descriptions are the same, so one always is if the digests differ.

## Where the proofs stop

These are only tested:
- That `allow_undeclared` is a marked call which a program can ban, and that a program can't change the fields of an action, a description, a key or a plan. The compiler enforces both, and [test/importers.sh](test/importers.sh) checks that it still does. It also fails if another public function handles an action or a plan, since that could be a second way to escape.
- That a cleaned path names the same file on a real system, and that `Workspace` stays in its folder. [test/real_folder.stet](test/real_folder.stet) tries some 37,000 short paths on a folder with links, and checks each digest or reason against what the system does.
- That `Workspace` hashes a file's whole contents, unaltered.
- Which variable an `AlreadyDeclared` names, the reason in an `UnreadableInput`, which `DecodeError` is given, the text of explanations and errors, and the fake files.

These are assumed:
- Different encodings have different keys. That rests on SHA-256, from Stet's standard library, which marks it as experimental.
- From a real folder, `..` leads back to the folder that holds it, and nothing is moved while `Workspace` follows a path.
- A `Files` provider of your own gives true digests.
- Stored bytes are the ones that you stored. `decode` checks their form, and can't tell if someone has replaced them with another description, such as one without its escapes. That one has a different digest.
