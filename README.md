# actionkeys

This Stet package derives cache keys for a build tool. You declare an action's command, files, variables, toolchain and outputs, and get a key that changes whenever any of those do. When two keys differ, it tells you why.

## Derive a key

In your program's folder, add the package and make a file for it to read:

```sh
stet add PATH/TO/THIS/FOLDER build/actionkeys
mkdir project
echo "int a;" > project/hello.c
```

Your package.stet already has the lines that begin with `limits` and `package`. Add the indented line below each:

```text
limits src/main.stet
  may read project

package build/actionkeys …
  may use files.read
```

Put this in src/main.stet:

```stet
import build/actionkeys { Action, Files, Variable, Workspace }
import grants

fn compile_hello() -> Action {
  Action.new(
    command: ["cc", "-c", "hello.c"],
    toolchain: "gcc 13.2 x86_64",
    inputs: ["hello.c"],
    env: [Variable { name: "LANG", value: "C" }],
    outputs: ["hello.o"],
  )
}

fn main() {
  with Files = Workspace.new(grants.readable("project")) {
    plan = actionkeys.derive(compile_hello())
    Console.print("{plan.key}")
  }
}
```

Then `stet run` prints the key:

```text
04951bb4ae4352845dbea78aa2a2545081486646f55ef14c292c3a2ead227cb2
```

If an input can't be read, `derive` fails with an `UnreadableInput`, which has the path and the reason.

The package runs nothing. For the key to hold, run the action with `plan.environment` and no other variables, and let it read only what you declared.

To explain a later miss, store `key.description.encode()`, and get the key back with `Description.decode(bytes).key()`. Then `key.first_change_since(earlier)` gives the first change, which prints as in `the input hello.h was changed`. Keys and descriptions that you've stored stay valid.

[demo/main.stet](demo/main.stet) is a whole build tool in miniature, which you can run with `stet run demo/main.stet`. [NOTES.md](NOTES.md) has the finer rules.

## Declare a folder

No list of files can notice a new header that shadows one of them. So declare the folders that the compiler searches, as in `Action.new(…, folders: ["include"])`. Every file below one becomes an input, even a hidden file, and a link counts as what it leads to, under its own name.

A folder passes over the action's own outputs, and all that's in them. So you can compile in place, with the folder `.` and the output `m.o`.

## Allow an undeclared variable

If an old compiler insists on reading a variable that nobody declared, allow that before you derive the key:

```stet
var action = compile_hello()
action.allow_undeclared("HOME", Env.get("HOME"))
```

The value goes into `plan.environment`, and only the name goes into the key, in `key.description.escapes`. The key then prints with `unsound-` before it, and `key.is_shareable()` is false, so keep it out of any cache that other machines use. A program can ban the call with `nobody may use build/actionkeys.Action.allow_undeclared` in its limits, or ban every such call with `nobody may use other opt-outs`.

## Use your own reader

`Workspace` reads the files below one folder. To read from elsewhere, or to use digests that you already have, provide the `Files` port yourself, as in `with Files = index { … }`.

```stet
import build/actionkeys { Digest, Entry, Files }

// What a build tool knows already. An entry is as in `Entry { name: "a.h", is_folder: false }`.
pub data Index { digests: Map<Text, Digest>, folders: Map<Text, List<Entry>> }

pub Index is Files {
  fn digest(self, path: Str) -> Files.digest {
    :found(@digests.get(path) else return :failed(:missing))
  }

  fn list(self, path: Str) -> Files.list {
    :found(@folders.get(path) else return :failed(:missing))
  }
}
```

`list` gives all the entries of one folder, in any order. If it follows links, it has to fail on a loop, or `derive` won't end. If you declare no folders, it can just answer `:failed(:unsupported)`.

## Test your keys

A test that says `with actionkeys` gets the fake files in [actionkeys.fakes](actionkeys.fakes).

```stet
test "an edit to hello.c changes the key" with actionkeys {
  Files.write("hello.c", "int a;")
  first = actionkeys.derive(compile_hello()).key
  Files.write("hello.c", "int b;")
  second = actionkeys.derive(compile_hello()).key
  expect second.first_change_since(first) == :input("hello.c", :changed)
  expect Files.paths_read == ["hello.c", "hello.c"]

  Files.make_unreadable("hello.c", :denied)
  expect actionkeys.derive(compile_hello()) fails actionkeys.UnreadableInput { .. }
}
```

## Limits

### The key stays the same, but the result may differ
- A file's time, its executable bit and whether it's a link aren't in the key. If you need them, work them into the digests of your own reader.
- The key doesn't cover where the workspace is, which a debug build writes into its output. Have the compiler leave that out, or put it in a declared variable.
- Adding or removing an empty subfolder doesn't change the key. If one matters, declare it too.
- What a folder passes over isn't in the key. If an action updates an earlier output, as `ar` does, remove that before the run, or declare it as an input too.
- An escaped variable's value isn't in the key, so even a local cache can go stale. To prevent that, declare the variable.
- An input that changes during a build isn't noticed. Derive the key again after the run, and store the output only if it's the same.

### Building changes the key
- A folder doesn't pass over another action's outputs. Build into a folder that no action declares.
- An output is only passed over under its own name, and still counts if it's found through a link or a `..`, or was declared by its absolute path. Spell it as the folder's path would lead to it, as in `m.o` for `.`, and declare any link to it as an output too.

### There's no key
- `Workspace` refuses an absolute path, a link that leads out, and a `..` that steps back out of a link or climbs above its folder. Use a workspace that holds those files under plain paths, or your own reader.
- A declared folder has to exist, so make it first. It also needs a handle from `grants.readable`, and not from `grants.readable_files`.
- A folder can't hold a loop of links, or a link that leads nowhere, such as an editor's lock. Remove the link, or save the file that's locked. If it leads to an output that isn't built yet, declare it as an output too.
- A pipe can't be an input, and trying to read one can disturb its writer. A link that isn't an output is an input, even if it leads to a pipe that's passed over. Keep pipes out of your inputs and folders, or declare them and their links as outputs.
- A link to a folder fails as `is_folder` if its path is nearly the longest that the system takes. Shorten the path.

### Deriving is slow
- The time grows with the bytes that are read, and with the number of paths times the steps and links in each. A file is read once for each path to it, so if each package links to all those before it, one more doubles the time. Sixteen give 65,535 inputs, which take some five times as long as declaring them one by one. Many links of one name in a path cost more still, and a loop is only found after the folders before it. Declare narrower folders, or the files themselves.
- Nothing is remembered from one key to the next. Your own reader can keep its digests.

### Variables and fakes
- An encoding holds the declared variables' values in the clear, so guard it as you would them. An explanation shows no values.
- A variable's value may hold a NUL. If you pack `name=value` entries into one block, refuse such a value, or the rest of it would be read as another variable.
- The fakes accept an absolute path and don't follow a `..`, so `src/../a.c` and `a.c` are two files. Test such paths with `Workspace`.
- A fake path can be both a file and a folder. Remove the one before you make the other.

## What's proved

- **Order and spelling don't matter.** Reordering the inputs, folders, variables or outputs changes neither the action nor the error from `Action.new`. The key stays the same too, if the same files are found with the same digests. Cleaning a path drops only its empty and `.` parts.
- **Only a bad declaration is refused.** `Action.new` and `allow_undeclared` fail exactly for the faults that NOTES.md lists.
- **Nothing is left out.** A description has all that you declared. Its inputs are exactly your files and those that `Files` listed below your folders, apart from what's passed over, with the digests that `Files` gave. There's a key exactly when every answer is a digest or a listing of valid names.
- **Nothing else is asked for.** `derive` asks `Files` only about those inputs, your folders and the subfolders that they don't pass over. If there's a key, it asked about each once, and otherwise it stopped at the path that its error names. This goes by how paths are spelled, and says nothing of what a reader touches to answer.
- **Every change shows.** Any change to a description changes its encoding, whose SHA-256 is the key. The change that `first_change_since` names really happened, and no earlier field changed. It names none only if the descriptions are the same.
- **An escape is never hidden.** A key is shareable, and prints without `unsound-`, exactly when no variable was escaped. A plan's environment has just the declared variables and the escaped ones that are set. If you pass each as its own `name=value` entry, none is set twice.
- **A stored description comes back the same.** The decoder accepts only bytes that some action could give, always ends and never panics.
- **`Workspace` reads what it's asked for.** A digest comes from one successful read, and a listing has every name that the handle gave for that folder. A `..` is followed only out of a real folder inside the workspace, and leads where the system would go. A listing reads no byte of any file, and opens an entry only after a check that's meant to rule out a pipe.

## What's only tested

- The compiler lets a program ban `allow_undeclared`, and offers no other way to escape a variable or to change an action, a description, a key or a plan.
- On a real disk, a cleaned path names the same file, and `Workspace` stays in its folder and hashes a file's whole contents.
- `Workspace` tells folders from files, follows links, refuses loops, and refuses to list with a handle from `grants.readable_files`.
- Nothing at an output's path spoils a listing, and the check for a pipe leaves its writer waiting.
- The walk ends, and takes a few calls for each folder. The order of a folder's entries doesn't change which error you get.
- Stored keys stay valid, since the tests pin the format and some keys.
- An `UnreadableInput` or a `DecodeError` gives the right reason, an `AlreadyDeclared` names the right variable, and errors and explanations have the right text.
- The fakes answer as `Workspace` does.

## What's assumed

- Different encodings have different keys. That rests on SHA-256 from Stet's standard library, which marks it as experimental.
- From a real folder, `..` leads back to the folder that holds it. Nothing is moved while `Workspace` follows a path, and no link comes to lead to a pipe just after it's checked.
- Your own reader gives true digests and whole listings.
- Stored bytes are the ones that you stored. `decode` can't tell if someone has put another description in their place, such as one without its escapes, though that one has a different digest.
