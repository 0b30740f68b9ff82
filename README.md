# actionkeys

A Stet package that derives cache keys for build actions from their declared inputs only, and says why two keys differ.

Add it with `stet add PATH/TO/THIS/FOLDER build/actionkeys`. To let it read a folder that you hand it, write `may use files.read` below its entry in package.stet. Your program's own limits have to allow that folder too, as in `may read project`.

```stet
import build/actionkeys { Action, Files, Variable, Workspace }
import grants

fn compile_hello() -> Action {
  Action.new(
    command: ["cc", "-c", "hello.c"],
    toolchain: "gcc 13.2 x86_64",
    inputs: ["hello.c"],
    env: [Variable { name: "LANG", value: "C" }],
    outputs: ["hello.o"],
  )
}

fn main() {
  with Files = Workspace.new(grants.readable("project")) {
    plan = actionkeys.derive(compile_hello())
    Console.print("{plan.key}")
  }
}
```

The package runs nothing, so a key is only sound if you run the action with `plan.environment` and no other variables, let it read only its declared inputs and folders, and don't change those until it ends. What a folder [passes over](#outputs-in-a-folder) isn't in the key, so the action mustn't read what an earlier run left there. [demo/main.stet](demo/main.stet) is a whole build tool in miniature, and `stet run demo/main.stet` builds and runs it.

| Call | What it does |
|-|-|
| `Action.new(…)` | Declares an action. It sorts the inputs, folders, variables and outputs, drops repeats, and cleans `./a//b` to `a/b`. It fails if a variable's name is empty or holds `=` or a NUL, if a variable has two values, if an output doesn't end in a name, such as `""`, `/` or `out/..`, or if an input ends in `/` or `/.` and doesn't clean to `.` or `/`. It checks those in that order, and gives the first culprit in byte order. |
| `derive(action)` | Asks `Files` for each folder's entries and each input's digest, and returns a `Plan` with a `key` and an `environment`. It fails with `UnreadableInput`, which has the path and the reason, if a folder can't be listed or an input can't be read. |
| `key.is_shareable()` | Says whether the key may be used with a cache that other machines use. |
| `key.first_change_since(earlier)` | Returns the first field that changed, which prints as in `the input hello.h was changed`. It looks at the command, folders, inputs, variables, toolchain, outputs and escapes, in that order, and shows no values. |
| `key.description.encode()` | Returns the canonical encoding, whose SHA-256 is the key. It holds the declared variables' values in the clear. [encoding.stet](encoding.stet) has the format. |
| `Description.decode(bytes).key()` | Gets a stored key back, to compare with a later one. It fails on bytes that no action could give. |

`Workspace` reads the files below one folder. A path may have a `..` that steps back out of a real folder below that one, as in `src/../include/a.h`, though that's a different input from `include/a.h`. It refuses an absolute path, a link that leads out, a `..` that steps back out of a link, and one that climbs above its folder.

## Folders

No list of files can notice a new header that shadows one of them. So declare the folders that the compiler searches, as in `Action.new(…, folders: ["include", "third"])`. The folder `.` is the whole workspace.

The folders are in the key, even empty ones, and in `key.description.folders`. Every file below one, at any depth, becomes an input in `key.description.inputs`, even a hidden file, unless the folder passes over it as an output. Changes print as in `the folder include was added` and `the input include/config.h was added`. An action with no folders has the key and the encoding that it had before there were any.

`Workspace` follows a folder's path as it does a file's. A link below the folder counts as what it leads to, under its own name. Nothing but an output is skipped, so there's no key if the rest of the folder holds a pipe, or a link that leads nowhere, out of the workspace or round in a loop.

The time grows with the number of paths below your folders, times the number of steps and links in each, and with the bytes that are read. A file that links give a thousand paths is a thousand inputs, and is read for each. So if each package links to all those before it, one more package doubles the time: 16 give 65,535 inputs, and take some five times as long as declaring those one by one. A path with many links of the same name costs more still, and a loop is only found once the folders before it have been listed. Nothing is remembered from one key to the next.

### Outputs in a folder

A folder passes over any of the action's own outputs that lies below it, as if it weren't there, so you can compile in place with the folder `.` and the output `m.o`. If the output is a folder, all that's in it goes with it. None of that is listed or read for the folder, so a pipe or a broken link there does no harm. The outputs' paths are still in the key.

This goes by the cleaned paths, and by whole parts of them. The output `out` doesn't cover `out2`, and `m.o` doesn't cover `src/m.o`.

What you declare yourself still counts: an input that's also an output, or a folder that is an output or lies inside one. So if an action updates an earlier output, as `ar` does, either remove that before the run, or declare it as an input too.

## Your own reader

To read from elsewhere, or to use digests and listings that you already have, provide the `Files` port yourself, as in `with Files = index { … }`.

```stet
import build/actionkeys { Digest, Entry, Files }

// What a build tool knows already. An entry is as in `Entry { name: "a.h", is_folder: false }`.
pub data Index { digests: Map<Text, Digest>, folders: Map<Text, List<Entry>> }

pub Index is Files {
  fn digest(self, path: Str) -> Files.digest {
    :found(@digests.get(path) else return :failed(:missing))
  }

  fn list(self, path: Str) -> Files.list {
    :found(@folders.get(path) else return :failed(:missing))
  }
}
```

`list` gives all the entries of one folder, in any order, and `derive` leaves out the outputs and goes on to list the subfolders. An entry's name is a single part of a path. If it's empty, `.` or `..`, or holds a `/`, the folder fails as `invalid`. If your reader follows links, it has to fail on a loop, or `derive` won't end. One that has no listings can answer `:failed(:unsupported)`, since `list` is never called for an action with no folders.

## Undeclared variables

If an old compiler insists on reading a variable that nobody declared, allow that before you derive the key:

```stet
var action = compile_hello()
action.allow_undeclared("HOME", Env.get("HOME"))
```

A name that `Action.new` would refuse fails here too, even if it isn't set. The value goes into `plan.environment`, and only the name goes into the key, in `key.description.escapes`. The key isn't shareable, and prints as `unsound-` and then its digest. The call is a marked opt-out, so a program can ban it with `nobody may use build/actionkeys.Action.allow_undeclared` in its limits, or along with every such call by `nobody may use other opt-outs`.

## Testing your keys

A test that says `with actionkeys` gets fake files, from [actionkeys.fakes](actionkeys.fakes). Unlike `Workspace`, they accept any path, even an absolute one, and they don't follow a `..`, so `src/../a.c` and `a.c` are two files.

```stet
test "an edit to hello.c changes the key" with actionkeys {
  Files.write("hello.c", "int a;")
  first = actionkeys.derive(compile_hello()).key
  Files.write("hello.c", "int b;")
  second = actionkeys.derive(compile_hello()).key
  expect second.first_change_since(first) == :input("hello.c", :changed)
  expect Files.paths_read == ["hello.c", "hello.c"]

  Files.make_unreadable("hello.c", :denied)
  expect actionkeys.derive(compile_hello()) fails actionkeys.UnreadableInput { .. }
}
```

A fake folder exists if a file is below it, or after `Files.make_folder(path)`, and `.` always does. `make_unreadable` works on a folder too, until it's made again, and `Files.paths_listed` has the folders that were listed. To remove a file, or a folder and all that's below it, make it unreadable as `:missing`. As on a disk, a folder fails as `is_folder` if it's an input, and a path through a file fails as `not_folder`.

## Limits

- A subfolder counts only through its files, so adding or removing an empty one doesn't change the key. If one matters, declare it too.
- An output is only passed over under its own name. A file that's found under another name, through a link or a `..`, still counts under that name. So with the output `include/m.o`, a link `l.o` to it is an input, and so is `src/../include/m.o` in the folder `src/../include`. While the output is missing, such a link leads nowhere, and there's no key.
- A folder doesn't pass over another action's outputs, or an output that's declared by its absolute path. Build into a folder that no action declares, and spell an output as the folder's own path would lead to it, as in `m.o` for `.`.
- There's no key for a search folder that doesn't exist yet, so make it first. Nor is there one for a folder that holds an editor's broken link, until you save or remove that, or a link to an output that isn't built yet, unless you declare the link as an output too.
- Trying to read a pipe that isn't passed over can disturb its writer. That includes an output that's reached by a link which isn't one. Keep pipes out of your inputs and folders, or declare them and their links as outputs.
- The key doesn't cover where the workspace is, which a debug build writes into its output. Have the compiler leave that out, or put it in a declared variable.
- Nor does it cover a file's time, or whether it's a link or a copy. A tool that needs those can work them into the digests of its own `Files` provider.
- A file's executable bit isn't in the key. A tool that needs it can work it into the digests of its own `Files` provider.
- An escaped variable's value isn't in the key, so even a local cache can give a stale output after that value changes. To prevent that, declare the variable.
- An input that changes during a build isn't noticed. Derive the key again after the run, and store the output only if it's the same.
- A variable's value may hold a NUL. A tool that packs the `name=value` entries into one block, with a NUL after each, has to refuse such a value itself, or the rest of it would be read as another variable.
- A fake path can be both a file and a folder. Remove the one before you make the other.

## What's proved

Declaring an action:
- The order of the inputs, folders, variables and outputs makes no difference to an action, or to the error from `Action.new`. Nor does it change the key, if the same files are found with the same digests.
- Two actions are equal exactly when they declare the same things, and escape the same names with the same values.
- `Action.new` fails exactly when there's a bad name, a variable with two values, an output that doesn't end in a name, or an input that ends in `/` or `/.` and doesn't clean to `.` or `/`. It checks in that order, and gives the first culprit in byte order, as you wrote it.
- `allow_undeclared` fails exactly when the name is bad or already declared, and then changes nothing.
- Cleaning a path drops only its empty and `.` parts. Each `..` stays, and an absolute path stays absolute. Two paths clean to the same text exactly when they differ only in what's dropped.

Deriving a key. These rules are about what `derive` asks `Files`, and what it does with the answers. They go by how a cleaned path is spelled, and not by which file it leads to. They don't say that the answers are true, or what a provider touches to get them.
- A description has everything that you declared, with the digests that `Files` gave.
- Its inputs are exactly the files that you declared and those that `Files` listed below your folders, at any depth, apart from what's passed over. They're in byte order, with no repeats.
- A folder passes over an entry exactly when its path is one of the outputs. `Files` isn't asked about that path or anything inside it, unless you declared it as an input or a folder, or it's below a declared folder that is the output or lies inside it.
- `Files` is asked about nothing but the inputs, your folders and their subfolders. No folder is listed twice, and none at all if the action has none.
- There's a key exactly when every answer is a digest or a listing of valid names. Then each input was asked for once, in order. Otherwise the asking stops at the path that the error names.

Keys, plans and stored descriptions:
- Any change to a description changes its encoding, and a key's digest is the SHA-256 of that encoding.
- A key is shareable exactly when no variable was escaped. Its text has the whole digest, and begins with `unsound-` exactly when it isn't shareable.
- A plan's environment has the declared variables, and then the escaped ones that are set, each group in order of name. It has nothing else. An escaped variable has the value that it was last given, even an empty one.
- If you pass each variable as its own `name=value` entry, none is set twice.
- Decoding an encoding gives back the same description. The decoder accepts only bytes that some action could give, always ends and never panics.
- The change that `first_change_since` names really happened, and no earlier field changed. It names none only if the descriptions are the same.

`Workspace`:
- To get a digest, it reads one file, unless it refuses the path. It gives a digest exactly when that read succeeds.
- A path with no `..` is read as it is. One with a `..` is read exactly when it's clean and relative, never climbs above the workspace, and the steps that `Workspace` checks are real folders. The file that's read is then the one that the path leads to, whatever links are on the way.
- To list a folder, it follows the path by the same rules, and lists no other folder. If it gives a listing, that has every name that its `grants` handle gave.
- A listing reads no byte of any file. It only opens an entry after asking the system for a name below it, and being answered or denied. That a pipe never passes that check is only tested.

## Where the proofs stop

These are only tested:
- That `allow_undeclared` is a marked call which a program can ban, and that a program can't change the fields of an action, a description, a key or a plan. The compiler enforces both, and [test/importers.sh](test/importers.sh) checks that it still does. It also fails if another public function handles an action or a plan, since that could be a second way to escape.
- That a cleaned path names the same file on a real system, and that `Workspace` stays in its folder. [test/real_paths.stet](test/real_paths.stet) tries some 37,000 short paths on a folder with links, and checks each digest or reason against what the system does. None that the system can't open gets a key.
- That the order of a folder's entries doesn't change which error you get. [tests/folder_model.tests](tests/folder_model.tests) shuffles them.
- Which entries `Workspace` calls folders, and that it follows links, refuses a loop promptly, refuses a handle from `grants.readable_files`, and lists any other folder. [test/real_tree.stet](test/real_tree.stet) tries links, loops, long paths and 50,000 files on a real disk, and [tests/granted_files.tests](tests/granted_files.tests) draws lists of granted names.
- How much work the walk takes, and that it ends. [tests/linked_packages.tests](tests/linked_packages.tests) counts its calls to the disk.
- That an action with no folders has the key that it had before there were any, and that one with no output in its folders has the key that it had before outputs were passed over.
- That what's at an output's path can't spoil `Workspace`'s listing of the folder that holds it. [tests/outputs.tests](tests/outputs.tests) tries pipes and links there, and [test/real_pipes.stet](test/real_pipes.stet) checks that a program that's waiting to write to one is left waiting.
- That `Workspace` hashes a file's whole contents, unaltered.
- Which variable an `AlreadyDeclared` names, the reason in an `UnreadableInput`, which `DecodeError` is given, the text of explanations and errors, and the fake files, which [tests/fakes_and_disk.tests](tests/fakes_and_disk.tests) compares with `Workspace`.

These are assumed:
- Different encodings have different keys. That rests on SHA-256, from Stet's standard library, which marks it as experimental.
- From a real folder, `..` leads back to the folder that holds it, and nothing is moved while `Workspace` follows a path. Nor does a link come to lead to a pipe between the check and the opening that follows it.
- A `Files` provider of your own gives true digests and whole listings.
- Stored bytes are the ones that you stored. `decode` checks their form, and can't tell if someone has replaced them with another description, such as one without its escapes. That one has a different digest.
