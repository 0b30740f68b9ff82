# Notes

## Rules that must always hold
1. I'm never handed a stale output because something that I declared was left out of the key. Changing a file's digest, a declared folder, an argument, a variable, the toolchain or an output path changes the canonical encoding. So does adding, removing, renaming or editing a file that counts below a declared folder, unless it leaves me with no key, however I granted access.
2. Only my declared files and folders, and what counts below those folders, are listed or read, and no other file affects the key. If any of them can't be listed or read, I get no key.
3. All that's below a declared folder counts, except the action's outputs below it and what's in them, which it passes over. Those aren't listed, read or disturbed for that folder, and don't affect the key by being there, by being missing or by what they hold. This goes by the path, so a link that isn't passed over counts under its own name, wherever it leads. If that's to a pipe that is passed over, trying to read the link may disturb the writer.
4. The digest that `Workspace` gives is that of the file that the system would open at the declared path, and never of one outside its folder.
5. Listing my inputs, folders or variables in another order never changes the key or the error, and nor does the order in which a folder's entries arrive.
6. Each description has just one encoding, which decodes to the very same description. `decode` accepts just the descriptions that some action could give.
7. When two keys differ, I'm told the first field that changed, and never one that didn't.
8. An action is given no variable that I didn't declare, unless it's on the visible escape list, and only the marked call puts one there. A key that was derived with such a variable is never marked as shareable.
9. However the names and values in a plan's environment are joined with `=`, no variable is set twice.

## Other rules that a user would notice

### Declaring an action
- `Action.new` sorts the inputs, folders, variables and outputs, and drops repeats. Two actions are equal exactly when they declare the same things, and escape the same names with the same values.
- It refuses these, in this order: a variable's name that's empty or holds `=` or a NUL, a variable with two values, an output that doesn't end in a name (such as `""`, `/` or `out/..`), and an input that ends in `/` or `/.` and doesn't clean to `.` or `/`. Of several culprits, the error gives the first in byte order as they were declared, and not as they're cleaned.
- An output is judged by its spelling alone. One that names a folder is accepted, even `../project` from inside `project`.
- Paths and names are compared byte by byte, so case and Unicode form matter. Only `/` separates the parts of a path.
- `..` stays in a cleaned path, since it may follow a link, and an absolute path stays absolute. An empty input or folder cleans to `.`, the whole workspace. A `/` or `/.` at the end of a folder or an output is dropped.

### Variables
- A variable that's empty differs from one that isn't declared.
- `allow_undeclared` refuses a name that `Action.new` would, even if it isn't set, and a declared one with `AlreadyDeclared`. A call that fails changes nothing.
- A variable that isn't set still counts as escaped. One that's empty is set. Escaping one again replaces its value.
- A plan's environment has the declared variables and then the escaped ones, each group in order of name.

### Inputs, folders and outputs
- An input is one file, and a folder that's declared as one fails with `is_folder`. A file that's reached under two names, through a link or a `..`, is two inputs.
- A declared folder is in the key even if it's empty.
- An output is passed over by whole parts of its cleaned path. So `out` doesn't cover `out2`, and `m.o` doesn't cover `src/m.o`.
- What you declare yourself still counts: an input that's also an output, and a folder that is an output or lies inside one, even if another declared folder passes over them.
- A folder on the way to an output isn't passed over. With the output `out/m.o`, there's no key if `out` can't be listed.
- `derive` lists every folder before it reads any file, so a folder that can't be listed is reported first. It takes the declared folders in byte order, and finishes each, with its subfolders in byte order, before the next. Then it reads the inputs in byte order, which is their order in the description.
- If a listing has a name that's empty, `.` or `..`, or holds a `/`, the folder fails as `invalid`.

### Workspace
- It follows a file's or a folder's path from the left, and the first fault gives the reason. So `nope/../../a.c` is `missing`, and `../nope/../a.c` is `invalid`.
- It only looks at what kind of thing a `..` steps back out of, so it needs no permission to search that folder.
- With `grants.readable_files`, a `..` is `denied` unless the folder that it leaves is on the list. A declared folder is `denied` whatever is on the list, since a listing would leave out the files that aren't granted.
- If it's asked directly, and not through `derive`, it refuses a path that isn't clean as `invalid`.
- When it lists a folder, it looks at what kind of thing each entry is, even an output, and follows a link to see. It opens no file or pipe to do so, and what it sees of an output makes no difference.
- Below a folder, a link that leads out of the workspace is `denied`, even if it then leads back in, and a loop is `invalid`. A link that gives the real absolute path of something in the workspace is followed.
- A link counts as a file if its path is the longest that the system takes, or one byte shorter, since no name fits below it. If it leads to a folder, even an empty one, it fails as `is_folder`. That also happens up to 256 bytes short of the longest, if the path's first name has 254 bytes or more.
- It can't read the hidden file that an unfinished `io.save` leaves, so a folder that holds one fails as `invalid`, with that file's path.

### Decoding and explaining
- `decode` doesn't repair what it's given. Once it has read every field, it gives the first of these that applies: `trailing_bytes`, `out_of_order`, `unclean_path`, `declared_escape` for a name that's both declared and escaped, and `invalid_name` or `invalid_output` for what `Action.new` would refuse.
- An explanation looks at the command, folders, inputs, variables, toolchain, outputs and escapes, in that order. Arguments are numbered from 0, and of several paths or names that changed, the first in byte order is named.
- The text of an explanation or an error quotes an unusual path or name, and cuts it at 1,000 bytes. The value itself has all of it.

### The fake files
- A fake folder exists if a file is below it, or after `make_folder`, and `.` always does. `paths_listed` has the folders that were listed.
- `make_unreadable` holds until a file is written or a folder is made again. With `:missing`, it removes a file, or a folder and all that's below it.
- As on a disk, a path through a file is `not_folder`, and so is an unreadable file as a folder. An unreadable folder gives its reason as an input too, and not `is_folder`. A path that was made unreadable while nothing was there gives its reason either way.
