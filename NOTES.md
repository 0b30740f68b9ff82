# Notes

## Rules that must always hold
1. I'm never handed a stale output because something that I declared was left out of the key. Changing a file's digest, a declared folder, an argument, a variable, the toolchain or an output path changes the canonical encoding. So does adding, removing, renaming or editing a file that counts below a declared folder, unless it leaves me with no key, however I granted access.
2. Only my declared files and folders, and what counts below those folders, are listed or read, and no other file affects the key. If any of them can't be listed or read, I get no key.
3. All that's below a declared folder counts, except the action's outputs below it and what's in them, which it passes over. Those aren't listed, read or disturbed for that folder, and don't affect the key by being there, by being missing or by what they hold. This goes by the path, so a link that isn't passed over counts under its own name, wherever it leads. If that's to a pipe that is passed over, trying to read the link may disturb the writer.
4. The digest that `Workspace` gives is that of the file that the system would open at the declared path, and never of one outside its folder.
5. Listing my inputs, folders or variables in another order never changes the key or the error, and nor does the order in which a folder's entries arrive.
6. Each description has just one encoding, which decodes to the very same description. `decode` accepts just the descriptions that some action could give.
7. When two keys differ, I'm told the first field that changed, and never one that didn't.
8. An action is given no variable that I didn't declare, unless it's on the visible escape list, and only the marked call puts one there. A key that was derived with such a variable is never marked as shareable.
9. However the names and values in a plan's environment are joined with `=`, no variable is set twice.

## Other rules that a user would notice
- Paths and names are compared byte by byte, so case and Unicode form matter. Only `/` separates the parts of a path.
- `..` stays in a cleaned path, since it may follow a link. An empty input path cleans to `.`. A `/` or `/.` at the end of a folder or an output is dropped.
- `Workspace` follows a path from the left, and the first fault gives the reason. So `nope/../../a.c` is `missing`, and `../nope/../a.c` is `invalid`.
- `Workspace` only looks at what kind of thing a `..` steps back out of, so it needs no permission to search that folder. With `grants.readable_files`, the folder has to be listed, or the reason is `denied`.
- If `Workspace` is asked directly, and not through `derive`, it refuses a path that isn't clean as `invalid`.
- An input is one file, and a folder that's declared as one fails with `is_folder`. An empty folder path cleans to `.`, the whole workspace.
- A fake folder that was made unreadable gives that reason as an input too, and not `is_folder`, as on a disk. An unreadable fake file is still `not_folder` as a folder. A path that was made unreadable while nothing was there gives its reason either way.
- A file that's reached under two names, through a link or a `..`, is two inputs.
- A folder on the way to an output isn't passed over. With the output `out/m.o`, there's no key if `out` can't be listed.
- When `Workspace` lists a folder, it looks at what kind of thing each entry is, even an output, and follows a link to see. It opens no file or pipe to do so, and what it sees of an output makes no difference.
- A link whose path is within two bytes of the longest that the system takes counts as a file, since no name fits below it. If it leads to a folder, even an empty one, it fails as `is_folder`.
- `derive` lists every folder before it reads any file, so a folder that can't be listed is reported first. It takes the declared folders in byte order, and finishes each, with its subfolders in byte order, before the next. It lists each once.
- With `grants.readable_files`, an action with a folder gets no key, whatever is on the list, since a listing would leave out the files that aren't granted. The reason is `denied`.
- `Workspace` can't read the hidden file that an unfinished `io.save` leaves, so a folder that holds one fails as `invalid`, with that file's path.
- Below a folder, a link that leads out of the workspace is `denied`, even if it then leads back in, and a loop is `invalid`.
- An output is judged by its spelling alone. One that names a folder is accepted, even `../project` from inside `project`.
- Of several bad outputs or inputs, the error gives the first in byte order as they were declared, and not as they're cleaned.
- A variable that's empty differs from one that isn't declared.
- A declared variable can't be escaped, and trying fails with `AlreadyDeclared`.
- A variable that isn't set still counts as escaped. One that's empty is set. Escaping one again replaces its value.
- `decode` doesn't repair what it's given. A path that isn't clean fails with `unclean_path`, a name that's both declared and escaped with `declared_escape`, and a name or an output that `Action.new` would refuse with `invalid_name` or `invalid_output`.
- In an explanation, arguments are numbered from 0, and of several paths or names that changed, the first in byte order is named.
- The text of an explanation or an error quotes an unusual path or name, and cuts it at 1,000 bytes. The value itself has all of it.
