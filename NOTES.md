# Notes

## Open questions
- Should a pipe that's passed over be left alone even when a link that isn't an output leads to it? Today that link is an input under its own name, so there's no key, and trying to read it can disturb the writer. I took that to be the limit on pipes that aren't passed over.

## Rules that must always hold
1. I'm never handed a stale output because something that I declared was left out of the key: changing a file's digest, a declared folder, an argument, a variable, the toolchain or an output path changes the canonical encoding.
2. Listing my inputs, folders or variables in another order never changes the key or the error, and nor does the order in which a folder's entries arrive.
3. A description that I stored decodes to the very same description, and each description has just one encoding.
4. A key that was derived with an escaped variable is never marked as shareable.
5. An action is given no variable that I didn't declare, unless it's on the visible escape list, and only the marked call puts one there.
6. Nothing is listed or read but the files and folders that I declared, and what's below those folders that they don't pass over. No other file affects the key. If any of them can't be listed or read, I get no key.
7. When two keys differ, I'm told the first field that changed, and never one that didn't.
8. However the names and values in a plan's environment are joined with `=`, no variable is set twice.
9. `decode` accepts just the descriptions that some action could give.
10. The digest that `Workspace` gives is that of the file that the system would open at the declared path, and never of one outside its folder.
11. A declared folder passes over each of the action's outputs that lies below it, and all that's in that output. What it passes over isn't listed or read for it, and doesn't affect the key by being there, by being missing or by what it holds.
12. Adding, removing, renaming or editing any other file below a declared folder changes the canonical encoding, or leaves me with no key, however I granted access.
13. Deriving a key never disturbs what a folder passes over.

## Other rules that a user would notice
- Paths and names are compared byte by byte, so case and Unicode form matter. Only `/` separates the parts of a path.
- `..` stays in a cleaned path, since it may follow a link. An empty input path cleans to `.`. A `/` or `/.` at the end of a folder or an output is dropped.
- `Workspace` follows a path from the left, and the first fault gives the reason. So `nope/../../a.c` is `missing`, and `../nope/../a.c` is `invalid`.
- `Workspace` only looks at what kind of thing a `..` steps back out of, so it needs no permission to search that folder. With `grants.readable_files`, the folder has to be listed, or the reason is `denied`.
- If `Workspace` is asked directly, and not through `derive`, it refuses a path that isn't clean as `invalid`.
- An input is one file, and a folder that's declared as one fails with `is_folder`. An empty folder path cleans to `.`, the whole workspace.
- A fake folder that was made unreadable gives that reason as an input too, and not `is_folder`, as on a disk. An unreadable fake file is still `not_folder` as a folder. A path that was made unreadable while nothing was there gives its reason either way.
- A file that's reached under two names, through a link or a `..`, is two inputs.
- An output that's declared as an input too is still an input. A declared folder that is an output, or lies inside one, still gives its files, even if another declared folder passes over them.
- A folder on the way to an output isn't passed over. With the output `out/m.o`, there's no key if `out` can't be listed.
- When `Workspace` lists a folder, it looks at what kind of thing each entry is, even an output, and follows a link to see. It opens no file or pipe to do so, and what it sees of an output makes no difference.
- A link whose path is within two bytes of the longest that the system takes counts as a file, since no name fits below it. If it leads to a folder, even an empty one, it fails as `is_folder`.
- `derive` lists every folder before it reads any file, so a folder that can't be listed is reported first. It takes the declared folders in byte order, and finishes each, with its subfolders in byte order, before the next. It lists each once.
- With `grants.readable_files`, an action with a folder gets no key, whatever is on the list, since a listing would leave out the files that aren't granted. The reason is `denied`.
- `Workspace` can't read the hidden file that an unfinished `io.save` leaves, so a folder that holds one fails as `invalid`, with that file's path.
- Below a folder, a link that leads out of the workspace is `denied`, even if it then leads back in, and a loop is `invalid`.
- An output is judged by its spelling alone. One that names a folder is accepted, even `../project` from inside `project`.
- Of several bad outputs or inputs, the error gives the first in byte order as they were declared, and not as they're cleaned.
- A variable that's empty differs from one that isn't declared.
- A declared variable can't be escaped, and trying fails with `AlreadyDeclared`.
- A variable that isn't set still counts as escaped. One that's empty is set. Escaping one again replaces its value.
- `decode` doesn't repair what it's given. A path that isn't clean fails with `unclean_path`, a name that's both declared and escaped with `declared_escape`, and a name or an output that `Action.new` would refuse with `invalid_name` or `invalid_output`.
- `derive` asks for each input once, in order of path, and stops at the first that can't be read. It remembers nothing between calls.
- In an explanation, arguments are numbered from 0, and of several paths or names that changed, the first in byte order is named.
- The text of an explanation or an error quotes an unusual path or name, and cuts it at 1,000 bytes. The value itself has all of it.
