# Reviews

## 2027-01-07, at 2e68b9e

Three bugs. None of them gives a wrong key.

### Bugs

**1. A folder of linked packages takes minutes, and so does refusing a loop in it.**
- *Input:* a workspace in which each package links to the ones that it depends on. For each N from 01 to 16, there's a small file `packages/pN/index.js`, and for each M below N, a link `packages/pN/node_modules/pM` to `../../pM`. That's 16 files and 120 links, with no loop, which give 65,535 inputs. Derive through `Workspace`, with the folder `packages`.
- *Right answer:* a key in a few seconds. The ticket for folders (95eb73d) says that a folder of 50,000 files should take about as long as declaring them one by one. Declaring these same paths, in actions of about 1,000 each, takes 3.5 s in all, and `find -L` lists them in 1.1 s.
- *What it did:* gave the key after 51 s.
- *With a loop:* make 18 packages, and add a link `packages/p18/self` to `.`. That ticket says that a loop's error must come promptly, and README.md says that it does. The error, for `packages/p18/self/self`, came after 303 s. `find -L` walks those 18 packages in 4.6 s.

**2. Deriving a key opens a pipe that the folder passes over, and what's being written to it is lost.**
- *Input:* run `mkdir out; mkfifo out/p; ln -s out/p m.o`, and start `echo hi > out/p &`, which waits for a reader. Derive through `Workspace`, with the folder `.` and the outputs `out` and `m.o`. Then run `cat out/p`.
- *Right answer:* `cat` prints `hi`, as it does if no key is derived. The link and the pipe are both passed over, and README.md says that none of that is listed or read, "so a pipe or a broken link there does no harm". NOTES.md lets `Workspace` look at what kind of thing an output is, but looking shouldn't disturb it.
- *What it did:* gave a key, but the writer was killed by SIGPIPE (status 141), and `cat` got nothing and went on waiting. That happened six times in six. A pipe that's an output with no link to it is left alone.

**3. The fake files say that a folder is missing when it's declared as an input.** This one is minor.
- *Input:* in a test `with actionkeys`, call `Files.write("inc/a.h", "a")`, and derive an action with the input `inc`. It's the same for a folder from `make_folder`.
- *Right answer:* the reason `is_folder`, which `Workspace` gives. NOTES.md says that a folder that's declared as an input fails with it, and README.md doesn't have this among the ways in which the fakes differ. A tool that tests how it handles that mistake gets an answer that it won't get from a disk.
- *What it did:* failed with `missing`, though `Files.list("inc")` lists the folder.

### For the owner to decide

These look deliberate, but each could hurt a user. I saw each of them happen.

The same key for a different result:
- **An action that updates its output.** With the folder `.` and the output `l.a`, the key is the same whether or not an earlier `l.a` is there. `ar rc l.a x.o` then gives an archive with the old members, or one without them, and the key is shareable. README.md warns of it, but nothing notices.
- **A link and a copy have one key.** Replacing a file by a link to an equal file keeps the key, though `tar` or `cp -a` would give another result. README.md says that a link counts as what it leads to, but doesn't give this as a limit.
- **Limits that tickets have settled.** The key stays the same after `chmod +x`, after an empty subfolder is added, and after an escaped variable is unset.

A clean build that never gets into the cache:
- **An output that's spelled as an absolute path** isn't passed over by the folder `.`, so the key changes after the first run. The limit in README.md mentions only links and `..`.
- **An output folder that's declared as a folder too,** as with `-Iout`, changes the key in the same way.
- **A link to an output that isn't built yet,** such as `libm.so` to `libm.so.1`, gives no key. Declaring the link as an output too cures it, which README.md doesn't say.

No key for an ordinary workspace:
- **An editor's lock.** Emacs keeps a broken link such as `include/.#a.h` while a file has unsaved changes. There's no way to leave it out, short of calling it an output.
- **A build folder on another disk.** If `out` is a link out of the workspace, the output `out/m.o` gives `denied` for the folder `.`. The output `out` gives a key, but the runtime still logs that a link was denied.
- **A link that goes out and comes back,** such as `t` to `../project/inc`, is `denied`, though an absolute link to the same folder works.

In the fake files:
- **A declared folder that holds only outputs** is `missing` until an output is written, unless the test calls `make_folder`. So there, what's passed over decides whether there's a key.
- **A path can be both a file and a folder.** After writing `inc/a.h` and then `inc`, the folder `.` gives both as inputs, and removing `inc` leaves `inc/a.h`.

### What I tried that was right

- 16,000 random actions on 4,000 small trees on a real disk, against a separate model in Python that works out the whole key. The trees had relative, absolute, broken, looping and hard-linked links, and pipes. The actions had nested folders, `..` and outputs. Both gave the same 5,107 keys, and no key for the rest. Each description decoded to the same key.
- Names with a newline, a backslash, 255 bytes or bytes that aren't UTF-8. A socket, a workspace that's reached through a link, 1,500 nested folders and a file of 5 GB.
- 50,000 plain files take 0.5 s, as a folder or one by one. A folder of 50,000 links to files takes 2 s.
- 100 tasks that derive at once on a real disk, an encoding that's cut short, a million arguments and variables (0.4 s), and 5,000 escapes (0.3 s).

I ran as root, so I didn't try files that the system's permissions deny.

## 2027-01-07, again, at c929d32

One new bug, which gives a wrong key. The code hasn't changed since the review above, so its three bugs are still open.

### Bugs

**4. An empty name in the list for `grants.readable_files` gives a shareable key that misses files in a declared folder.**
- *Input:* the workspace has `m.c`, which includes `<config.h>`, the file `third/config.h` and the empty folder `include`. The action has the input `m.c`, and the folders `include` and `third`. Derive through `Workspace.new(grants.readable_files(root, names, 1000))`, where `names` is `m.c`, `include`, `third`, `third/config.h` and `""`. That's what `split('\n')` gives for a list of files that ends in a newline. Then add an `include/config.h` with other contents, and derive again.
- *Right answer:* no key, with the reason `denied`, as there is without the `""`. NOTES.md says that with `grants.readable_files`, an action with a folder gets no key. Its rule 12 says that adding a file below a declared folder changes the encoding, or leaves no key.
- *What it did:* gave the same shareable key both times, with no warning, though `gcc -Iinclude -Ithird -c m.c` gave two different object files. It's also the key that `grants.readable` gave before the header was added, so a shared cache could hand the wrong object to a tool whose own handle is sound.
- *A shorter input:* with the names `m.c` and `""`, the folder `.` gives a key whose only input is `m.c`, whatever else is there.

### For the owner to decide

I saw each of these happen, and the review above doesn't list them.

The same shareable key for a different result. README.md's limits give neither:
- **Where the workspace is.** Two copies of a workspace have one key, but `gcc -g -c m.c` writes the folder's path into `m.o`. So a shared cache gives a debug build that points to someone else's sources.
- **A file's time.** After `touch`, the key is the same, though a source that uses `__TIMESTAMP__` gives another object file.

A clean build that doesn't get into the cache:
- **Two actions that compile in place.** A folder passes over only its own action's outputs. With the folder `.`, writing `b.o` changes the key of the action whose output is `a.o`. So if both run at once, the check after the run that README.md advises can throw a good `a.o` away.

No key for an ordinary setup:
- **A search folder that doesn't exist yet.** `gcc -Igen` accepts a missing `gen`, but the folder `gen` gives `missing`, as its ticket asks. Leaving it undeclared would miss a header that appears there later, so a tool has to make the folder first. README.md doesn't say so.
- **A tool that has only a `grants.Writable`** can't use `Workspace`, since `Workspace.new(handle.readable)` doesn't compile. A package can't make a second handle for itself, so its caller has to pass two.

### What I tried that was right

- Real permissions, in a process that couldn't override them: folders with the modes 000, 100 and 400, an unreadable file, and an unreadable output. Nothing was left out of a key, and each reason was as NOTES.md says.
- 1,000 keys while an output kept turning into a file, a folder, a looping link and a pipe, which were all the same. 40,000 reads while a folder kept being swapped for a link out of the workspace, none of which gave the outside file's digest.
- Links that lead out by way of a sibling with a longer name, another link, /proc or a device. Names that look like temporary files, and paths with a NUL or with the characters that stand for bytes that aren't UTF-8.
- A deadline of 100 ms, which stopped an 8 GB read on time, and a listing of 50,000 links after 1.1 s. 2,000 tasks with 256 open files allowed, where each got the same key or `too_many`.
- 50,000 files in as many subfolders take 1 s, or 4 s if each subfolder is a link. That's about four times as long as declaring them one by one. 50,000 declared folders take 1 s, and the fake files serve 50,000 files.
- From a program that imports the package, eleven ways to forge or change an action, a description, a key or a plan, none of which compiles. README.md's first program passes `stet release`, and runs.
- Explanations of paths with spaces, quotes, control characters and over 1,000 bytes.
