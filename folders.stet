// Finds the files below an action's folders.

part of actionkeys

// Returns the path of every file below these folders, and stops at the first folder that can't be
// listed. It goes depth first and in byte order, so it gets to the bottom of a loop without trying
// every way round it, and the order of a folder's entries can't change which failure it meets.
fn files_below(folders: [Text]) -> List<Text> {
  var files = List<Text>(), listed = Set<Text>(), waiting = folders.reversed()
  while waiting.pop() is some(folder) {
    if listed.has(folder) { continue }
    listed.add(folder)
    entries = read_entries(folder)
    files.append(paths_of(folder, entries, are_folders: false))
    waiting.append(paths_of(folder, entries, are_folders: true).sorted().reversed())
  }

  files
}

fn paths_of(folder: Str, entries: [Entry], are_folders: Bool) -> List<Text> {
  entries.filter(entry => entry.is_folder == are_folders).map(entry => path_in(folder, entry.name))
}

fn read_entries(path: Str) -> List<Entry> {
  entries = match Files.list(path) {
    :found(found) => found
    :failed(reason) => fail UnreadableInput { path, reason }
    :canceled => fail UnreadableInput { path, reason: :canceled }
    :timed_out => fail UnreadableInput { path, reason: :busy }
    :malformed => fail UnreadableInput { path, reason: :other }
  }

  // A provider that passed on a ".." would have us read what isn't below the folder.
  if not entries.all(entry => is_valid_entry(entry.name)) {
    fail UnreadableInput { path, reason: :invalid }
  }

  entries
}

fn is_valid_entry(name: Str) -> Bool { name is not ("" | "." | "..") and not name.has('/') }

fn path_in(folder: Str, name: Str) -> Text { clean_path("{folder}/{name}") }
