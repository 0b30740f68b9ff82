// Finds the files below an action's folders.

part of actionkeys

// Returns the path of every file below these folders, and stops at the first folder that can't be
// listed. It goes depth first and in byte order, so it gets to the bottom of a loop without trying
// every way round it, and the order of a folder's entries can't change which failure it meets.
//
// It passes over each entry that's one of the outputs, and so never comes to what's inside one. A
// declared folder isn't an entry, so it's listed even if it is an output or lies inside one.
fn files_below(folders: [Text], outputs: [Text]) -> List<Text> {
  proved require folders.all(path => is_clean(path)) and outputs.all(path => path != "")

  claim before Files.list(path) { folders.has(path) or was_found(path, true, outputs) }
  claim before Files.list(path) { not was_listed(path) and listings_are_good() }
  claim before Files.list(path) { keeps_out_of(outputs, path, folders) }
  claim if succeeds { result.all(path => keeps_out_of(outputs, path, folders)) }
  claim succeeds == listings_are_good()
  claim if fails UnreadableInput(e) {
    last Files.list(path) returned answer and path == e.path and not is_listing(answer)
  }

  claim if folders.size == 0 { Files.list never called }
  claim if succeeds {
    listed_all_below(folders, outputs) and result.all(path => is_clean(path))
  }

  claim if succeeds {
    every path: Text { result.has(path) == was_found(path, false, outputs) }
  }

  passed_over = Set.of(outputs)
  var files = List<Text>(), listed = Set<Text>(), waiting = folders.reversed()
  while waiting.pop() is some(folder) {
    invariant listings_are_good()
    invariant if folders.size == 0 { waiting.size == 0 and Files.list never called }
    invariant files.all(path => is_clean(path)) and waiting.all(path => is_clean(path))
    invariant files.all(path => keeps_out_of(outputs, path, folders))
    invariant waiting.all(path => keeps_out_of(outputs, path, folders))
    invariant every path: Text { listed.has(path) == was_listed(path) }
    invariant every path: Text { files.has(path) == was_found(path, false, outputs) }
    invariant every path: Text {
      (listed.has(path) or waiting.has(path))
        == (folders.has(path) or was_found(path, true, outputs))
    }

    if listed.has(folder) { continue }
    listed.add(folder)
    entries = ask_for_entries(folder)
    proof entries_keep_out(outputs, folder, entries, folders)
    files.append(paths_of(folder, entries, passed_over, are_folders: false))
    waiting.append(paths_of(folder, entries, passed_over, are_folders: true).sorted().reversed())
  }

  files
}

fn paths_of(folder: Str, entries: [Entry], outputs: Set<Text>, are_folders: Bool) -> List<Text> {
  proved require is_clean(folder) and entries.all(entry => is_step_down(entry.name))

  claim result.all(path => is_clean(path))
  claim every path: Text {
    result.has(path) == (shows(folder, entries, path, are_folders) and not outputs.has(path))
  }

  wanted = entries.filter(entry => entry.is_folder == are_folders)
  var paths = wanted.map(entry => path_in(folder, entry.name))
  paths.retain(path => not outputs.has(path))
  paths
}
