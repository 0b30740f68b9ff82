// What the answers that `Files` has given so far say about the folders, for claims about the walk.

part of actionkeys

spec fn is_listing(answer: Files.list) -> Bool {
  answer is :found(entries) and every entry in entries { is_step_down(entry.name) }
}

spec fn listings_are_good() -> Bool {
  every Files.list(_) returned answer { is_listing(answer) }
}

spec fn digests_are_good() -> Bool {
  every Files.digest(_) returned answer { answer is :found(_) }
}

spec fn was_listed(path: Str) -> Bool {
  any Files.list(folder) returned _ { folder == path }
}

// Whether a listing has shown a folder, or else a file, at this path.
spec fn was_shown(path: [u8], is_folder: Bool) -> Bool {
  any Files.list(folder) returned answer {
    answer is :found(entries) and shows(folder, entries, path, is_folder)
  }
}

// Whether a listing has shown it, and it isn't one of the outputs.
spec fn was_found(path: Text, is_folder: Bool, outputs: [Text]) -> Bool {
  was_shown(path, is_folder) and not outputs.has(path)
}

spec fn shows(folder: [u8], entries: [Entry], path: [u8], is_folder: Bool) -> Bool {
  any entry in entries {
    entry.is_folder == is_folder and path == child_of(folder, entry.name)
  }
}

// Whether the folders that were listed are just the declared ones and all that were found below.
spec fn listed_all_below(folders: [Text], outputs: [Text]) -> Bool {
  every path: Text {
    was_listed(path) == (folders.has(path) or was_found(path, true, outputs))
  }
}

// Whether a path is outside every output, or else in a declared folder that's inside that output
// too, and so doesn't have it below.
spec fn keeps_out_of(outputs: [Text], path: [u8], folders: [Text]) -> Bool {
  every output in outputs {
    if is_at_or_below(path, output) {
      any folder in folders {
        is_at_or_below(folder, output) and is_at_or_below(path, folder)
      }
    }
  }
}

// A step down can't get inside an output without coming to the output itself.
proof fn entries_keep_out(outputs: [Text], folder: [u8], entries: [Entry], folders: [Text]) {
  require keeps_out_of(outputs, folder, folders), outputs.all(output => output != "")
  require every entry in entries { is_step_down(entry.name) }

  claim every path: Text {
    if (shows(folder, entries, path, false) or shows(folder, entries, path, true))
        and not outputs.has(path) {
      keeps_out_of(outputs, path, folders)
    }
  }
}
