// Asks `Files` one question, and fails unless the answer is one that a key can be built on.

part of actionkeys

// An input has no digest, or a folder has no listing, so there's no key. The path may be one that
// was found below a declared folder.
pub data UnreadableInput { path: Text, reason: system.FsError }

pub UnreadableInput is Shown {
  fn text(self) -> LogLine { "can't read the declared input {@path}: {@reason}" }
}

fn read_digest(path: Str) -> Digest {
  match Files.digest(path) {
    :found(digest) => digest
    :failed(reason) => fail UnreadableInput { path, reason }
    // std's own file calls report these three in the same way.
    :canceled => fail UnreadableInput { path, reason: :canceled }
    :timed_out => fail UnreadableInput { path, reason: :busy }
    :malformed => fail UnreadableInput { path, reason: :other }
  }
}

fn read_entries(path: Str) -> List<Entry> {
  entries = match Files.list(path) {
    :found(found) => found
    :failed(reason) => fail UnreadableInput { path, reason }
    :canceled => fail UnreadableInput { path, reason: :canceled }
    :timed_out => fail UnreadableInput { path, reason: :busy }
    :malformed => fail UnreadableInput { path, reason: :other }
  }

  // A provider that passed on a ".." would have us read what isn't below the folder.
  if not entries.all(entry => is_valid_entry(entry.name)) {
    fail UnreadableInput { path, reason: :invalid }
  }

  entries
}
