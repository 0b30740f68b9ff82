// Asks `Files` one question, and fails unless the answer is one that a key can be built on.

part of actionkeys

// An input has no digest, or a folder has no listing, so there's no key. The path may be one that
// was found below a declared folder.
pub data UnreadableInput { path: Text, reason: system.FsError }

pub UnreadableInput is Shown {
  fn text(self) -> LogLine { "can't read the declared input {@path}: {@reason}" }
}

fn ask_for_digest(path: Str) -> Digest {
  match Files.digest(path) {
    :found(digest) => digest
    :failed(reason) => fail UnreadableInput { path, reason }
    other => fail no_answer(path, canceled: other is :canceled, timed_out: other is :timed_out)
  }
}

fn ask_for_entries(path: Str) -> List<Entry> {
  entries = match Files.list(path) {
    :found(found) => found
    :failed(reason) => fail UnreadableInput { path, reason }
    other => fail no_answer(path, canceled: other is :canceled, timed_out: other is :timed_out)
  }

  // A provider that passed on a ".." would have us read what isn't below the folder.
  if not entries.all(entry => is_valid_entry(entry.name)) {
    fail UnreadableInput { path, reason: :invalid }
  }

  entries
}

// The error for a call that was canceled, timed out or broke. The reasons are those that std's own
// file calls give. Each operation's answer has its own type, so this can't take the answer itself.
fn no_answer(path: Str, canceled: Bool, timed_out: Bool) -> UnreadableInput {
  UnreadableInput {
    path,
    reason: if canceled { :canceled } else if timed_out { :busy } else { :other },
  }
}
