// Compares `derive` with a plain list of files, whatever order the entries arrive in.
import actionkeys { Digest, Files, UnreadableInput }
import random
import ./helpers { Rule }

with actionkeys

// Some of these sort between a folder and its files, and one sorts before ".".
table File | path: Str {
  dash     | "-a"
  beside   | "a-b/c"
  top      | "a.c"
  hidden   | "a/.h"
  middle   | "a/b.c"
  deep     | "a/b/c"
  deeper   | "a/b/d/e"
  sibling  | "a/c/c"
  longer   | "ab/c"
}

table Folder | path: Str {
  whole      | "."
  outer      | "a"
  beside     | "a-b"
  inner      | "a/b"
  sibling    | "a/c"
  longer     | "ab"
}

// Some of these are files or folders above, and some only begin or end like one.
table Output | path: Str {
  top        | "a.c"
  outer      | "a"
  inner      | "a/b"
  deep       | "a/b/c"
  between    | "a/b/d"
  sibling    | "a/c/c"
  start      | "a-"
  ending     | "c"
}

type Step = write(File, Bool) | remove(File)

// Passes on each listing in another order.
type Shuffled { seed: u64 }

Shuffled is Files {
  forward digest

  fn list(self, path: Str) -> Files.list {
    var answer = Files.list(path)
    var rng = random.new(@seed)
    if edit answer is :found(entries) { rng.shuffle(edit entries) }
    answer
  }
}

fn rule_of(folders: [Folder], files: [File] = [], outputs: [Output] = []) -> Rule {
  Rule {
    folders: folders.map(folder => copy folder.path),
    inputs: files.map(file => copy file.path),
    outputs: outputs.map(output => copy output.path),
  }
}

fn is_below(path: Str, folder: Str) -> Bool { folder == "." or path.starts_with("{folder}/") }

// Whether a path is below some folder that doesn't pass over it.
fn counts(path: Str, folders: [Folder], outputs: [Output]) -> Bool {
  folders.any(folder => {
    passed_over = outputs.filter(output => is_below(output.path, folder.path))
    is_below(path, folder.path)
      and not passed_over.any(output => path == output.path or is_below(path, output.path))
  })
}

test "the key changes exactly when a file that a declared folder doesn't pass over does" (
  folders: List<Folder>,
  chosen: (Output?, Output?, Output?),
  steps: List<Step>,
  seed: u64,
) {
  outputs = each([], [chosen.0, chosen.1, chosen.2].filter_map(output => output))
  rule = rule_of(folders, outputs: outputs)
  for folder in Folder.all { Files.make_folder(folder.path) }
  var model = Map<Text, Text>(), last_key = rule.key()
  var last_inputs = List<(Text, Digest)>()
  for step in steps {
    match step {
      :write(file, version) => {
        Files.write(file.path, "{version}")
        model[file.path] = "{version}"
      }
      :remove(file) => {
        Files.make_unreadable(file.path, :missing)
        _ = model.swap_remove(file.path)
      }
    }

    paths = model.keys().filter(path => counts(path, folders, outputs)).sorted()
    inputs = paths.map(path => (path, Digest.of(model[path])))
    reads_before = Files.paths_read.size
    key = with Files = Shuffled { seed } { rule.key() }
    expect key.description.inputs.map(input => (input.path, input.digest)) == inputs
    expect Files.paths_read[reads_before..] == paths
    expect (key.digest == last_key.digest) == (inputs == last_inputs)
    (last_key, last_inputs) = (key, inputs)
  }

  expect Files.paths_listed.all(path => counts("{path}/", folders, outputs))
}

fn outcome(folders: [Folder], files: [File], outputs: [Output] = []) -> Text {
  "{rule_of(folders, files, outputs).key()}" catch UnreadableInput(e) { "{e}" }
}

test "neither my lists' order nor a folder's changes the key or the error" (
  folders: List<Folder>,
  files: List<File>,
  chosen: List<Output>,
  bad_folders: (Folder?, Folder?),
  bad_files: (File?, File?),
  seed: u64,
) {
  for file in File.all { Files.write(file.path, file.path) }
  for bad in [bad_folders.0, bad_folders.1] {
    if bad is some(folder) { Files.make_unreadable(folder.path, :denied) }
  }

  for bad in [bad_files.0, bad_files.1] {
    if bad is some(file) { Files.make_unreadable(file.path, :busy) }
  }

  outputs = each([], chosen)
  reordered = with Files = Shuffled { seed } {
    outcome(folders.reversed(), files.reversed(), outputs.reversed())
  }

  expect reordered == outcome(folders, files, outputs)
}

test "of several faults, the first folder on the way down is given, and then the first file" {
  for file in File.all { Files.write(file.path, file.path) }
  for path in ["a-b/c", "a/.h", "a-b", "a/b", "a/c"] { Files.make_unreadable(path, :denied) }
  seed = u64(each(0..10))
  for path in ["a/b", "a/c", "a-b"] {
    error = with Files = Shuffled { seed } { outcome([:whole], []) }
    expect error == "{UnreadableInput { path, reason: :denied }}"
    Files.make_folder(path)
  }

  expect rule_of([:whole], [:hidden]).key() fails UnreadableInput { path: "a-b/c", reason: :denied }
}
