// How paths are spelled: cleaning, checking and joining them. Nothing here looks at a disk.
//
// The spec functions at the end say what the code should do. They call none of it, so that one slip
// can't change both.

part of actionkeys

// Drops the parts of a path that mean nothing, so ./src//a.c becomes src/a.c. A ".." stays, since
// link/../a.c needn't be a.c, and hashing the wrong file would make the key unsound.
fn clean_path(path: Str) -> Text {
  claim lead_the_same_way(result, path) and is_clean(result)

  names = path.split('/').filter(name => takes_step(name)).join("/")
  proof spelling_keeps_the_way(path)
  prove names == steps_of(path).join("/")
  if path.starts_with("/") { "/{names}" } else if names == "" { "." } else { names }
}

// Whether `clean_path` would leave a path as it is. This allocates nothing.
fn looks_clean(path: Str) -> Bool {
  claim result == is_clean(path)

  if path == "." or path == "/" { return true }
  path.trim_prefix("/").split('/').all(name => takes_step(name))
}

// An empty part of a path, or a ".", stays where it is. Any other takes a step, even "..".
fn takes_step(name: Str) -> Bool {
  claim result == is_step(name)

  name != "" and name != "."
}

// An output has to end in a name.
fn is_valid_output(path: Str) -> Bool {
  claim result == ends_in_name(path)

  path.split('/').filter(name => takes_step(name)).last() is some(last) and last != ".."
}

// An input can't end as only a folder may, unless there's no name before that ending.
fn is_valid_input(path: Str) -> Bool {
  claim result == not ends_like_folder(path)

  not (path.ends_with("/") or path.ends_with("/.")) or clean_path(path) is "." | "/"
}

// An entry's name has to lead one step down from its folder.
fn is_valid_entry(name: Str) -> Bool {
  claim result == is_step_down(name)

  takes_step(name) and name != ".." and not name.has('/')
}

// Joins a folder's clean path and a name in it. An empty name gives what all such paths begin with.
fn path_in(folder: Str, name: Str) -> Text {
  claim result == child_of(folder, name)
  claim if is_clean(folder) and is_step_down(name) { is_clean(result) }

  if folder == "." { name } else if folder == "/" { "/{name}" } else { "{folder}/{name}" }
}

fn last_name_of(path: Str) -> Str { path.cut_last('/').1 else path }

// The steps that the system takes to follow a path. An empty part or a "." stays where it is.
spec fn steps_of(path: [u8]) -> [[u8]] { path.parts('/').filter(name => is_step(name)) }

spec fn is_step(name: [u8]) -> Bool { name != "" and name != "." }

spec fn is_step_down(name: [u8]) -> Bool { is_step(name) and name != ".." and not name.has('/') }

// Whether two paths start from the same folder and take the same steps, whatever links they meet.
spec fn lead_the_same_way(a: [u8], b: [u8]) -> Bool {
  a.starts_with("/") == b.starts_with("/") and steps_of(a) == steps_of(b)
}

// Whether a path has nothing but its steps. It takes "." or "/" to write one that has none.
spec fn is_clean(path: [u8]) -> Bool {
  relative = if path.starts_with("/") { path[1..] } else { path }
  path == "." or path == "/" or relative.parts('/').all(name => is_step(name))
}

// Whether the last step along a path is to something that it names.
spec fn ends_in_name(path: [u8]) -> Bool { steps_of(path).last() is some(name) and name != ".." }

// Whether a path takes a step, and then has an ending that only a folder may have.
spec fn ends_like_folder(path: [u8]) -> Bool {
  steps_of(path).size > 0 and (path.ends_with("/") or path.ends_with("/."))
}

// The path of a name in a folder, whose own path is clean.
spec fn child_of(folder: [u8], name: [u8]) -> [u8] {
  if folder == "." { name } else if folder == "/" { folder + name } else { folder + "/" + name }
}

spec fn is_at_or_below(path: [u8], top: [u8]) -> Bool { path == top or path.starts_with(top + "/") }
