// Proofs that cleaning a path keeps its steps, that there's one clean way to write them, and that
// an entry is one step down from its folder.

part of actionkeys

// The clean path that takes these steps.
spec fn spelled(is_absolute: Bool, steps: [[u8]]) -> [u8] {
  if is_absolute { "/" + steps.join("/") } else if steps.size == 0 { "." } else { steps.join("/") }
}

proof fn parts_have_no_slash(path: [u8]) {
  claim every name in path.parts('/') { not name.has('/') }
}

proof fn splitting_undoes_joining(names: [[u8]]) {
  require names.size > 0, every name in names { not name.has('/') }

  claim names.join("/").parts('/') == names

  if names.size > 1 { splitting_undoes_joining(names[..names.size - 1]) }
}

proof fn root_adds_an_empty_part(path: [u8]) {
  require path.starts_with("/")

  claim path.parts('/') == [""] + path[1..].parts('/')
  claim steps_of(path) == steps_of(path[1..])
}

proof fn spelling_keeps_the_way(path: [u8]) {
  spec cleaned = spelled(path.starts_with("/"), steps_of(path))

  claim lead_the_same_way(cleaned, path) and is_clean(cleaned)
  claim (steps_of(path).join("/") == "") == (steps_of(path).size == 0)

  steps = steps_of(path)
  joined = steps.join("/")
  parts_have_no_slash(path)
  if steps.size > 0 {
    splitting_undoes_joining(steps)
    prove steps_of(joined) == steps
    if joined.starts_with("/") { root_adds_an_empty_part(joined) }
    prove not joined.starts_with("/")
  }

  if path.starts_with("/") {
    prove cleaned[1..] == joined
    root_adds_an_empty_part(cleaned)
  }
}

proof fn clean_path_is_spelled(path: [u8]) {
  require is_clean(path)

  claim path == spelled(path.starts_with("/"), steps_of(path))

  relative = if path.starts_with("/") { path[1..] } else { path }
  if path.starts_with("/") { root_adds_an_empty_part(path) }
  if path != "." and path != "/" { prove steps_of(relative) == relative.parts('/') }
}

proof fn cleaning_keeps_a_clean_path(path: Str) {
  require is_clean(path)

  claim if clean_path(path) returns cleaned { cleaned == path }

  clean_path_is_spelled(path)
  if clean_path(path) returns cleaned { clean_path_is_spelled(cleaned) }
}

proof fn a_clean_path_can_be_an_input(path: [u8]) {
  require is_clean(path)

  claim not ends_like_folder(path)

  if path.starts_with("/") { root_adds_an_empty_part(path) }
  if path.ends_with("/") { prove path == path[..path.size - 1] + "/" + "" }
  if path.ends_with("/.") { prove path == path[..path.size - 2] + "/" + "." }
}

// However a path is written, it cleans to the same text. So that makes no difference to a key.
pub proof fn spelling_is_ignored(a: Str, b: Str) {
  claim (clean_path(a) == clean_path(b)) == lead_the_same_way(a, b)

  clean_path_is_spelled(clean_path(a))
  clean_path_is_spelled(clean_path(b))
}

// An entry's path is clean, and leads to its folder and then takes one step, by its name.
pub proof fn a_child_is_one_step_down(folder: [u8], name: [u8]) {
  require is_clean(folder), is_step_down(name)

  spec child = child_of(folder, name)

  claim is_clean(child) and child.starts_with("/") == folder.starts_with("/")
  claim steps_of(child) == steps_of(folder) + [name]

  prove name.parts('/') == [name]
  if folder.starts_with("/") {
    root_adds_an_empty_part(folder)
    root_adds_an_empty_part(child)
    if folder != "/" { prove child[1..] == folder[1..] + "/" + name }
  }
}
