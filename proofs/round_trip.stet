// Proofs that the encoding loses nothing.

part of actionkeys

pub proof fn decoding_undoes_encoding(description: Description) {
  claim Description.decode(description.encode()) == description
}

// A stale output needs two different descriptions with one encoding, or else a SHA-256 collision.
pub proof fn every_change_shows_in_the_encoding(a: Description, b: Description) {
  claim if a != b { a.encode() != b.encode() }

  decoding_undoes_encoding(a)
}

// The decoder gives nothing that an action couldn't. Declaring a description's fields again changes
// none of them, and `allow_undeclared` accepts each of its escapes.
pub proof fn every_description_can_be_declared(stored: Description, paths: [Text]) {
  require paths == stored.inputs.map(input => input.path)

  claim Action.new(
    stored.command, stored.toolchain, paths, stored.env, stored.outputs, stored.folders,
  ) succeeds
  claim stored.escapes.all(name => is_name(name))
  claim if Action.new(
    stored.command, stored.toolchain, paths, stored.env, stored.outputs, stored.folders,
  ) returns action {
    action.inputs == paths
      and action.folders == stored.folders
      and action.env == stored.env
      and action.outputs == stored.outputs
      and not action.env.any(variable => stored.escapes.has(variable.name))
  }

  prove every path in paths { not ends_like_folder(path) } by { a_clean_path_can_be_an_input(path) }

  if Action.new(
    stored.command, stored.toolchain, paths, stored.env, stored.outputs, stored.folders,
  ) returns action {
    prove every path in paths + stored.outputs + stored.folders { clean_path(path) == path } by {
      cleaning_keeps_a_clean_path(path)
    }

    same_members_sorted(action.folders, stored.folders, (a, b) => a < b)
    same_members_sorted(action.inputs, paths, (a, b) => a < b)
    same_members_sorted(action.env, stored.env, (a, b) => a.name < b.name)
    same_members_sorted(action.outputs, stored.outputs, (a, b) => a < b)
  }
}
