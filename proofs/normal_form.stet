// Proofs that an action's normal form doesn't depend on the order of its declarations.

part of actionkeys

// The order of an action's inputs, variables, outputs and folders makes no difference to it, or to
// the error if it's refused.
pub proof fn order_is_ignored(
  command: [Text],
  toolchain: Str,
  inputs: [Text],
  env: [Variable],
  outputs: [Text],
  folders: [Text],
  other_inputs: [Text],
  other_env: [Variable],
  other_outputs: [Text],
  other_folders: [Text],
) {
  require is_permutation(inputs, other_inputs)
  require is_permutation(env, other_env)
  require is_permutation(outputs, other_outputs)
  require is_permutation(folders, other_folders)

  claim if Action.new(command, toolchain, inputs, env, outputs, folders) returns action {
    Action.new(command, toolchain, other_inputs, other_env, other_outputs, other_folders) == action
  }

  claim if Action.new(command, toolchain, inputs, env, outputs, folders) fails problem {
    Action.new(
      command, toolchain, other_inputs, other_env, other_outputs, other_folders,
    ) fails other and other == problem
  }

  permutation_map(inputs, other_inputs, clean_path)
  permutation_map(folders, other_folders, clean_path)
  permutation_map(outputs, other_outputs, clean_path)
  if Action.new(command, toolchain, inputs, env, outputs, folders) returns one
      and Action.new(
        command, toolchain, other_inputs, other_env, other_outputs, other_folders,
      ) returns other {
    same_members_sorted(one.folders, other.folders, (a, b) => a < b)
    same_members_sorted(one.inputs, other.inputs, (a, b) => a < b)
    same_members_sorted(one.env, other.env, (a, b) => a.name < b.name)
    same_members_sorted(one.outputs, other.outputs, (a, b) => a < b)
  }
}

// An action keeps no trace of how it was built. Two are equal exactly when they declare the same
// things, escape the same names and give those the same values.
pub proof fn actions_that_say_the_same_are_equal(a: Action, b: Action) {
  claim (a == b)
    == (a.command == b.command
      and a.toolchain == b.toolchain
      and have_same_items(a.folders, b.folders)
      and have_same_items(a.inputs, b.inputs)
      and have_same_items(a.env, b.env)
      and have_same_items(a.outputs, b.outputs)
      and have_same_items(a.escapes, b.escapes)
      and have_same_items(a.escaped_env, b.escaped_env))

  if have_same_items(a.folders, b.folders) {
    same_members_sorted(a.folders, b.folders, (x, y) => x < y)
  }

  if have_same_items(a.inputs, b.inputs) {
    same_members_sorted(a.inputs, b.inputs, (x, y) => x < y)
  }

  if have_same_items(a.env, b.env) { same_members_sorted(a.env, b.env, (x, y) => x.name < y.name) }
  if have_same_items(a.outputs, b.outputs) {
    same_members_sorted(a.outputs, b.outputs, (x, y) => x < y)
  }

  if have_same_items(a.escapes, b.escapes) {
    same_members_sorted(a.escapes, b.escapes, (x, y) => x < y)
  }

  if have_same_items(a.escaped_env, b.escaped_env) {
    same_members_sorted(a.escaped_env, b.escaped_env, (x, y) => x.name < y.name)
  }
}

proof fn neighbors_suffice(variables: [Variable]) {
  require every i in 1..variables.size { variables[i - 1].name < variables[i].name }

  claim names_ascend(variables)
  claim not has_conflict(variables)
}

proof fn first_clash_is_first_conflict(sorted: [Variable], at: Int) {
  require 1 <= at < sorted.size, sorted.strictly_sorted((a, b) => a < b)
  require names_ascend(sorted[..at]), sorted[at - 1].name == sorted[at].name

  claim is_first_conflict(sorted[at].name, sorted)
}

// So two actions that differ only in order get the same key, since they're the same action.
pub proof fn key_depends_only_on_action_and_digests(
  action: Action,
  a: Description,
  b: Description,
) {
  spec a_paths = a.inputs.map(input => input.path)
  spec b_paths = b.inputs.map(input => input.path)

  require describes(a, action), describes(b, action)
  require a.inputs.map(input => input.digest) == b.inputs.map(input => input.digest)

  // With folders, the same files have to be found, in whatever order.
  require action.folders.size == 0 or have_same_items(a_paths, b_paths)

  claim a.key() == b.key()

  if action.folders.size > 0 { same_members_sorted(a_paths, b_paths, (x, y) => x < y) }
}
