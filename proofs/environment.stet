// Proofs about the environment that a plan gives its action.

part of actionkeys

proof fn escapes_only_add_new_names(action: Action) {
  spec environment = action.env + action.escaped_env

  claim environment.all_distinct(variable => variable.name)
  claim if action.escapes.is_empty() { environment == action.env }
}
