// Proofs about the environment that a plan gives its action.

part of actionkeys

proof fn escapes_only_add_new_names(action: Action) {
  spec environment = action.env + action.escaped_env

  claim environment.all_distinct(variable => variable.name)
  claim if action.escapes.is_empty() { environment == action.env }
}

// The variable that an entry such as TZ=UTC sets. The system ends the entry at its first NUL, and
// the name at the first =.
spec fn name_set_by(entry: [u8]) -> [u8] { entry.cut(0).0.cut('=').0 }

// Joined with =, each of a plan's variables sets its own name. So none is set twice.
pub proof fn no_variable_is_set_twice(plan: Plan) {
  spec names = plan.environment.map(variable => {
    name_set_by(variable.name.bytes + "=" + variable.value.bytes)
  })

  claim every i, name in names { name != "" and name == plan.environment[i].name.bytes }
  claim names.all_distinct(name => name)
}
