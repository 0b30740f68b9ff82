// An action together with the digests of its inputs, which is all that its key depends on.

part of actionkeys

pub data Input { path: Text, digest: Digest }

pub type Description {
  pub readonly command: List<Text>,
  pub readonly folders: List<Text>,
  pub readonly inputs: List<Input>,
  pub readonly env: List<Variable>,
  pub readonly toolchain: Text,
  pub readonly outputs: List<Text>,
  pub readonly escapes: List<Text>,
}
  claim is_ascending(@folders) and @folders.all(path => is_clean(path))
  claim paths_ascend(@inputs) and names_ascend(@env)
  claim is_ascending(@outputs) and is_ascending(@escapes)
  claim @inputs.all(input => is_clean(input.path)) and @outputs.all(path => is_clean(path))
  claim every variable in @env { not @escapes.has(variable.name) }
  claim has_valid_names(@env) and @escapes.all(name => is_name(name))
  claim @outputs.all(path => ends_in_name(path))

// Lists the folders, and then asks for the digest of each input. It stops at the first failure.
fn describe(action: Action) -> Description {
  claim before Files.digest(path) {
    action.inputs.has(path) or was_found(path, false, action.outputs)
  }

  claim succeeds == (listings_are_good() and digests_are_good())
  claim if succeeds {
    describes(result, action) and listed_all_below(action.folders, action.outputs)
  }

  claim if succeeds { has_just_the_inputs(result, action) }
  claim if succeeds {
    every input in result.inputs {
      any Files.digest(path) returned answer {
        path == input.path and answer == :found(input.digest)
      }
    }
  }

  var inputs = List<Input>()
  paths = input_paths(action)
  for path in paths { inputs.push(Input { path, digest: ask_for_digest(path) }) }

  Description {
    command: action.command,
    folders: action.folders,
    inputs,
    env: action.env,
    toolchain: action.toolchain,
    outputs: action.outputs,
    escapes: action.escapes,
  }
}

// The declared files and those below the declared folders, as one list.
fn input_paths(action: Action) -> List<Text> {
  claim succeeds == listings_are_good()
  claim if succeeds { is_ascending(result) and result.all(path => is_clean(path)) }
  claim if succeeds { listed_all_below(action.folders, action.outputs) }
  claim if succeeds {
    every path: Text {
      result.has(path) == (action.inputs.has(path) or was_found(path, false, action.outputs))
    }
  }

  claim if succeeds and action.folders.size == 0 { result == action.inputs }

  // The declared inputs are a sorted set already, so with none to add, sorting them is wasted work.
  if action.folders.is_empty() { return action.inputs }
  sorted_set(action.inputs + files_below(action.folders, action.outputs))
}

// Whether a description has all that was declared, and nothing else. With folders, its inputs
// depend on the listings, and `has_just_the_inputs` says what they are.
spec fn describes(description: Description, action: Action) -> Bool {
  description.command == action.command
    and description.folders == action.folders
    and (action.folders.size > 0 or description.inputs.map(input => input.path) == action.inputs)
    and description.env == action.env
    and description.toolchain == action.toolchain
    and description.outputs == action.outputs
    and description.escapes == action.escapes
}

// Whether a description's inputs are the declared files and those that the listings found.
spec fn has_just_the_inputs(description: Description, action: Action) -> Bool {
  paths = description.inputs.map(input => input.path)
  every path: Text {
    paths.has(path) == (action.inputs.has(path) or was_found(path, false, action.outputs))
  }
}

spec fn paths_ascend(inputs: [Input]) -> Bool { inputs.strictly_sorted((a, b) => a.path < b.path) }
