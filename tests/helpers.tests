// What the other test files share.
import actionkeys { Action, ActionKey, Digest, Variable }

// An action as a build tool has it, before it's put in normal form.
pub data Rule {
  command: List<Text> = ["cc"],
  toolchain: Text = "gcc",
  inputs: List<Text> = [],
  env: List<Variable> = [],
  outputs: List<Text> = [],
  folders: List<Text> = [],
}

pub fn Rule.action(self) -> Action {
  Action.new(@command, @toolchain, @inputs, @env, @outputs, @folders)
}

pub fn Rule.key(self) -> ActionKey { actionkeys.derive(@action()).key }

pub fn Rule.input_paths(self) -> List<Text> { paths_in(@key()) }

pub fn paths_in(key: ActionKey) -> List<Text> { key.description.inputs.map(input => input.path) }

// The digest that a file gets when it's an action's only input.
pub fn digest_of(path: Text) -> Digest {
  Rule { inputs: [path] }.key().description.inputs[0].digest
}

pub fn explained(later: ActionKey, earlier: ActionKey) -> Text {
  change = later.first_change_since(earlier) else return "nothing"
  "{change}"
}
