// What a build tool declares about an action, in normal form.

part of actionkeys

pub data Variable { name: Text, value: Text }

pub Variable is Ordered

// Everything but the command is sorted and has no repeats, so that neither the key nor the
// environment that the action sees depends on the order of its declarations.
pub type Action {
  pub readonly command: List<Text>,
  pub readonly folders: List<Text>,
  pub readonly inputs: List<Text>,
  pub readonly env: List<Variable>,
  pub readonly toolchain: Text,
  pub readonly outputs: List<Text>,

  // The names of the undeclared variables that the action may read.
  pub readonly escapes: List<Text> = [],

  // Those of them that are set, with values that never go into a description.
  escaped_env: List<Variable> = [],
}
  claim is_ascending(@folders) and @folders.all(path => is_clean(path))
  claim is_ascending(@inputs) and names_ascend(@env)
  claim is_ascending(@outputs) and is_ascending(@escapes)
  claim @inputs.all(path => is_clean(path)) and @outputs.all(path => is_clean(path))
  claim every variable in @escaped_env { @escapes.has(variable.name) }
  claim names_ascend(@escaped_env)
  claim every variable in @env { not @escapes.has(variable.name) }
  claim has_valid_names(@env) and @escapes.all(name => is_name(name))

  // A tool may clear an output, so none stands for the folder that the action starts in, the root,
  // or wherever a ".." leads.
  claim @outputs.all(path => ends_in_name(path))

pub Action is Equal

// A variable's name is empty, or holds = or a NUL. Joined to its value, it could set another.
pub data InvalidName { name: Text }

pub InvalidName is Shown {
  fn text(self) -> LogLine { "the variable name {@name} is empty, or holds = or a NUL" }
}

// A variable was declared with two values. If the last one won, order would matter.
pub data ConflictingValues { name: Text }

pub ConflictingValues is Shown {
  fn text(self) -> LogLine { "the variable {@name} is declared with two different values" }
}

// An output doesn't end in a name, so a tool that cleared it could clear the whole project. The
// path is as it was declared.
pub data InvalidOutput { path: Text }

pub InvalidOutput is Shown {
  fn text(self) -> LogLine { "the output {@path} doesn't end in a name" }
}

// An input ends in "/" or "/.", so the system wouldn't open it as a file, though it might once it's
// cleaned. The path is as it was declared.
pub data InvalidInput { path: Text }

pub InvalidInput is Shown {
  fn text(self) -> LogLine { "the input {@path} ends in / or /., so it can't be a file" }
}

// Declares an action. `toolchain` is any text that changes whenever the tools do, such as a
// version and a digest. Paths are separated by slashes. Every file below one of `folders` is an
// input too, except that a folder passes over any of `outputs` below it, and all that's in one.
pub fn Action.new(
  command: [Text],
  toolchain: Str,
  inputs: [Text] = [],
  env: [Variable] = [],
  outputs: [Text] = [],
  folders: [Text] = [],
) -> Action fails InvalidName | ConflictingValues | InvalidOutput | InvalidInput {
  // A bad name comes first, then a variable with two values, then a bad output, then a bad input.
  claim (fails InvalidName) == not has_valid_names(env)
  claim (fails ConflictingValues) == (has_valid_names(env) and has_conflict(env))
  claim (fails InvalidOutput)
    == (has_valid_names(env)
      and not has_conflict(env)
      and not outputs.all(path => ends_in_name(path)))

  claim (fails InvalidInput)
    == (has_valid_names(env)
      and not has_conflict(env)
      and outputs.all(path => ends_in_name(path))
      and inputs.any(path => ends_like_folder(path)))

  // Of several that are at fault in the same way, it gives the first in byte order.
  claim if fails InvalidName(e) {
    not is_name(e.name)
      and env.any(variable => variable.name == e.name)
      and env.all(variable => is_name(variable.name) or e.name <= variable.name)
  }

  claim if fails ConflictingValues(e) { is_first_conflict(e.name, env) }

  claim if fails InvalidOutput(e) {
    not ends_in_name(e.path)
      and outputs.has(e.path)
      and outputs.all(path => ends_in_name(path) or e.path <= path)
  }

  claim if fails InvalidInput(e) {
    ends_like_folder(e.path)
      and inputs.has(e.path)
      and inputs.all(path => not ends_like_folder(path) or e.path <= path)
  }

  claim if succeeds { result.command == command and result.toolchain == toolchain }
  claim if succeeds { have_same_items(result.env, env) }
  claim if succeeds { have_same_items(result.folders, folders.map(clean_path)) }
  claim if succeeds { have_same_items(result.inputs, inputs.map(clean_path)) }
  claim if succeeds { have_same_items(result.outputs, outputs.map(clean_path)) }
  claim if succeeds { result.escapes.is_empty() }

  invalid = env.filter(variable => not is_valid_name(variable.name))
  if invalid.min() is some(first) { fail InvalidName { name: first.name } }
  variables = sorted_variables(env)
  if outputs.filter(path => not is_valid_output(path)).min() is some(path) {
    fail InvalidOutput { path }
  }

  if inputs.filter(path => not is_valid_input(path)).min() is some(path) {
    fail InvalidInput { path }
  }

  Action {
    command,
    folders: sorted_set(folders.map(clean_path)),
    inputs: sorted_set(inputs.map(clean_path)),
    env: variables,
    toolchain,
    outputs: sorted_set(outputs.map(clean_path)),
  }
}

// A declared variable can't escape, or the action could see a value other than the one in its key.
pub data AlreadyDeclared { name: Text }

pub AlreadyDeclared is Shown {
  fn text(self) -> LogLine { "the variable {@name} is declared, so it can't escape" }
}

// Lets the action read a variable that it doesn't declare, and adds the name to `escapes`. Pass the
// value that it has on this machine, or none if it isn't set. A later call replaces the value.
pub restricted fn Action.allow_undeclared(edit self, name: Str, value: Str?)
    fails InvalidName | AlreadyDeclared {
  weakens "The key misses this variable's value, so it may match a stale output and can't be shared."

  claim (fails InvalidName) == not is_name(name)
  claim (fails AlreadyDeclared) == (old @env).any(variable => variable.name == name)
  claim if fails InvalidName(e) { e.name == name }
  claim if fails { identical(self, old self) }
  claim if succeeds {
    @escapes.has(name) and have_same_items(@escapes, old @escapes + [copy name])
  }

  // The variable has the given value, even an empty one, or is unset. No other is touched.
  claim if succeeds {
    every variable: Variable {
      @escaped_env.has(variable)
        == if variable.name == name {
          value is some(text) and variable.value == text
        } else {
          (old @escaped_env).has(variable)
        }
    }
  }

  claim @command == old @command and @inputs == old @inputs and @env == old @env
  claim @toolchain == old @toolchain and @outputs == old @outputs and @folders == old @folders

  if not is_valid_name(name) { fail InvalidName { name } }
  if @env.any(variable => variable.name == name) { fail AlreadyDeclared { name } }
  @escapes = sorted_set(@escapes + [copy name])
  @escaped_env.retain(variable => variable.name != name)
  if value is some(text) {
    at = @escaped_env.partition_point(variable => variable.name < name)
    @escaped_env.insert(at, Variable { name, value: text })
  }
}

fn is_valid_name(name: Str) -> Bool {
  claim result == is_name(name)

  name != "" and not name.has('=') and not name.has(0)
}

fn sorted_set(take texts: List<Text>) -> List<Text> {
  claim is_ascending(result) and have_same_items(result, old texts)

  texts.sort()
  texts.dedup()
  texts
}

fn sorted_variables(variables: [Variable]) -> List<Variable> {
  claim fails == has_conflict(variables)
  claim if fails ConflictingValues(e) { is_first_conflict(e.name, variables) }
  claim if succeeds { names_ascend(result) and have_same_items(result, variables) }

  var sorted = variables.sorted()
  sorted.dedup()

  // With the repeats gone, two values of one name have to be neighbors.
  prove sorted.strictly_sorted((a, b) => a < b)
  for i in 1..sorted.size {
    // The names so far are all different.
    invariant every j in 1..min(i, sorted.size) { sorted[j - 1].name < sorted[j].name }

    if sorted[i - 1].name == sorted[i].name {
      proof first_clash_is_first_conflict(sorted, i)
      fail ConflictingValues { name: sorted[i].name }
    }
  }

  proof neighbors_suffice(sorted)
  sorted
}

spec fn is_ascending(texts: [Text]) -> Bool { texts.strictly_sorted((a, b) => a < b) }

spec fn names_ascend(variables: [Variable]) -> Bool {
  variables.strictly_sorted((a, b) => a.name < b.name)
}

spec fn is_name(name: [u8]) -> Bool {
  name.size > 0 and every byte in name { byte != '=' and byte != 0 }
}

spec fn has_valid_names(variables: [Variable]) -> Bool {
  variables.all(variable => is_name(variable.name))
}

spec fn has_conflict(variables: [Variable]) -> Bool {
  any a in variables {
    any b in variables { a.name == b.name and a.value != b.value }
  }
}

spec fn is_first_conflict(name: Str, variables: [Variable]) -> Bool {
  (any a in variables {
    any b in variables { a.name == name and b.name == name and a.value != b.value }
  })
    and every a in variables {
      every b in variables {
        if a.name == b.name and a.value != b.value { name <= a.name }
      }
    }
}

spec fn have_same_items<T: Exact + Equal>(a: [T], b: [T]) -> Bool {
  (every item in a { b.has(item) }) and every item in b { a.has(item) }
}
