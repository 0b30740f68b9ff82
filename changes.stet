// Explains why two keys differ.

part of actionkeys

pub type Edit = added | removed | changed

// Names a field that differs. It holds no values, since a variable or an argument may be a secret
// and explanations get logged. An argument's position counts from 0, which is the program.
pub type Change =
  | argument(Size, Edit)
  | folder(Text, Edit)
  | input(Text, Edit)
  | variable(Text, Edit)
  | toolchain
  | output(Text, Edit)
  | escape(Text, Edit)

pub Change is Shown {
  fn text(self) -> LogLine {
    match self {
      :argument(position, how) => "argument {position} was {how}"
      :folder(path, how) => "the folder {path} was {how}"
      :input(path, how) => "the input {path} was {how}"
      :variable(name, how) => "the variable {name} was {how}"
      :toolchain => "the toolchain was changed"
      :output(path, how) => "the output {path} was {how}"
      :escape(name, how) => "the escape of {name} was {how}"
    }
  }
}

// Returns the first field that has changed since an earlier key, or none if nothing has. Fields go
// in the order of Change's cases, and within a field by position, path or name.
pub fn ActionKey.first_change_since(self, earlier: ActionKey) -> Change? {
  claim (result is none) == (@description == earlier.description)
  claim if @digest != earlier.digest { result is not none }
  claim if result is some(change) { is_first_change(change, earlier.description, @description) }

  was = earlier.description
  now = @description
  if first_argument_edit(was.command, now.command) is some((at, how)) { return :argument(at, how) }
  if first_edit(was.folders, now.folders, path => path[..]) is some((path, how)) {
    return :folder(path, how)
  }

  if first_edit(was.inputs, now.inputs, input => input.path[..]) is some((path, how)) {
    return :input(path, how)
  }

  if first_edit(was.env, now.env, variable => variable.name[..]) is some((name, how)) {
    return :variable(name, how)
  }

  if was.toolchain != now.toolchain { return :toolchain }
  if first_edit(was.outputs, now.outputs, path => path[..]) is some((path, how)) {
    return :output(path, how)
  }

  (name, how) = try first_edit(was.escapes, now.escapes, name => name[..])
  :escape(name, how)
}

// Returns the first position at which two lists differ, which may be the end of the shorter one.
fn first_difference<T: Equal>(was: [T], now: [T]) -> Size? {
  shared_size = min(was.size, now.size)
  for at in 0..shared_size {
    if was[at] != now[at] { return at }
  }

  if was.size == now.size { none } else { shared_size }
}

fn first_argument_edit(was: [Text], now: [Text]) -> (Size, Edit)? {
  at = try first_difference(was, now)
  if at == was.size { return (at, :added) }
  if at == now.size { return (at, :removed) }
  (at, :changed)
}

// Compares two lists that are sorted by name. Where they part, the lesser name is the one that the
// other list lacks.
fn first_edit<T: Equal>(was: [T], now: [T], name_of: pure fn(T) -> Str) -> (Text, Edit)? {
  proved require was.strictly_sorted((a, b) => name_of(a) < name_of(b))
  proved require now.strictly_sorted((a, b) => name_of(a) < name_of(b))

  claim (result is none) == (was == now)
  claim if result is some((name, how)) { is_first_edit(name, how, was, now, name_of) }

  at = try first_difference(was, now)
  if at == was.size { return (name_of(now[at]), :added) }
  if at == now.size { return (name_of(was[at]), :removed) }
  old_name = name_of(was[at])
  new_name = name_of(now[at])
  if new_name < old_name { return (new_name, :added) }
  (old_name, if old_name == new_name { :changed } else { :removed })
}

// Whether a change really happened, and everything before it stayed the same.
spec fn is_first_change(change: Change, was: Description, now: Description) -> Bool {
  same_through_command = was.command == now.command
  same_through_folders = same_through_command and was.folders == now.folders
  same_through_inputs = same_through_folders and was.inputs == now.inputs
  same_through_env = same_through_inputs and was.env == now.env
  same_through_toolchain = same_through_env and was.toolchain == now.toolchain
  same_through_outputs = same_through_toolchain and was.outputs == now.outputs
  match change {
    :argument(at, how) => is_first_argument_edit(at, how, was.command, now.command)
    :folder(path, how) => same_through_command
      and is_first_edit(path, how, was.folders, now.folders, folder => folder[..])
    :input(path, how) => same_through_folders
      and is_first_edit(path, how, was.inputs, now.inputs, input => input.path[..])
    :variable(name, how) => same_through_inputs
      and is_first_edit(name, how, was.env, now.env, variable => variable.name[..])
    :toolchain => same_through_env and was.toolchain != now.toolchain
    :output(path, how) => same_through_toolchain
      and is_first_edit(path, how, was.outputs, now.outputs, output => output[..])
    :escape(name, how) => same_through_outputs
      and is_first_edit(name, how, was.escapes, now.escapes, escape => escape[..])
  }
}

spec fn is_first_argument_edit(at: Size, how: Edit, was: [Text], now: [Text]) -> Bool {
  at <= min(was.size, now.size) and was[..at] == now[..at] and match how {
    :added => was.size == at < now.size
    :removed => now.size == at < was.size
    :changed => at < min(was.size, now.size) and was[at] != now[at]
  }
}

spec fn is_first_edit<T: Exact + Equal>(
  name: Str,
  how: Edit,
  was: [T],
  now: [T],
  name_of: fn(T) -> Str,
) -> Bool {
  was_there = was.any(item => name_of(item) == name)
  is_there = now.any(item => name_of(item) == name)
  was.all(item => name_of(item) >= name or now.has(item))
    and now.all(item => name_of(item) >= name or was.has(item))
    and match how {
      :added => is_there and not was_there
      :removed => was_there and not is_there
      :changed => is_there and was.any(item => name_of(item) == name and not now.has(item))
    }
}
