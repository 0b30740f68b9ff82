// Reads a description back from its canonical encoding, and accepts nothing else. So a stored
// description always hashes to the key that it was stored under.
//
// Each reader takes one value from a cursor. It claims that it took that value's encoding,
// and that it accepts the encoding of every value, whatever follows it.

part of actionkeys

pub table DecodeError | message: Str {
  unknown_format      | "it isn't a description, or is from another version"
  truncated           | "it ends too soon"
  not_utf8            | "a text in it isn't UTF-8"
  out_of_order        | "a list in it is out of order or has a repeat"
  trailing_bytes      | "it has bytes after its end"
  unclean_path        | "a path in it isn't in its clean form"
  declared_escape     | "a variable in it is both declared and escaped"
  invalid_name        | "a variable's name in it is empty, or holds = or a NUL"
  invalid_output      | "an output in it doesn't end in a name"
}

pub DecodeError is Shown {
  fn text(self) -> Text { "can't decode the description: {@message}" }
}

pub fn Description.decode(bytes: [u8]) -> Description fails DecodeError {
  claim never panics
  claim terminates
  claim if succeeds { encoding_of(result) == bytes }
  claim every original: Description {
    if bytes == encoding_of(original) { succeeds and result == original }
  }

  var from = cursor.new(bytes)
  folders = read_start(edit from)
  command = read_texts(edit from)
  inputs = read_inputs(edit from)
  env = read_variables(edit from)
  toolchain = read_text(edit from)
  outputs = read_texts(edit from)
  escapes = read_texts(edit from)

  // Of several faults, the first of these is the one that a caller sees.
  if not from.is_at_end() { fail DecodeError.trailing_bytes }
  if not is_in_order(folders, inputs, env, outputs, escapes) { fail DecodeError.out_of_order }
  if not are_clean_paths(folders, inputs, outputs) { fail DecodeError.unclean_path }
  if escapes.any(name => is_declared(name, env)) { fail DecodeError.declared_escape }
  if not are_valid_names(env, escapes) { fail DecodeError.invalid_name }
  if not outputs.all(is_valid_output) { fail DecodeError.invalid_output }
  Description { command, folders, inputs, env, toolchain, outputs, escapes }
}

fn is_in_order(
  folders: [Text],
  inputs: [Input],
  env: [Variable],
  outputs: [Text],
  escapes: [Text],
) -> Bool {
  claim result
    == (is_ascending(folders)
      and paths_ascend(inputs)
      and names_ascend(env)
      and is_ascending(outputs)
      and is_ascending(escapes))

  (every i in 1..folders.size { folders[i - 1] < folders[i] })
    and (every i in 1..inputs.size { inputs[i - 1].path < inputs[i].path })
    and (every i in 1..env.size { env[i - 1].name < env[i].name })
    and (every i in 1..outputs.size { outputs[i - 1] < outputs[i] })
    and (every i in 1..escapes.size { escapes[i - 1] < escapes[i] })
}

fn are_clean_paths(folders: [Text], inputs: [Input], outputs: [Text]) -> Bool {
  folders.all(path => looks_clean(path))
    and inputs.all(input => looks_clean(input.path))
    and outputs.all(path => looks_clean(path))
}

// This is a binary search, so that bytes with many variables and escapes can't stall the decoder.
fn is_declared(name: Str, env: [Variable]) -> Bool {
  proved require names_ascend(env)

  claim result == env.any(variable => variable.name == name)

  at = env.partition_point(variable => variable.name < name)
  at < env.size and env[at].name == name
}

fn are_valid_names(env: [Variable], escapes: [Text]) -> Bool {
  env.all(variable => is_valid_name(variable.name)) and escapes.all(is_valid_name)
}

fn read_bytes(edit from: Cursor, size: Int) -> [u8] {
  from.bytes(size) catch _ { fail DecodeError.truncated }
}

// Reads the header, and returns the folders that come with it.
fn read_start(edit from: Cursor) -> List<Text> {
  claim if succeeds { old from.rest == encoded_start(result) + from.rest }
  claim every original: List<Text> {
    if (old from.rest).starts_with(encoded_start(original)) { succeeds and result == original }
  }

  if from.rest.starts_with(header) {
    _ = read_bytes(edit from, header.size)
    return []
  }

  if not from.rest.starts_with(folders_header) { fail DecodeError.unknown_format }
  _ = read_bytes(edit from, folders_header.size)
  folders = read_texts(edit from)

  // This would be a second encoding of a description that has no folders.
  if folders.is_empty() { fail DecodeError.unknown_format }
  folders
}

// Nothing is allocated for a size, so a false one only makes the input run out.
fn read_size(edit from: Cursor) -> Size {
  claim if succeeds { old from.rest == big_endian_bytes(result, 8) + from.rest }
  claim every size: Size {
    if (old from.rest).starts_with(big_endian_bytes(size, 8)) { succeeds and result == size }
  }

  size = from.be64() catch _ { fail DecodeError.truncated }
  Size.of(size) else fail DecodeError.truncated
}

fn read_text(edit from: Cursor) -> Text {
  claim if succeeds { old from.rest == encoded_text(result) + from.rest }
  claim every text: Text {
    if (old from.rest).starts_with(encoded_text(text)) { succeeds and result == text }
  }

  size = read_size(edit from)
  read_bytes(edit from, size).utf8() else fail DecodeError.not_utf8
}

fn read_input(edit from: Cursor) -> Input {
  claim if succeeds { old from.rest == encoded_input(result) + from.rest }
  claim every input: Input {
    if (old from.rest).starts_with(encoded_input(input)) { succeeds and result == input }
  }

  path = read_text(edit from)
  var bytes = [u8(0); 32]
  bytes[..].copy_from(read_bytes(edit from, 32))
  Input { path, digest: Digest { bytes } }
}

fn read_variable(edit from: Cursor) -> Variable {
  claim if succeeds { old from.rest == encoded_variable(result) + from.rest }
  claim every variable: Variable {
    if (old from.rest).starts_with(encoded_variable(variable)) { succeeds and result == variable }
  }

  name = read_text(edit from)
  Variable { name, value: read_text(edit from) }
}

fn read_texts(edit from: Cursor) -> List<Text> {
  claim if succeeds { old from.rest == encoded_texts(result) + from.rest }
  claim every original: List<Text> {
    if (old from.rest).starts_with(encoded_texts(original)) { succeeds and result == original }
  }

  count = read_size(edit from)
  spec start = from.rest
  var texts = List<Text>()
  for i in 0..count {
    invariant i + from.rest.size <= start.size
    invariant texts.size == i and start == texts.flat_map(text => encoded_text(text)) + from.rest
    invariant every original: List<Text> {
      if (old from.rest).starts_with(encoded_texts(original)) {
        original.size == count
          and texts == original[..i]
          and from.rest.starts_with(original[i..].flat_map(text => encoded_text(text)))
      }
    }

    texts.push(read_text(edit from))
  }

  texts
}

fn read_inputs(edit from: Cursor) -> List<Input> {
  claim if succeeds { old from.rest == encoded_inputs(result) + from.rest }
  claim every original: List<Input> {
    if (old from.rest).starts_with(encoded_inputs(original)) { succeeds and result == original }
  }

  count = read_size(edit from)
  spec start = from.rest
  var inputs = List<Input>()
  for i in 0..count {
    invariant inputs.size == i
      and start == inputs.flat_map(input => encoded_input(input)) + from.rest
    invariant every original: List<Input> {
      if (old from.rest).starts_with(encoded_inputs(original)) {
        original.size == count
          and inputs == original[..i]
          and from.rest.starts_with(original[i..].flat_map(input => encoded_input(input)))
      }
    }

    inputs.push(read_input(edit from))
  }

  inputs
}

fn read_variables(edit from: Cursor) -> List<Variable> {
  claim if succeeds { old from.rest == encoded_variables(result) + from.rest }
  claim every original: List<Variable> {
    if (old from.rest).starts_with(encoded_variables(original)) { succeeds and result == original }
  }

  count = read_size(edit from)
  spec start = from.rest
  var variables = List<Variable>()
  for i in 0..count {
    invariant variables.size == i
      and start == variables.flat_map(variable => encoded_variable(variable)) + from.rest
    invariant every original: List<Variable> {
      if (old from.rest).starts_with(encoded_variables(original)) {
        original.size == count
          and variables == original[..i]
          and from.rest.starts_with(original[i..].flat_map(variable => encoded_variable(variable)))
      }
    }

    variables.push(read_variable(edit from))
  }

  variables
}
