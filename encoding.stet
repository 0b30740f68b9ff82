// The canonical encoding of a description, which is what a key is the digest of.
//
// It's a header, and then each field in order. A text or a list begins with its size, as eight
// big-endian bytes, so that no byte of one value can pass for part of the next.
//
// A description with folders has a header of its own, which the folders follow. One without them
// has no trace of that field, and has to stay that way for stored keys to stay valid.

part of actionkeys

// Any change to the encoding needs a new version here, so that old keys can't match new ones.
const header = "actionkeys 1\n"
const folders_header = "actionkeys 1 with folders\n"

pub spec fn encoding_of(description: Description) -> [u8] {
  encoded_start(description.folders)
    + encoded_texts(description.command)
    + encoded_inputs(description.inputs)
    + encoded_variables(description.env)
    + encoded_text(description.toolchain)
    + encoded_texts(description.outputs)
    + encoded_texts(description.escapes)
}

spec fn encoded_start(folders: [Text]) -> [u8] {
  if folders.size == 0 { header.bytes } else { folders_header.bytes + encoded_texts(folders) }
}

spec fn encoded_text(text: Str) -> [u8] { big_endian_bytes(text.size, 8) + text.bytes }

spec fn encoded_texts(texts: [Text]) -> [u8] {
  big_endian_bytes(texts.size, 8) + texts.flat_map(text => encoded_text(text))
}

spec fn encoded_input(input: Input) -> [u8] { encoded_text(input.path) + input.digest.bytes[..] }

spec fn encoded_inputs(inputs: [Input]) -> [u8] {
  big_endian_bytes(inputs.size, 8) + inputs.flat_map(input => encoded_input(input))
}

spec fn encoded_variable(variable: Variable) -> [u8] {
  encoded_text(variable.name) + encoded_text(variable.value)
}

spec fn encoded_variables(variables: [Variable]) -> [u8] {
  big_endian_bytes(variables.size, 8) + variables.flat_map(variable => encoded_variable(variable))
}

// Returns the canonical encoding. It holds the values of the declared variables in the clear.
pub fn Description.encode(self) -> List<u8> {
  claim result == encoding_of(self)

  var out = List<u8>()
  put_start(edit out, @folders)
  put_texts(edit out, @command)
  put_inputs(edit out, @inputs)
  put_variables(edit out, @env)
  put_text(edit out, @toolchain)
  put_texts(edit out, @outputs)
  put_texts(edit out, @escapes)
  out
}

fn put_start(edit out: List<u8>, folders: [Text]) {
  claim out == old out + encoded_start(folders)

  if folders.is_empty() {
    out.extend(header)
  } else {
    out.extend(folders_header)
    put_texts(edit out, folders)
  }
}

fn put_text(edit out: List<u8>, text: Str) {
  claim out == old out + encoded_text(text)

  out.put_be64(u64(text.size))
  out.extend(text)
}

fn put_texts(edit out: List<u8>, texts: [Text]) {
  claim out == old out + encoded_texts(texts)

  out.put_be64(u64(texts.size))
  for text in texts { put_text(edit out, text) }
}

fn put_inputs(edit out: List<u8>, inputs: [Input]) {
  claim out == old out + encoded_inputs(inputs)

  out.put_be64(u64(inputs.size))
  for input in inputs {
    put_text(edit out, input.path)
    out.extend(input.digest.bytes)
  }
}

fn put_variables(edit out: List<u8>, variables: [Variable]) {
  claim out == old out + encoded_variables(variables)

  out.put_be64(u64(variables.size))
  for variable in variables {
    put_text(edit out, variable.name)
    put_text(edit out, variable.value)
  }
}
