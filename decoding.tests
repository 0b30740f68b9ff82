// What the decoder accepts and refuses.

with actionkeys

test "an encoding that's cut short or added to is refused" {
  bytes = sample_description().encode()
  for end in 0..header.size {
    expect Description.decode(bytes[..end]) fails :unknown_format
  }

  for end in header.size..bytes.size { expect Description.decode(bytes[..end]) fails :truncated }
  expect Description.decode(bytes + [0]) fails :trailing_bytes
}

test "a huge size is refused without being allocated" {
  huge = each(u64(1) << 40, 0xffff_ffff_ffff_ffff).be_bytes()
  expect Description.decode(concat([header, huge])) fails :truncated
  expect Description.decode(concat([header, size(1), huge])) fails :truncated
}

test "another version, and text that isn't UTF-8, are refused" {
  bytes = sample_description().encode()
  expect Description.decode(bytes.replace("actionkeys 1", "actionkeys 2")) fails :unknown_format
  expect Description.decode(bytes.replace("gcc", [0xff, 0xff, 0xff])) fails :not_utf8
  expect "{DecodeError.not_utf8}" == "can't decode the description: a text in it isn't UTF-8"
}

test "a list that's out of order or has a repeat is refused" {
  Files.write("in1", "")
  Files.write("in2", "")
  env = [Variable { name: "var1", value: "a" }, Variable { name: "var2", value: "b" }]
  var action = Action.new(["cc"], "gcc", ["in1", "in2"], env, ["out1", "out2"])
  action.allow_undeclared("escape1", none)
  action.allow_undeclared("escape2", none)

  list = each("in", "var", "out", "escape")
  bytes = describe(action).encode().replace("{list}1", "{list}{each(2, 3)}")
  expect Description.decode(bytes) fails :out_of_order
}

// Encodes a description with these parts, whether or not an action could give it.
fn forged(
  inputs: [Text] = [],
  env: [Text] = [],
  outputs: [Text] = [],
  escapes: [Text] = [],
  folders: [Text] = [],
) -> List<u8> {
  var out = List<u8>()
  put_start(edit out, folders)
  put_texts(edit out, ["cc"])
  put_inputs(edit out, inputs.map(path => Input { path, digest: Digest.of("") }))
  put_variables(edit out, env.map(name => Variable { name, value: "" }))
  put_text(edit out, "gcc")
  put_texts(edit out, outputs)
  put_texts(edit out, escapes)
  out
}

test "a path that no action could have is refused" {
  path: Text = each("./a//b", "", "./a", "a//b", "a/", "a/.", "//", "//a", "/.", "./")
  expect Description.decode(forged(inputs: [path, "z"])) fails :unclean_path
  expect Description.decode(forged(outputs: [path, "z"])) fails :unclean_path
  expect Description.decode(forged(folders: [path, "z"])) fails :unclean_path
}

test "a path that's odd but clean is accepted" {
  path: Text = each("../a", "/a/b", ".a/...", " ")
  description = Description.decode(forged(inputs: [path], outputs: [path]))
  expect description.inputs[0].path == path and description.outputs == [path]
}

test "a clean path that doesn't end in a name is accepted as an input, and not as an output" {
  path: Text = each(".", "/", "..", "../a/..")
  expect Description.decode(forged(inputs: [path])).inputs[0].path == path
  expect Description.decode(forged(outputs: [path, "z"])) fails :invalid_output
}

test "a name that's both declared and escaped is refused" {
  env: List<Text> = ["B", "D", "F"]
  name = env[each(0..3)]
  expect Description.decode(forged(env: env, escapes: ["A", name, "G"])) fails :declared_escape
  expect Description.decode(forged(env: env, escapes: ["A", "BB", "E", "G"])).escapes.size == 4
}

test "a name that no action could have is refused" {
  name: Text = each("", "A=B", "A\0B")
  expect Description.decode(forged(env: [name, "Z"])) fails :invalid_name
  expect Description.decode(forged(escapes: [name, "Z"])) fails :invalid_name
}

test "of several faults, the one that's checked first is given" {
  outputs: List<Text> = [".."]
  names: List<Text> = ["A=B"]
  every_fault = forged(["./a"], names, outputs, escapes: names, folders: ["b", "a"])
  expect Description.decode(every_fault + [0]) fails :trailing_bytes
  expect Description.decode(every_fault) fails :out_of_order
  expect Description.decode(forged(["./a"], names, outputs, escapes: names)) fails :unclean_path
  expect Description.decode(forged([], names, outputs, escapes: names)) fails :declared_escape
  expect Description.decode(forged([], names, outputs)) fails :invalid_name
  expect Description.decode(forged([], [], outputs)) fails :invalid_output
  expect "{Description.decode(forged()).key()}"
    == "6953f9ba49c1d087d303fff200df0ac4950902907d634d5efd46bc90b04cd061"
}

test "an encoding stops decoding once a name or an output in it is made bad" {
  var action = Action.new(["cc"], "gcc", env: [Variable { name: "AxB", value: "" }], outputs: ["y"])
  action.allow_undeclared("CxD", none)
  bytes = describe(action).encode()
  expect Description.decode(bytes) == describe(action)
  expect Description.decode(bytes.replace("AxB", "A=B")) fails :invalid_name
  expect Description.decode(bytes.replace("CxD", "C=D")) fails :invalid_name
  expect Description.decode(
    bytes.replace(concat([size(1), "y"]), concat([size(1), "."]))
  ) fails :invalid_output
}

test "folders that are out of order or repeated are refused" {
  expect Description.decode(forged(folders: ["b", each("a", "b")])) fails :out_of_order
}

test "a description with no folders has no second encoding" {
  bytes = concat([folders_header, size(0), forged()[header.size..]])
  expect Description.decode(bytes) fails :unknown_format
}

test "stored descriptions with and without folders can be compared" {
  without = Description.decode(forged(inputs: ["a.c"])).key()
  with_folders = Description.decode(forged(folders: ["inc", "lib"])).key()
  expect with_folders.first_change_since(without) == :folder("inc", :added)
  expect without.first_change_since(with_folders) == :folder("inc", :removed)
}
