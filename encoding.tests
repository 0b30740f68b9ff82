// The format, and the round trip through it.

with actionkeys

// Every stored key depends on these bytes, so a change to them needs a new version in the header.
test "the format, worked by hand" {
  expect sample_description().encode() == concat([
    "actionkeys 1\n",
    concat([size(2), size(2), "cc", size(0)]),
    concat([size(1), size(3), "a.c", sha256.sha256("abc")]),
    concat([size(1), size(2), "TZ", size(2), [0xc3, 0xa9]]),
    concat([size(3), "gcc"]),
    concat([size(1), size(3), "a.o"]),
    concat([size(1), size(4), "HOME"]),
  ])
}

test "the format with folders, worked by hand" {
  bytes = concat([
    "actionkeys 1 with folders\n",
    concat([size(2), size(1), ".", size(3), "inc"]),
    concat([size(1), size(2), "cc"]),
    concat([size(1), size(5), "inc/a", sha256.sha256("abc")]),
    concat([size(0), size(3), "gcc", size(0), size(0)]),
  ])

  description = Description.decode(bytes)
  expect description.folders == [".", "inc"] and description.command == ["cc"]
  expect description.encode() == bytes
  for end in 0..folders_header.size {
    expect Description.decode(bytes[..end]) fails :unknown_format
  }

  for end in folders_header.size..bytes.size {
    expect Description.decode(bytes[..end]) fails :truncated
  }
}

test "a stored description gives back the same key, and is still flagged" {
  key = sample_description().key()
  stored = Description.decode(key.description.encode()).key()
  expect stored == key
  expect not stored.is_shareable()
}

test "decoding undoes encoding" (
  command: List<Text>,
  toolchain: Text,
  paths: List<Text>,
  env: Map<Text, Text>,
) {
  for path in paths { Files.write(path, path) }
  var variables = env.map((name, value) => Variable { name, value })
  while Action.new(command, toolchain, paths, variables, paths) fails InvalidName(e) {
    expect e.name == "" or e.name.contains("=") or e.name.contains("\0")
    variables.retain(variable => variable.name != e.name)
  }

  var outputs = paths
  while Action.new(command, toolchain, paths, variables, outputs) fails InvalidOutput(e) {
    cleaned = clean_path(e.path)
    expect cleaned is "." | "/" | ".." or cleaned.ends_with("/..")
    outputs.retain(path => path != e.path)
  }

  var inputs = paths
  while Action.new(command, toolchain, inputs, variables, outputs) fails InvalidInput(e) {
    expect e.path.ends_with("/") or e.path.ends_with("/.")
    inputs.retain(path => path != e.path)
  }

  description = describe(Action.new(command, toolchain, inputs, variables, outputs))
  expect Description.decode(description.encode()) == description
}
