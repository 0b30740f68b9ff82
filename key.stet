// Keys, and deriving one from an action.

part of actionkeys

// A cache key. It keeps the description that it came from, so that it can explain itself.
pub type ActionKey { pub readonly digest: Digest, pub readonly description: Description }
  // No key pairs one description's digest with another's escapes, whoever builds or changes it.
  claim @digest.bytes == sha256.sha256_of(encoding_of(@description))

// Whether the action's outputs may go to, or come from, a cache that other machines use.
pub fn ActionKey.is_shareable(self) -> Bool {
  claim result == (@description.escapes.size == 0)

  @description.escapes.is_empty()
}

// The flag is part of the text, so that it's still there when the key has become a file's name.
pub ActionKey is Shown {
  fn text(self) -> Text {
    // A cache that goes by the text alone still sees the flag, and the whole digest.
    claim result.starts_with("unsound-") == (@description.escapes.size > 0)
    claim codec.hex_decoded(result.trim_prefix("unsound-")) == some(@digest.bytes[..])

    if @is_shareable() { "{@digest}" } else { "unsound-{@digest}" }
  }
}

pub fn Description.key(take self) -> ActionKey {
  claim result.description == old self
  claim result.digest == Digest.of((old self).encode())

  ActionKey { digest: Digest.of(@encode()), description: self }
}

// An action's key, and the whole environment to run it in. The key only holds if the action
// inherits no other variable.
pub type Plan { pub readonly key: ActionKey, pub readonly environment: List<Variable> }
  claim every variable in @environment {
    @key.description.env.has(variable) or @key.description.escapes.has(variable.name)
  }

  claim every variable in @key.description.env { @environment.has(variable) }
  claim if @key.is_shareable() { @environment == @key.description.env }

  // With a name there twice, the action could see the value that its key doesn't have.
  claim @environment.all_distinct(variable => variable.name)

// Reads an action's declared inputs and what's below its folders, and derives its key. A folder
// passes over the action's own outputs.
pub fn derive(action: Action) -> Plan fails UnreadableInput uses Files {
  // What it asks: only about what was declared, or was shown by the listing of a folder that it
  // reached and isn't an output.
  claim if action.folders.size == 0 { Files.list never called }
  claim before Files.list(path) {
    action.folders.has(path) or was_found(path, true, action.outputs)
  }

  claim before Files.digest(path) {
    action.inputs.has(path) or was_found(path, false, action.outputs)
  }

  // What a build leaves in an output, however deep, is never listed or read for a folder above it.
  claim before Files.list(path) { keeps_out_of(action.outputs, path, action.folders) }
  claim before Files.digest(path) {
    action.inputs.has(path) or keeps_out_of(action.outputs, path, action.folders)
  }

  // It lists each folder once, and skips none but an output.
  claim before Files.list(path) { not was_listed(path) }
  claim if succeeds { listed_all_below(action.folders, action.outputs) }

  // It asks for each input once, and in order.
  claim if succeeds {
    Files.digest.calls.map(call => call.args.path)
      == result.key.description.inputs.map(input => input.path)
  }

  // Every listing comes before the first digest, and it asks nothing more after a bad answer.
  claim before Files.list(_) { listings_are_good() and Files.digest never called }
  claim before Files.digest(_) { listings_are_good() and digests_are_good() }

  // When it fails: exactly when it gets a bad answer. The error names the path that it asked about.
  claim succeeds == (listings_are_good() and digests_are_good())
  claim if fails UnreadableInput(e) {
    if listings_are_good() {
      last Files.digest(path) returned answer and path == e.path and answer is not :found(_)
    } else {
      last Files.list(path) returned answer and path == e.path and not is_listing(answer)
    }
  }

  // What it returns: a description of all that was declared or found, and of nothing else.
  claim if succeeds { describes(result.key.description, action) }
  claim if succeeds { has_just_the_inputs(result.key.description, action) }

  // Each input has the digest that `Files` gave for its path.
  claim if succeeds {
    every input in result.key.description.inputs {
      any Files.digest(path) returned answer {
        path == input.path and answer == :found(input.digest)
      }
    }
  }

  // The escaped variables reach the action, and any escape stops the key from being shared.
  claim if succeeds { result.environment == action.env + action.escaped_env }
  claim if succeeds { result.key.is_shareable() == action.escapes.is_empty() }

  proof escapes_only_add_new_names(action)
  Plan { key: describe(action).key(), environment: action.env + action.escaped_env }
}
