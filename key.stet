// Keys, and deriving one from an action.

part of actionkeys

// A cache key. It keeps the description that it came from, so that it can explain itself.
pub type ActionKey { pub readonly digest: Digest, pub readonly description: Description }

pub ActionKey is Shown {
  fn text(self) -> Text { "{@digest}" }
}

pub fn Description.key(take self) -> ActionKey {
  claim result.description == old self
  claim result.digest == Digest.of((old self).encode())

  ActionKey { digest: Digest.of(@encode()), description: self }
}

// An action's key, and the whole environment to run it in. The key only holds if the action
// inherits no other variable.
pub type Plan { pub readonly key: ActionKey, pub readonly environment: List<Variable> }
  claim @environment == @key.description.env

// Reads an action's declared inputs, and derives its key.
pub fn derive(action: Action) -> Plan fails UnreadableInput uses Files {
  claim before Files.digest(path) { action.inputs.has(path) }
  claim fails == any Files.digest(_) returned answer { answer is not :found(_) }
  claim if succeeds { describes(result.key.description, action) }
  claim if succeeds {
    result.key.digest == Digest.of(result.key.description.encode())
  }

  claim if succeeds {
    every input in result.key.description.inputs {
      any Files.digest(path) returned answer {
        path == input.path and answer == :found(input.digest)
      }
    }
  }

  Plan { key: describe(action).key(), environment: action.env }
}
