// Derives a key from real files, for an action with many inputs and one that's large.
import actionkeys { Action, Description, Digest, Files, Variable, Workspace }
import grants
import io
import ./checks { check }

const input_count = 20_000

fn main() {
  io.with_temp_folder(folder => {
    large = List.filled_by(64 << 20, i => u8(i % 251))
    io.save("{folder}/large.bin", large, durable: false)
    names = List.filled_by(input_count, i => "source{i}.c")
    for name in names { io.save("{folder}/{name}", name, durable: false) }

    env = names.map(name => Variable { name, value: name })
    action = Action.new(names, "gcc 13", names + ["large.bin"], env, outputs: names)
    with Files = Workspace.new(grants.readable(folder)) {
      first = actionkeys.derive(action).key
      check(
        first.description.inputs[0].digest == Digest.of(large),
        "the large file's digest is wrong",
      )
      check(
        Description.decode(first.description.encode()).key() == first,
        "the round trip is wrong",
      )

      io.save("{folder}/source9999.c", "edited", durable: false)
      second = actionkeys.derive(action).key
      check(second.digest != first.digest, "the key after an edit is wrong")
      change = second.first_change_since(first)
      check(change == :input("source9999.c", :changed), "the explanation is wrong")
    }
  })
}
