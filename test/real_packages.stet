// Derives the key of 14 packages that each link to all those before them, on a real disk.
// The work that this takes is counted in tests/linked_packages.tests.
import actionkeys { Action, ActionKey, Files, UnreadableInput, Workspace }
import file_details
import grants
import io
import system
import ./checks { check }

const expected_key = "91c24eac35687944b9ea48155e112877ba1c8c4931dda516d0e6ebec189e88eb"

fn main() {
  io.with_temp_folder(root => {
    make_packages(root, 14)
    with Files = Workspace.new(grants.readable(root)) {
      key = packages_key()
      check(key.description.inputs.size == 16_383, "the inputs are wrong")
      check("{key}" == expected_key, "the key is wrong")

      file_details.make_symlink(".", "{root}/packages/p14/self")
      _ = packages_key() catch UnreadableInput(e) {
        if e.path == "packages/p14/self/self" and e.reason == :invalid { return }
        fail e
      }

      panic("the loop isn't refused")
    }
  })
}

fn make_packages(root: Path, count: Int) {
  names = List.filled_by(count, i => "p{(i + 1).zero_pad(2)}")
  for i, name in names {
    folder: Path = "{root}/packages/{name}"
    io.make_folders("{folder}/node_modules")
    io.save("{folder}/index.js", name, durable: false)
    for earlier in names[..i] {
      target = system.any_path("../../{earlier}")
      file_details.make_symlink(target, "{folder}/node_modules/{earlier}")
    }
  }
}

fn packages_key() -> ActionKey {
  actionkeys.derive(Action.new(["cc"], "gcc", folders: ["packages"])).key
}
