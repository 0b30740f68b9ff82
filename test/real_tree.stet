// Declares folders on a real disk, whose links, pipes and odd names the fake one only imitates.
import actionkeys { Action, Digest, Files, UnreadableInput, Workspace }
import file_details
import grants
import io
import system
import ./checks { check }
import ./deep_links

const file_count = 50_000

fn main() {
  io.with_temp_folder(folder => {
    root: Path = "{folder}/project"
    for name in ["include", "third", "large"] { io.make_folders("{root}/{name}") }
    io.make_folders("{folder}/outside")
    io.save("{root}/include/a.h", "a")
    io.save("{root}/third/config.h", "one")
    with Files = Workspace.new(grants.readable(root)) {
      check_links(root)
      check_faults(root)
      check_outputs(root)
      check_odd_names(root)
      check_long_paths(root)
      check_large_folder(root)
    }
  })
}

fn check_links(root: Path) {
  file_details.make_symlink("a.h", "{root}/include/l.h")
  file_details.make_symlink("../third", "{root}/include/t")
  expected: List<(Text, Digest)> = [
    ("include/a.h", Digest.of("a")),
    ("include/l.h", Digest.of("a")),
    ("include/t/config.h", Digest.of("one")),
  ]

  check(inputs_of("include") == expected, "the links give the wrong inputs")
}

fn check_faults(root: Path) {
  at: Path = "{root}/include/x"
  file_details.make_pipe("{root}/pipe", 0o644)
  faults: List<(Path, system.FsError)> = [
    ("nothing", :missing),
    ("../pipe", :not_file),
    ("../../outside", :denied),
    ("x", :invalid),
  ]
  for (target, reason) in faults {
    file_details.make_symlink(target, at)
    fault = UnreadableInput { path: "include/x", reason }
    check(fault_in("include") == fault, "a link gives the wrong fault")
    io.remove(at)
  }

  io.rename("{root}/pipe", at)
  check(
    fault_in("include") == UnreadableInput { path: "include/x", reason: :not_file },
    "a pipe gives the wrong fault",
  )
}

fn check_outputs(root: Path) {
  built: Path = "{root}/built"
  io.make_folders("{built}/out/sub")
  for name in ["m.c", "m.o"] { io.save("{built}/{name}", name) }
  io.save("{built}/out/sub/b.o", "b")
  file_details.make_pipe("{built}/out/p", 0o644)
  file_details.make_symlink(".", "{built}/out/y")
  file_details.make_pipe("{built}/pipe", 0o644)
  file_details.make_symlink("pipe", "{built}/to_pipe")
  file_details.make_symlink("nothing", "{built}/broken")
  outputs = ["m.o", "out", "pipe", "broken", "to_pipe"].map(name => "built/{name}")
  check(
    inputs_of("built", outputs) == [("built/m.c", Digest.of("m.c"))],
    "the outputs aren't passed over",
  )
}

// Two names that aren't UTF-8 mustn't become one.
fn check_odd_names(root: Path) {
  names = [[u8(0xfe)], [u8(0xff)]].map(name => system.decode_file_name(name))
  io.make_folders("{root}/odd")
  for name in names { io.save("{root}/odd/{name}", name) }
  check(
    inputs_of("odd") == names.map(name => ("odd/{name}", Digest.of(name))),
    "the odd names give the wrong inputs",
  )
}

// A link is followed however little room is left in its path, so long as its files' paths fit.
fn check_long_paths(root: Path) {
  io.make_folders("{root}/one")
  io.save("{root}/one/a", "a")
  to_files = [0, 1, 2, 256, 257].map(room => deep_links.make(root, "one/a", room))
  to_folders = [3, 255, 258].map(room => deep_links.make(root, "one", room))
  paths = (to_files + to_folders.map(link => "{link}/a")).sorted()
  check(
    inputs_of("deep") == paths.map(path => (path, Digest.of("a"))),
    "the long paths give the wrong inputs",
  )

  // One that doesn't fit ends the walk, so it's reported before an earlier file is read.
  file_details.make_symlink("nothing", "{root}/deep/a")
  path = deep_links.make(root, "one", room: -1)
  check(
    fault_in("deep") == UnreadableInput { path, reason: :invalid },
    "a path that's too long isn't refused",
  )
}

fn check_large_folder(root: Path) {
  names = List.filled_by(file_count, i => "header{i}.h")
  for name in names { io.save("{root}/large/{name}", name, durable: false) }
  expected = names.sorted().map(name => ("large/{name}", Digest.of(name)))
  check(inputs_of("large") == expected, "the large folder gives the wrong inputs")

  outputs = expected[1..].map(((path, _)) => path)
  check(inputs_of("large", outputs) == expected[..1], "many outputs aren't passed over")

  for name in ["x", "y"] { file_details.make_symlink(".", "{root}/large/{name}") }
  check(
    fault_in("large") == UnreadableInput { path: "large/x/x", reason: :invalid },
    "the loop isn't refused",
  )
}

fn inputs_of(folder: Text, outputs: [Text] = []) -> List<(Text, Digest)> {
  key = actionkeys.derive(Action.new(["cc"], "gcc", outputs: outputs, folders: [folder])).key
  key.description.inputs.map(input => (input.path, input.digest))
}

fn fault_in(folder: Text) -> UnreadableInput? {
  _ = inputs_of(folder) catch UnreadableInput(e) { return e }
  none
}
