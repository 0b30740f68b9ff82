// Declares folders on a real disk, whose links, pipes and odd names the fake one only imitates.
import actionkeys { Action, ActionKey, Digest, Files, UnreadableInput, Workspace }
import file_details
import grants
import io
import system
import ./checks { check }
import ./deep_links

const file_count = 50_000

fn main() {
  io.with_temp_folder(folder => {
    root: Path = "{folder}/project"
    for name in ["include", "third", "large"] { io.make_folders("{root}/{name}") }
    io.make_folders("{folder}/outside")
    io.save("{root}/include/a.h", "a")
    io.save("{root}/third/config.h", "one")
    with Files = Workspace.new(grants.readable(root)) {
      check_links(root)
      check_faults(root)
      check_way_back_in(root)
      check_order_of_faults(root)
      check_outputs(root)
      check_odd_names(root)
      check_long_paths(root)
      check_no_room_for_a_name(root)
      check_large_folder(root)
    }
  })
}

fn check_links(root: Path) {
  file_details.make_symlink("a.h", "{root}/include/l.h")
  file_details.make_symlink("../third", "{root}/include/t")
  expected: List<(Text, Digest)> = [
    ("include/a.h", Digest.of("a")),
    ("include/l.h", Digest.of("a")),
    ("include/t/config.h", Digest.of("one")),
  ]

  check(inputs_of("include") == expected, "the links give the wrong inputs")
}

fn check_faults(root: Path) {
  at: Path = "{root}/include/x"
  file_details.make_pipe("{root}/pipe", 0o644)
  faults: List<(Path, system.FsError)> = [
    ("nothing", :missing),
    ("../pipe", :not_file),
    ("../../outside", :denied),
    ("x", :invalid),
  ]
  for (target, reason) in faults {
    file_details.make_symlink(target, at)
    fault = UnreadableInput { path: "include/x", reason }
    check(fault_in("include") == fault, "a link gives the wrong fault")
    io.remove(at)
  }

  io.rename("{root}/pipe", at)
  check(
    fault_in("include") == UnreadableInput { path: "include/x", reason: :not_file },
    "a pipe gives the wrong fault",
  )
}

// A link may name the workspace by its real path, but can't step out of it and back in.
fn check_way_back_in(root: Path) {
  for name in ["inc", "lib"] { io.make_folders("{root}/{name}") }
  io.save("{root}/lib/a.h", "a")
  link: Path = "{root}/inc/t"
  file_details.make_symlink("../../project/lib", link)
  fault = UnreadableInput { path: "inc/t", reason: :denied }
  check(fault_in("inc") == fault, "a link that leads out and back in isn't refused")
  io.remove(link)

  file_details.make_symlink(system.any_path(io.real_path("{root}/lib")), link)
  check(inputs_of("inc") == [("inc/t/a.h", Digest.of("a"))], "an absolute link isn't followed")
  expected = "d122e897ac58edde510f753138623b35da3d9f177accca311f9dc0122fc01ca7"
  check("{key_of("inc")}" == expected, "an absolute link gives the wrong key")
  io.remove_tree("{root}/inc")
}

// A loop is met while listing, and a broken link only when it's read.
fn check_order_of_faults(root: Path) {
  io.make_folders("{root}/inc")
  file_details.make_symlink("nothing", "{root}/inc/a.h")
  file_details.make_symlink("z", "{root}/inc/z")
  looping = UnreadableInput { path: "inc/z", reason: :invalid }
  check(fault_in("inc") == looping, "a loop isn't reported before a broken link")
  io.remove("{root}/inc/z")
  broken = UnreadableInput { path: "inc/a.h", reason: :missing }
  check(fault_in("inc") == broken, "a broken link isn't reported")
}

fn check_outputs(root: Path) {
  built: Path = "{root}/built"
  io.make_folders("{built}/out/sub")
  for name in ["m.c", "m.o"] { io.save("{built}/{name}", name) }
  io.save("{built}/out/sub/b.o", "b")
  file_details.make_pipe("{built}/out/p", 0o644)
  file_details.make_symlink(".", "{built}/out/y")
  file_details.make_pipe("{built}/pipe", 0o644)
  file_details.make_symlink("pipe", "{built}/to_pipe")
  file_details.make_symlink("nothing", "{built}/broken")
  outputs = ["m.o", "out", "pipe", "broken", "to_pipe"].map(name => "built/{name}")
  check(
    inputs_of("built", outputs) == [("built/m.c", Digest.of("m.c"))],
    "the outputs aren't passed over",
  )
}

// Two names that aren't UTF-8 mustn't become one.
fn check_odd_names(root: Path) {
  names = [[u8(0xfe)], [u8(0xff)]].map(name => system.decode_file_name(name))
  io.make_folders("{root}/odd")
  for name in names { io.save("{root}/odd/{name}", name) }
  check(
    inputs_of("odd") == names.map(name => ("odd/{name}", Digest.of(name))),
    "the odd names give the wrong inputs",
  )
}

// A link is followed however little room is left in its path, so long as its files' paths fit.
fn check_long_paths(root: Path) {
  io.make_folders("{root}/one")
  io.save("{root}/one/a", "a")
  to_files = [0, 1, 2, 256, 257].map(room => deep_links.make(root, "one/a", room))
  to_folders = [3, 255, 258].map(room => deep_links.make(root, "one", room))
  paths = (to_files + to_folders.map(link => "{link}/a")).sorted()
  check(
    inputs_of("deep") == paths.map(path => (path, Digest.of("a"))),
    "the long paths give the wrong inputs",
  )

  // One that doesn't fit ends the walk, so it's reported before an earlier file is read.
  file_details.make_symlink("nothing", "{root}/deep/a")
  path = deep_links.make(root, "one", room: -1)
  check(
    fault_in("deep") == UnreadableInput { path, reason: :invalid },
    "a path that's too long isn't refused",
  )

  io.remove_tree("{root}/deep")
}

// Without room for a slash and a name, a link to a folder can't be told from one to a pipe.
fn check_no_room_for_a_name(root: Path) {
  io.make_folders("{root}/empty")
  for room in [0, 1] {
    fault = UnreadableInput { path: deep_links.make(root, "empty", room), reason: :is_folder }
    check(fault_in("deep") == fault, "a link with no room below it doesn't count as a file")
    io.remove_tree("{root}/deep")
  }

  _ = deep_links.make(root, "empty", room: 2)
  check(inputs_of("deep") == [], "a link to an empty folder gives inputs")
  expected = "49fca7b5319aa0263420b091810fdfb358e5c018a0c1eb72f50ce12d24b99a00"
  check("{key_of("deep")}" == expected, "a link to an empty folder gives the wrong key")
}

fn check_large_folder(root: Path) {
  names = List.filled_by(file_count, i => "header{i}.h")
  for name in names { io.save("{root}/large/{name}", name, durable: false) }
  expected = names.sorted().map(name => ("large/{name}", Digest.of(name)))
  check(inputs_of("large") == expected, "the large folder gives the wrong inputs")

  outputs = expected[1..].map(((path, _)) => path)
  check(inputs_of("large", outputs) == expected[..1], "many outputs aren't passed over")

  for name in ["x", "y"] { file_details.make_symlink(".", "{root}/large/{name}") }
  check(
    fault_in("large") == UnreadableInput { path: "large/x/x", reason: :invalid },
    "the loop isn't refused",
  )
}

fn key_of(folder: Text, outputs: [Text] = []) -> ActionKey {
  actionkeys.derive(Action.new(["cc"], "gcc", outputs: outputs, folders: [folder])).key
}

fn inputs_of(folder: Text, outputs: [Text] = []) -> List<(Text, Digest)> {
  key_of(folder, outputs).description.inputs.map(input => (input.path, input.digest))
}

fn fault_in(folder: Text) -> UnreadableInput? {
  _ = inputs_of(folder) catch UnreadableInput(e) { return e }
  none
}
