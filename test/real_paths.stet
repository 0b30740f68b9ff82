// Tries every short path on a real folder with links in it, and lets the system say which file each
// one names. The claims about paths rest on what we believe about that, and the tests on a fake.
import actionkeys { Action, Digest, Files, InvalidInput, UnreadableInput, Workspace }
import file_details
import grants
import io
import system
import ./checks { check }

const names: List<Text> = ["", ".", "..", "a.c", "src", "in", "out", "project"]
const outside = "a file that's outside the workspace"

fn main() {
  io.with_temp_folder(folder => {
    io.make_folders("{folder}/project/src/deep/src")
    io.save("{folder}/a.c", outside)
    io.save("{folder}/project/a.c", "top")
    io.save("{folder}/project/src/a.c", "in src")
    io.save("{folder}/project/src/deep/a.c", "in deep")
    file_details.make_symlink("src/deep", "{folder}/project/in")
    file_details.make_symlink("..", "{folder}/project/out")

    root = system.any_path("{folder}/project").display()
    var paths = names
    for _ in 0..4 {
      paths = names + paths.flat_map(path => names.map(name => "{path}/{name}"))
    }

    with Files = Workspace.new(grants.readable("{folder}/project")) {
      for path in paths { check_path(root, path) }

      // The checks would be empty if the folder had nothing to read.
      check(answer_for("./in//a.c") == :found(Digest.of("in deep")), "./in//a.c isn't read")
    }
  })
}

fn check_path(root: Str, path: Text) {
  contents = contents_at(root, path)
  action = Action.new(["cc"], "gcc 13", [path]) catch InvalidInput(_) {
    check(contents is none, "{path} is refused, though the system can read it")
    return
  }

  cleaned = action.inputs[0]
  check(contents_at(root, cleaned) == contents, "{path} names another file once it's cleaned")

  answer = answer_for(path)
  expected = expected_answer(root, cleaned)
  check(answer == expected, "{path} gives {answer}, and should give {expected}")

  :found(digest) = answer else return
  check(digest != Digest.of(outside), "{path} leaves the workspace")
  check(contents.map(bytes => Digest.of(bytes)) == digest, "{path} has the wrong digest")
}

// Has the system follow a clean path, and looks where it has got to before each step.
fn expected_answer(root: Str, path: Str) -> Files.digest {
  if path.starts_with("/") { return :failed(:invalid) }
  var walked: Text = root

  // For each step that no ".." has undone yet, whether it was into a link.
  var were_links = List<Bool>()
  for name in path.split('/') {
    if not io.exists(system.any_path(walked)) { break }
    if name == ".." and were_links.last() == true { return :failed(:invalid) }
    if is_same_place(walked, "{root}/..") { return :failed(:denied) }
    if name == ".." and is_same_place(walked, root) { return :failed(:invalid) }
    walked.add("/{name}")
    if name == ".." { _ = were_links.pop() } else { were_links.push(is_link(walked)) }
  }

  if is_same_place(walked, "{root}/..") { return :failed(:denied) }
  contents = io.read(system.any_path(walked)) catch e { return :failed(e.reason) }
  :found(Digest.of(contents))
}

fn is_link(path: Str) -> Bool {
  file_details.metadata(system.any_path(path), follow: false)?.kind == :link
}

fn is_same_place(a: Str, b: Str) -> Bool {
  io.stat(system.any_path(a)) is some(one)
    and io.stat(system.any_path(b)) is some(other)
    and one.is_same_file(other)
}

fn contents_at(root: Str, path: Str) -> List<u8>? {
  io.read(system.any_path("{root}/{path}")) catch e {
    if e.reason is :missing | :is_folder | :not_folder { return none }
    fail e
  }
}

fn answer_for(path: Text) -> Files.digest {
  action = Action.new(["cc"], "gcc 13", [path])
  plan = actionkeys.derive(action) catch UnreadableInput(e) { return :failed(e.reason) }
  :found(plan.key.description.inputs[0].digest)
}
