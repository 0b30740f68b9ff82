// Makes the same files in the shipped fakes and on a disk, and compares their answers.
import actionkeys { Files, Workspace }
import file_details
import grants
import io
import system { FakeDisk }

with actionkeys
with Fs, Disk, FileInfo, FileControl = FakeDisk.new()

// One of these begins like the other.
type Name = a | ab
type Node { path: (Name, Name?, Name?), is_folder: Bool, is_readable: Bool }

// Makes a node in both, unless something on the disk is in its way.
fn add(node: Node) {
  names = [some(node.path.0), node.path.1, node.path.2].filter_map(name => name?.name)
  path = names.join("/")
  on_disk = system.any_path("project/{path}")
  is_below_file = Disk.files.any((file, _) => "project/{path}".starts_with("{file}/"))
  if is_below_file or io.exists(on_disk) { return }
  if node.is_folder {
    io.make_folders(on_disk)
    Files.make_folder(path)
  } else {
    Disk.write_file("project/{path}", path)
    Files.write(path, path)
  }

  if not node.is_readable {
    file_details.chmod(on_disk, 0o300)
    Files.make_unreadable(path, :denied)
  }
}

fn answers_for(path: Str) -> (Files.digest, Files.list) {
  var listing = Files.list(path)
  if edit listing is :found(entries) { entries.sort_by(entry => entry.name[..]) }
  (Files.digest(path), listing)
}

test "the fakes give the disk's digest, listing or reason for every path" (nodes: List<Node>) {
  io.make_folders("project")
  for node in nodes { add(node) }

  names: List<Text> = Name.all.map(name => copy name.name)
  var paths = names
  for _ in 0..3 {
    paths = names + paths.flat_map(path => names.map(name => "{path}/{name}"))
  }

  for path in paths + ["."] {
    expected = with Files = Workspace.new(grants.readable("project")) { answers_for(path) }
    expect (path, answers_for(path)) == (path, expected)
  }
}
