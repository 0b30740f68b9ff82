// Folders of packages that link to each other. The system has to follow every link in a path for
// each call, so the number of calls is what makes a key slow.
import actionkeys { Files, UnreadableInput, Workspace }
import file_details
import grants
import io
import system { FakeDisk }
import ./helpers { Rule, explained }

with Fs, Disk, FileInfo, FileControl = FakeDisk.new()
with Files = Workspace.new(grants.readable("project"))

const packages = Rule { folders: ["packages"] }

fn name_of(package: Int) -> Text { "p{package.zero_pad(2)}" }

fn add_package(package: Int) {
  Disk.write_file("project/packages/{name_of(package)}/index.js", name_of(package))
}

fn add_link(from: Int, to: Int) {
  folder: Path = "project/packages/{name_of(from)}/node_modules"
  io.make_folders(folder)
  file_details.make_symlink(system.any_path("../../{name_of(to)}"), "{folder}/{name_of(to)}")
}

// Each of these links to all those before it.
fn add_packages(count: Int) {
  for package in 1..=count {
    add_package(package)
    for earlier in 1..package { add_link(package, earlier) }
  }
}

fn disk_calls() -> Int {
  listings = Fs.list.calls.size + Fs.list_with_stat.calls.size
  listings + Fs.stat_path.calls.size + Disk.open.calls.size
}

test "a key for linked packages takes a few calls for each input" {
  add_packages(8)
  before = disk_calls()
  expect packages.key().description.inputs.size == 255
  expect disk_calls() - before <= 7 * 255
}

test "refusing a loop in the last package takes a few calls for each path that comes before it" {
  add_packages(8)
  file_details.make_symlink(".", "project/packages/p08/self")
  before = disk_calls()
  expect packages.key() fails UnreadableInput { path: "packages/p08/self/self", reason: :invalid }
  expect disk_calls() - before <= 6 * (255 + 128)
}

type Package = Int where 1 <= it <= 7

test "a folder takes four calls at most, however many links lead to it or files are in it" (
  links: List<(Package, Package)>,
  extra_files: List<Package>,
) {
  for package in 1..=7 { add_package(package) }
  for (from, to) in Set.of(links.map(((a, b)) => (max(a, b), min(a, b)))) {
    if from != to { add_link(from, to) }
  }

  for i, package in extra_files.first_items(20) {
    Disk.write_file("project/packages/{name_of(package)}/{i}.js", "")
  }

  before = disk_calls()
  inputs = packages.key().description.inputs.size
  expect disk_calls() - before <= 4 * Files.list.calls.size + inputs
}

test "a workspace remembers nothing from one key to the next" {
  add_packages(3)
  first = packages.key()
  Disk.write_file("project/packages/p01/new.js", "")
  second = packages.key()
  expect explained(second, first) == "the input packages/p01/new.js was added"
  expect first.description.inputs.size == 7 and second.description.inputs.size == 11
}
