// Workspaces that were granted only a list of named files, and so can't see all of a folder.
import actionkeys { Digest, Files, UnreadableInput, Workspace }
import grants
import system { FakeDisk }
import ./helpers { Rule, digest_of }

fn sample_disk() -> FakeDisk {
  var disk = FakeDisk.new()
  disk.write_file("project/m.c", "main")
  disk.write_file("project/third/config.h", "one")
  disk.folders["project/include"] = true
  disk
}

with Fs, Disk, FileInfo, FileControl = sample_disk()

const no_folders = Rule { inputs: ["m.c"] }

fn granting(names: [Text]) -> Workspace {
  Workspace.new(grants.readable_files("project", names, max_file_bytes: 100))
}

test "a list that ends in an empty name gives no key that would miss a new header" {
  if each(false, true) { Disk.write_file("project/include/config.h", "two") }
  with Files = granting(["m.c", "include", "third", "third/config.h", ""]) {
    rule = Rule { ..no_folders, folders: ["include", "third"] }
    expect rule.key() fails UnreadableInput { path: "include", reason: :denied }
  }
}

test "odd names on the list don't grant the whole workspace, or spoil a key with no folders" {
  granted: List<Text> = each(["m.c", ""], ["m.c", "", ".", "..", "/", "a//b"])
  with Files = granting(granted) {
    expect "{no_folders.key()}"
      == "d7796f5c81bfebe047da45b3657c70bb7b48aadd18c44fa05ba99ee2adf9511b"
    rule = Rule { ..no_folders, folders: ["."] }
    expect rule.key() fails UnreadableInput { path: ".", reason: :denied }
  }
}

// A listing would leave out a file that's added later, even if all of today's are granted.
test "whatever is on the list, no folder gets a key and a granted file does" (others: List<Text>) {
  known: List<Text> = each(["m.c"], ["m.c", ".", "include", "third", "third/config.h"])
  folder: Text = each(".", "include", "third", "third/..")
  with Files = granting(others + known) {
    rule = Rule { ..no_folders, folders: [folder] }
    expect rule.key() fails UnreadableInput(e) and e.path == folder and e.reason == :denied
    expect no_folders.key().is_shareable()
  }
}

test "a folder gives no key even if it's granted with all its files, and a file in it does" {
  Disk.write_file("project/include/a.h", "a")
  with Files = granting(["include", "include/a.h"]) {
    path: Text = each("include", ".")
    rule = Rule { folders: [path] }
    expect rule.key() fails UnreadableInput(e) and e.path == path and e.reason == :denied
    expect Rule { inputs: ["include/a.h"] }.input_paths() == ["include/a.h"]
  }
}

test "a path can only step back out of a folder that's on the list" {
  Disk.write_file("project/include/a.h", "a")
  with Files = granting(["third", "m.c"]) {
    expect digest_of("third/../m.c") == Digest.of("main")
    expect digest_of("include/../m.c") fails UnreadableInput { reason: :denied, .. }
    expect digest_of("third/../include/a.h") fails UnreadableInput { reason: :denied, .. }
  }
}
