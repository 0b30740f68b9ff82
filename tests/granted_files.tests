// Workspaces that were granted only a list of named files, and so can't see all of a folder.
import actionkeys { Action, ActionKey, Files, UnreadableInput, Workspace }
import grants
import system { FakeDisk }

fn sample_disk() -> FakeDisk {
  var disk = FakeDisk.new()
  disk.write_file("project/m.c", "main")
  disk.write_file("project/third/config.h", "one")
  disk.folders["project/include"] = true
  disk
}

with Fs, Disk, FileInfo, FileControl = sample_disk()

fn key_for(granted: [Text], folders: [Text]) -> ActionKey {
  with Files = Workspace.new(grants.readable_files("project", granted, max_file_bytes: 100)) {
    actionkeys.derive(Action.new(["cc"], "gcc", ["m.c"], folders: folders)).key
  }
}

test "a list that ends in an empty name gives no key that would miss a new header" {
  granted: List<Text> = ["m.c", "include", "third", "third/config.h", ""]
  if each(false, true) { Disk.write_file("project/include/config.h", "two") }
  expect key_for(granted, ["include", "third"]) fails UnreadableInput {
    path: "include",
    reason: :denied,
  }
}

test "odd names on the list don't grant the whole workspace, or spoil a key with no folders" {
  granted: List<Text> = each(["m.c", ""], ["m.c", "", ".", "..", "/", "a//b"])
  expect "{key_for(granted, [])}"
    == "d7796f5c81bfebe047da45b3657c70bb7b48aadd18c44fa05ba99ee2adf9511b"
  expect key_for(granted, ["."]) fails UnreadableInput { path: ".", reason: :denied }
}

// A listing would leave out a file that's added later, even if all of today's are granted.
test "whatever is on the list, no folder gets a key and a granted file does" (others: List<Text>) {
  known: List<Text> = each(["m.c"], ["m.c", ".", "include", "third", "third/config.h"])
  granted = others + known
  folder: Text = each(".", "include", "third", "third/..")
  expect key_for(granted, [folder]) fails UnreadableInput(e)
    and e.path == folder
    and e.reason == :denied
  expect key_for(granted, []).is_shareable()
}
