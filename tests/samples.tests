// Files that several test files start from.
import actionkeys { FakeFiles }
import system { FakeDisk }
import ./helpers { Rule }

// A small C project, for a Workspace on the folder `project`.
pub fn project_disk() -> FakeDisk {
  var disk = FakeDisk.new()
  disk.write_file("project/src/m.c", "main")
  disk.write_file("project/include/a.h", "a")
  disk.write_file("project/include/sys/b.h", "b")
  disk.write_file("project/include/.hidden", "h")
  disk.write_file("project/include-x/c.h", "c")
  disk.write_file("project/third/config.h", "one")
  disk.write_file("outside/secret.h", "hunter2")
  disk.folders["project/gen"] = true
  disk
}

// The action that compiles it, and the inputs that it then has.
pub const usual = Rule {
  inputs: ["src/m.c"],
  folders: ["third", "./include/", "include"],
  outputs: ["m.o"],
}

pub const usual_inputs: List<Text> = [
  "include/.hidden", "include/a.h", "include/sys/b.h", "src/m.c", "third/config.h",
]

// Fake files, each of which holds its own path.
pub fn fake_files(paths: [Text] = ["inc/a.h", "inc/sub/b.h", "inc2/c.h"]) -> FakeFiles {
  var files = FakeFiles.new()
  for path in paths { files.write(path, path) }
  files
}
