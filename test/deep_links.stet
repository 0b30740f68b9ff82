// Helps the scripts to make links whose paths are about as long as a path can be.
import file_details
import io
import system

// Makes a link below the folder `deep`, and returns its path. That and `target` start from `root`.
// As a handle for `root` spells it, the path is `room` bytes short of the 4,095 that Linux takes.
pub fn make(root: Path, target: Str, room: Int) -> Text {
  top = root.display()
  size = 4095 - "{top}/./".size - room
  var folder = "deep"
  while size - folder.size > 250 { folder.add("/{"d".repeat(200)}") }
  io.make_folders(system.any_path("{top}/{folder}"))
  link = "{folder}/".pad_end(size, 'l')
  file_details.make_symlink(system.any_path("{top}/{target}"), system.any_path("{top}/{link}"))
  link
}
