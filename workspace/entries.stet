// Decides which of a folder's entries to list in turn, without opening a file or a pipe.

part of actionkeys

// Looks up a folder's entries in one call, which follows the links on the way to it just once. It
// may miss some or all of them, and those have to be looked up one by one.
fn Workspace.kinds_in(self, folder: Str) -> Map<Text, system.FileKind> {
  entries = @root.list(folder) catch _ { return Map() }
  Map.of(entries, entry => (entry.name, entry.stat.kind))
}

// A folder should be listed, and so should a path that's past the system's limits, whatever is
// there. Listing that ends the walk at once, where it would otherwise try every way through a long
// loop before anything was read. Anything else that can't be looked up or followed counts as a
// file, so that reading it gives the reason.
fn Workspace.should_list(self, path: Str, known_kind: system.FileKind?) -> Bool {
  kind = (known_kind else @root.stat(path)?.kind) catch e { return is_past_limits(e.reason) }
  if kind == :link { @should_list_link(path) } else { kind == :folder }
}

// `stat` doesn't follow a link, but it has to if it's asked for a name below one. That opens
// nothing, and fails with `not_folder` if the link leads to a file or a pipe.
fn Workspace.should_list_link(self, link: Str) -> Bool {
  // With no room for a name, a link is only of use as a file, unless it's past the limits itself.
  name = @name_to_try_below(link) else return not @is_within_limits(link)

  _ = @root.stat("{link}/{name}") catch e {
    if e.reason is not :denied { return is_past_limits(e.reason) }
    none
  }

  // It leads to a folder, nowhere, or out of our reach. A read of no bytes says which, and unlike a
  // listing it doesn't look inside what may be an output.
  _ = @root.read_bytes_at(link, 0, 0) catch e {
    return e.reason is :is_folder or is_past_limits(e.reason)
  }

  false
}

// This is one byte more than most disks allow in a name. Only a folder gets as far as finding that
// it's too long, so it usually settles what a link leads to in a single call.
const overlong_name = "x".repeat(256)
const shortest_name = "x"

// Each of these is as long as a slash and that name. The first is split so that no name in it is
// too long, and the second has no room for that, so it lengthens the path's first name.
const overlong_name_padding = "{"x".repeat(128)}/{"x".repeat(127)}/"
const shortest_name_padding = "xx"

// Returns a name that leaves the whole path short enough, or else a file would be past the limits
// too, and pass for a folder. A handle doesn't say how long its own path is, so we try one of the
// same length. Its padding goes in front, where it doesn't make the system follow the link.
fn Workspace.name_to_try_below(self, link: Str) -> Str? {
  if @is_within_limits("{overlong_name_padding}{link}") { return overlong_name }
  if @is_within_limits("{shortest_name_padding}{link}") { return shortest_name }
  none
}

// Whether the system takes a path, with the workspace's own before it. Nothing has to be there.
fn Workspace.is_within_limits(self, path: Str) -> Bool {
  _ = @root.stat(path) catch e { return not is_past_limits(e.reason) }
  true
}
