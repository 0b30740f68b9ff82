// Decides which of a folder's entries to list in turn, without opening a file or a pipe.

part of actionkeys

// Looks up a folder's entries in one call, which follows the links on the way to it just once. It
// may miss some or all of them, and those have to be looked up one by one.
fn Workspace.kinds_in(self, folder: Str) -> Map<Text, system.FileKind> {
  entries = @root.list(folder) catch _ { return Map() }
  Map.of(entries, entry => (entry.name, entry.stat.kind))
}

// What can't be looked up or followed counts as a file, so that reading it gives the reason. But a
// path that's too long, or has too many links, counts as a folder. Listing that ends the walk at
// once, where it would otherwise try every way through a long loop before anything was read.
fn Workspace.is_folder(self, path: Str, known_kind: system.FileKind?) -> Bool {
  kind = (known_kind else @root.stat(path)?.kind) catch e { return e.reason is :invalid }
  if kind == :link { @leads_to_folder(path) } else { kind == :folder }
}

// One byte more than most disks allow in a name, and a path of the same size that they do allow.
const overlong_name = "x".repeat(256)
const padding = "{"x".repeat(128)}/{"x".repeat(127)}"

// `stat` doesn't follow a link, but it has to if it's asked for a name below one. That opens
// nothing, and fails with `not_folder` if the link leads to a file or a pipe. Only a folder gets as
// far as finding the name too long, so an overlong one usually settles it in a single call.
fn Workspace.leads_to_folder(self, link: Str) -> Bool {
  name = if @fits("{padding}/{link}") {
    overlong_name
  } else if @fits("xx{link}") {
    "x"
  } else {
    // No name fits below the link, so it's only of use as a file, unless it's too long itself.
    return not @fits(link)
  }

  _ = @root.stat("{link}/{name}") catch e {
    if e.reason is not :denied { return e.reason is :invalid }
    none
  }

  // It leads to a folder, nowhere, or out of our reach. A read of no bytes says which, and unlike a
  // listing it doesn't look inside what may be an output.
  _ = @root.read_bytes_at(link, 0, 0) catch e { return e.reason is :is_folder | :invalid }
  false
}

// Whether the system takes a path of this length, counting the workspace's own.
fn Workspace.fits(self, path: Str) -> Bool {
  _ = @root.stat(path) catch e { return e.reason is not :invalid }
  true
}
