// Follows a path that has a ".." in it. proofs/climbing.stet has the terms that the claims use.

part of actionkeys

// Returns a path to the same place that has no "..", since `root` accepts none.
fn Workspace.resolve(self, path: Str) -> Text fails system.FsError {
  claim if not path.parts('/').has("..") {
    succeeds and result == path and grants.Readable.stat never called
  }

  // It's refused only for how it's written, or for a step that wasn't seen to be a real folder.
  claim if path.parts('/').has("..") { succeeds == (stays_below(path) and saw_only_folders()) }

  // The system would reach the same place by either path.
  claim every layout: Layout {
    if succeeds and folders_lead_back(layout) {
      place_of(steps_of(result), layout) == place_of(steps_of(path), layout)
    }
  }

  if not path.split('/').has("..") { return path }

  // Every part has to be a real step, or the ".." in ./../a.c would seem to undo the ".".
  if path.starts_with("/") or not looks_clean(path) { fail :invalid }
  var names = List<Str>()
  parts = path.split('/').list()
  for i, name in parts {
    invariant names.size == depth_of(parts[..i]) and saw_only_folders()
    invariant every end in 0..=i { depth_of(parts[..end]) >= 0 }
    invariant every kept in names { is_step(kept) and kept != ".." and not kept.has('/') }
    invariant every layout: Layout {
      if folders_lead_back(layout) { place_of(names, layout) == place_of(parts[..i], layout) }
    }

    if name != ".." {
      names.push(name)
    } else {
      if names.is_empty() { fail :invalid }
      proof splitting_undoes_joining(names)
      @check_real_folder(names.join("/"))
      _ = names.pop()
    }
  }

  prove steps_of(path) == parts
  proof if names.size > 0 { splitting_undoes_joining(names) }
  prove steps_of(names.join("/")) == names
  if names.is_empty() { "." } else { names.join("/") }
}

// A ".." undoes a step into a real folder. After a link, it leads to the parent of the link's
// target.
fn Workspace.check_real_folder(self, path: Str) fails system.FsError {
  stat = (@root.stat(path) catch e { fail e.reason }) else fail :missing
  if stat.kind is :link { fail :invalid }
  if stat.kind is not :folder { fail :not_folder }
}
