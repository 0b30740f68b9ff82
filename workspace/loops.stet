// Finds links that go round in a loop.

part of actionkeys

// Whether a path ends in a link that it has been through already, and could go round again without
// end. The system would refuse it in the end, but only after we had listed dozens of laps.
fn Workspace.closes_loop(self, path: Str) -> Bool {
  // A lap ends at the name where it began, so no other step is worth looking up.
  starts = earlier_steps_of_same_name(path)
  if starts.is_empty() { return false }
  link = @look_up(path) else return false
  link.kind is :link and starts.any(start => {
    @look_up(start) is some(earlier)
      and earlier.is_same_file(link)
      and @goes_round(path, lap: path.trim_prefix(start))
  })
}

// Returns the shorter paths along this one that end in the same name as it does, longest first.
fn earlier_steps_of_same_name(path: Str) -> List<Str> {
  var steps = List<Str>(), rest = path
  while rest.cut_last('/') is (before, some(_)) {
    if last_name_of(before) == last_name_of(path) { steps.push(before) }
    rest = before
  }

  steps
}

// Whether a lap can be added to a path until it's past the system's limits. Meeting a link twice
// isn't enough, since a hard link to it can lead elsewhere.
fn Workspace.goes_round(self, path: Str, lap: Str) -> Bool {
  var further = "{path}{lap}"
  while (@root.stat(further) catch e { return is_past_limits(e.reason) }) is not none {
    further.add(lap)
  }

  false
}

fn Workspace.look_up(self, path: Str) -> system.Stat? {
  @root.stat(path) catch _ { none }
}
