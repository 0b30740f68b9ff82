// Proofs that dropping each ".." along with the step that it undoes doesn't change where a path
// leads, on any disk.

part of actionkeys

// A disk, as the place that each name leads to from each place, once any link is followed. Places
// are numbered, and the workspace is 0. A ".." is a name like any other, and may lead anywhere.
type Layout = Map<(Int, [u8]), Int>

spec fn place_of(names: [[u8]], layout: Layout) -> Int {
  last = names.last() else return 0
  layout.get((place_of(names[..names.size - 1], layout), last)) else -1
}

// All that's assumed of the system: from what `stat` called a folder, and so not a link, ".." leads
// back to the place that holds it.
spec fn folders_lead_back(layout: Layout) -> Bool {
  every grants.Readable.stat(_, path) returned answer {
    names = path.parts('/')
    if answer is some(stat) and stat.kind is :folder {
      place_of(names + [".."], layout) == place_of(names[..names.size - 1], layout)
    }
  }
}

spec fn saw_only_folders() -> Bool {
  grants.Readable.stat never failed _ and every grants.Readable.stat(_, _) returned answer {
    answer is some(stat) and stat.kind is :folder
  }
}

// Whether a path is clean and relative, and at no point has climbed more than it has gone down.
spec fn stays_below(path: [u8]) -> Bool {
  names = path.parts('/')
  is_clean(path)
    and not path.starts_with("/")
    and every end in 0..=names.size { depth_of(names[..end]) >= 0 }
}

spec fn depth_of(names: [[u8]]) -> Int {
  names.sum(name => if name == ".." { -1 } else { 1 })
}
