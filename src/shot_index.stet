// Finds the shot that a rendered list means, by its name or by the end of a path.
import ./cut_list { CutList }
import ./shot { Shot }

pub type ShotIndex { pub readonly by_name: Map<Text, Shot>, name_sizes: Set<Int> }
  claim every name, _ in @by_name { @name_sizes.has(name.size) }

pub fn ShotIndex.new(cuts: CutList) -> ShotIndex {
  by_name = Map.of(cuts.shots, shot => (cuts.shot_names[shot.id], shot))
  ShotIndex { by_name, name_sizes: Set.of(by_name.map((name, _) => name.size)) }
}

// Whether `name` ends `stem`, and begins at its start or just after a slash.
spec fn fits(name: [u8], stem: [u8]) -> Bool {
  stem.ends_with(name) and (name.size == stem.size or stem[stem.size - name.size - 1] == '/')
}

// Returns the name of the shot that a path belongs to. `stem` is the part before its
// `.NUMBER.EXTENSION`.
pub fn ShotIndex.owner_of(self, stem: Str) -> Str? {
  from stem

  claim if result is some(name) { @by_name.has(name) and fits(name, stem) }

  // **No shot loses its files** to one with a shorter name, or to the strays.
  claim every name, _ in @by_name {
    if fits(name, stem) { result is some(owner) and owner.size >= name.size }
  }

  for start in 0..=stem.size {
    if start > 0 and stem[start - 1] != '/' { continue }

    // The size is tried first, so that a path of many folders isn't hashed again at each one.
    name = stem[start..]
    if @name_sizes.has(name.size) and @by_name.has(name) { return name }
  }

  none
}
