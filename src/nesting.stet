// Arranges sets into a forest, in which each lies inside its parent.

// Sets are named by their positions in the list that was given.
pub data Nesting<T: Key + Owned> {
  // The innermost set that has each member.
  holders: Map<T, Size>,
  // The innermost set around each set. Of two that are equal, the first is outside.
  parents: List<Size?>,
}

// These two sets share a member, and each has one that the other lacks.
pub data Overlap { first: Size, second: Size }

pub fn nest<T: Key + Owned + Copy>(sets: [Set<T>]) -> Nesting<T> fails Overlap {
  var holders = Map<T, Size>(), parents = List<Size?>.filled(sets.size, none)

  // Each set is placed after all that could contain it, so its members must all have one holder.
  for index in List<Size>.filled_by(sets.size, at => at).sorted_by(at => -sets[at].size) {
    members = sets[index].keys()
    first = members.first() else continue
    parent = copy holders.get(first)
    if members.any(member => holders.get(member) != parent) { fail overlap_with(sets, index) }
    for member in members { holders[member] = index }
    parents[index] = parent
  }

  Nesting { holders, parents }
}

fn overlap_with<T: Key + Owned + Copy>(sets: [Set<T>], index: Size) -> Overlap {
  other = sets.find_where(set => cross(set, sets[index]))
    else panic("a set whose members have different holders crosses one of those")

  Overlap { first: min(index, other), second: max(index, other) }
}

fn cross<T: Key + Owned + Copy>(a: Set<T>, b: Set<T>) -> Bool {
  a.any(member => b.has(member)) and not a.has_all(b) and not b.has_all(a)
}
