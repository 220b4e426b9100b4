// Arranges sets into a forest, in which each lies inside its parent.

// Sets are named by their positions in the list that was given.
pub data Nesting<T: Key + Owned> {
  // The innermost set that has each member.
  holders: Map<T, Size>,
  // The innermost set around each set. Of two that are equal, the first is outside.
  parents: List<Size?>,
}

// These two sets share a member, and each has one that the other lacks.
pub data Overlap { first: Size, second: Size }

pub fn nest<T: Key + Owned + Copy>(sets: [Set<T>]) -> Nesting<T> fails Overlap {
  claim if succeeds {
    every a in sets {
      every b in sets { not crosses(a, b) }
    }
  }

  claim if fails Overlap { first, second } {
    first < second < sets.size and crosses(sets[first], sets[second])
  }

  var holders = Map<T, Size>(), parents = List<Size?>.filled(sets.size, none)

  // Each set is placed after all that could contain it, so its members must all have one holder.
  order = largest_first(sets)
  for placed, index in order {
    invariant every member, holder in holders { holder < sets.size and sets[holder].has(member) }
    invariant every outer in order[..placed] { is_placed(sets, holders, outer) }
    invariant every a in order[..placed] {
      every b in order[..placed] { not crosses(sets[a], sets[b]) }
    }

    parents[index] = common_holder(holders, sets[index]) catch _ { fail overlap_with(sets, index) }
    hold(edit holders, sets[index], index)
  }

  Nesting { holders, parents }
}

fn largest_first<T: Key + Owned + Copy>(sets: [Set<T>]) -> List<Size> {
  claim every index in result { index < sets.size }
  claim every index in 0..sets.size { result.has(index) }

  List<Size>.filled_by(sets.size, at => at).sorted_by(at => -sets[at].size)
}

data MixedHolders {}

// Returns the holder that all of the set's members have, or none if none of them has one.
fn common_holder<T: Key + Owned + Copy>(holders: Map<T, Size>, set: Set<T>) -> Size? {
  claim if succeeds {
    every member in set { holders.get(member) == result }
  }

  members = set.keys()
  holder = copy holders.get(try members.first())
  if members.any(member => holders.get(member) != holder) { fail MixedHolders {} }
  holder
}

fn hold<T: Key + Owned + Copy>(edit holders: Map<T, Size>, set: Set<T>, index: Size) {
  claim every member: T {
    holders.get(member) == if set.has(member) { some(index) } else { (old holders).get(member) }
  }

  for member in set { holders[member] = index }
}

fn overlap_with<T: Key + Owned + Copy>(sets: [Set<T>], index: Size) -> Overlap {
  claim result.first < result.second < sets.size
  claim crosses(sets[result.first], sets[result.second])

  set = sets[index]
  other = sets.find_where(
    each => each.has_any(set) and not each.has_all(set) and not set.has_all(each)
  ) else panic("a set whose members have different holders crosses one of those")

  Overlap { first: min(index, other), second: max(index, other) }
}

spec fn is_inside<T: Key + Owned + Copy>(inner: Set<T>, outer: Set<T>) -> Bool {
  every member in inner { outer.has(member) }
}

pub spec fn crosses<T: Key + Owned + Copy>(a: Set<T>, b: Set<T>) -> Bool {
  (any member in a { b.has(member) }) and not is_inside(a, b) and not is_inside(b, a)
}

// Each member of this set has a holder, which lies inside the set.
spec fn is_placed<T: Key + Owned + Copy>(
  sets: [Set<T>],
  holders: Map<T, Size>,
  index: Int,
) -> Bool {
  0 <= index < sets.size and every member in sets[index] {
    holders.get(member) is some(holder)
      and holder < sets.size
      and is_inside(sets[holder], sets[index])
  }
}
