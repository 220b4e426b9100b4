fn sets_of(words: [Str]) -> List<Set<u8>> { words.map(word => Set.of(word.bytes)) }

test "each set's parent is the innermost one around it" {
  nesting = nest(sets_of(["a", "abcd", "ab", "xy", "", "ba"]))
  expect nesting.parents == [5, none, 1, none, none, 2]
  expect "abcx".bytes.map(member => nesting.holders[member]) == [0, 5, 1, 3]
}

expect nest(sets_of(["ab", "bc"])) fails Overlap { first: 0, second: 1 }
expect nest(sets_of(["bc", "abcd", "x", "ab"])) fails Overlap { first: 0, second: 3 }

test "three subsets of four things are refused just when two of them cross" {
  for code in 0..4096 {
    masks = [code % 16, code / 16 % 16, code / 256]
    sets = masks.map(mask => Set.of([1, 2, 4, 8].filter(bit => mask & bit != 0)))
    _ = nest(sets) catch Overlap { first, second } {
      expect first < second and masks_cross(masks[first], masks[second])
      continue
    }

    expect not masks.any(a => masks.any(b => masks_cross(a, b)))
  }
}

fn masks_cross(a: Int, b: Int) -> Bool { a & b != 0 and a & b != a and a & b != b }
