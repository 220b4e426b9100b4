// People may check a published draw years later, so a change to any answer here is a breaking
// change. The answers were recorded from the package: they pin a draw, and don't show that it's
// fair.

import codec
import lottery { Fraction, Group, Quota, Share, Table }
import random { Rng }
import sha256
import ./helpers { rows_of }

const bits = "1011001110001111010000101101110010100110000111011111001001010001"

// Returns each row's counts, and how many bits the draw read.
fn published(lines: [Str], groups: [Group] = []) -> Text {
  rows = rows_of(lines)
  var used = 0
  drawn = Table.from_rows(rows, groups.map(group => Quota { group })).draw(() => {
    used += 1
    bits[used - 1] == '1'
  })

  counts = List.filled_by(rows.size, claimant => {
    List.filled_by(rows[0].size, item => "{drawn.count(claimant, item)}").join(" ")
  })

  "{counts.join(", ")} from {used} bits"
}

const unequal = ["1/2 1/3 1/6 0", "1/7 2/7 1/5 3/10", "0 5/12 3/4 1/9", "2/3 1/8 0.35 4/5"]

test "a published draw of unequal shares" {
  expect published(unequal) == "1 0 0 0, 0 1 0 0, 0 0 1 0, 1 0 0 1 from 23 bits"
}

test "a published draw of shares above 1" {
  expect published(["5/2 1/3 2", "7/4 10/3 1/6", "1 8/5 12/7"])
    == "3 0 2, 2 3 0, 1 2 1 from 14 bits"
}

test "a published draw with each kind of group" {
  expect published(unequal, [:claimants([1, 3])])
    == "0 1 0 0, 0 1 0 0, 0 0 1 0, 1 0 0 1 from 27 bits"
  expect published(unequal, [:items([0, 2])]) == "0 0 1 0, 0 1 0 0, 0 1 1 0, 1 0 0 1 from 21 bits"
  expect published(unequal, [:items_for(1, [0, 3])])
    == "0 1 0 0, 0 1 0 0, 0 0 1 0, 1 0 0 1 from 24 bits"
  expect published(unequal, [:claimants_for(1, [0, 3])])
    == "0 0 1 0, 0 1 0 0, 0 1 0 0, 1 0 0 1 from 31 bits"
}

test "a published draw with nested, equal and empty groups on both sides" {
  groups: List<Group> = [
    :items_for(3, [2, 0]),
    :claimants([1, 3]),
    :items([]),
    :claimants_for(1, [0, 1, 3]),
    :claimants([3, 2, 1]),
    :items([1, 2]),
    :claimants_for(1, [1, 3]),
    :claimants([3, 1]),
    :items_for(3, [0, 2, 3]),
  ]

  expect published(unequal, groups) == "0 1 0 0, 0 0 1 0, 0 0 1 0, 1 0 0 1 from 22 bits"
}

test "a published draw whose denominators are beyond an Int" {
  lines = [
    "0.3183098861837906715377675 0.5772156649015328606065121",
    "1.4142135623730950488016887 12345678901234567890123/98765432109876543210987",
  ]

  expect published(lines) == "0 1, 1 0 from 12 bits"
}

// These tables have a generator of their own, so that the model's is free to change.
fn numbered_table(number: Int) -> Table {
  var rng = random.new(number), shares = List<Share>()
  (height, width) = (1 + rng.below(8), 1 + rng.below(8))
  for claimant in 0..height {
    for item in 0..width {
      shares.push(Share { claimant, item, amount: Fraction(rng.below(12), 1 + rng.below(8)) })
    }
  }

  var groups = List<Group>()
  for _ in 0..rng.below(12) {
    group: Group = match rng.below(4) {
      0 => :claimants(block(edit rng, height))
      1 => :items(block(edit rng, width))
      2 => :items_for(rng.below(height), block(edit rng, width))
      else => :claimants_for(rng.below(width), block(edit rng, height))
    }

    groups.push(group)
  }

  Table(height, width, shares, groups.map(group => Quota { group }))
}

// Returns the numbers that have some remainder by 1, 2, 4 or 8. Any two such sets nest or are
// apart.
fn block(edit rng: Rng, size: Int) -> List<Int> {
  step = 1 << rng.below(4)
  remainder = rng.below(step)
  List.filled_by(size, at => at).filter(at => at % step == remainder)
}

test "published draws from 300 tables of every kind" {
  var record = ""
  for number in 0..300 {
    var rng = random.new(-1 - number), used = 0
    drawn = numbered_table(number).draw(() => {
      used += 1
      rng.below(2) == 1
    })

    for award in drawn.awards { record.add("{award.claimant} {award.item} {award.count}, ") }
    record.add("from {used} bits\n")
  }

  expect codec.hex(sha256.sha256(record))
    == "764562b7e9a52988e11b662e82bf2c4b86544ea136681504a7dbeec771f22607"
}
