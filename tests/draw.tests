import lottery { Award, Fraction, Quota, Share, Table }
import random
import ./helpers { RanOut, Source, bits_from, draw_from_bits, draw_with_seed, rows_of }
import ./model { Example }

fn thirds() -> Table {
  Table.from_rows(rows_of(["1/3 1/3 1/3", "1/3 1/3 1/3", "1/3 1/3 1/3"]))
}

fn half(claimant: Int, item: Int) -> Share { Share { claimant, item, amount: Fraction(1, 2) } }

test "three people get three different rooms" (seed: Int) {
  awards = draw_with_seed(thirds(), seed).awards
  expect awards.map(award => (award.claimant, award.count)) == [(0, 1), (1, 1), (2, 1)]
  expect awards.map(award => award.item).sorted() == [0, 1, 2]
}

test "whole shares are handed out without a bit" {
  drawn = Table.from_rows(rows_of(["2 0 1", "0 0 0", "0 7 0"])).draw(() => panic("no bit"))
  expect drawn.awards_to(0).map(award => (award.item, award.count)) == [(0, 2), (2, 1)]
  expect drawn.awards_to(1).is_empty()
  expect drawn.awards_to(2) == [Award { claimant: 2, item: 1, count: 7 }]
  expect drawn.count(2, 1) == 7 and drawn.count(2, 2) == 0 and drawn.count(9, 0) == 0
}

test "an empty table hands out nothing" {
  expect draw_with_seed(Table.from_rows([]), 0).awards.is_empty()
  expect draw_with_seed(Table.from_rows(rows_of(["", ""])), 0).awards.is_empty()
  expect draw_with_seed(Table(1 << 50, 1 << 50, []), 0).awards.is_empty()
}

test "a draw fails when its bits do" {
  var source = Source { values: bits_from("") }
  expect thirds().draw(() => source.next()) fails RanOut { after: 0 }
}

test "neither the shares' order nor shares of 0 affect a draw" (seed: Int) {
  dense = Table.from_rows(rows_of(["0 1/2 1/2", "1/2 0 1/2", "1/2 1/2 0"]))
  sparse = Table(3, 3, [half(2, 1), half(0, 2), half(1, 0), half(2, 0), half(0, 1), half(1, 2)])
  expect draw_with_seed(dense, seed) == draw_with_seed(sparse, seed)
}

test "a random table gives the same draw from its rows and from shuffled shares" (seed: Int) {
  example = Example(seed, 6)
  var rng = random.new(seed), shares = List<Share>()
  for (claimant, item) in example.cells() {
    units = example.units[claimant][item]
    if units == 0 and rng.below(2) == 0 { continue }
    shares.push(Share { claimant, item, amount: Fraction(units, example.denominator) })
  }

  rng.shuffle(edit shares)
  sparse = Table(9, 9, shares, example.quotas)
  expect draw_with_seed(sparse, seed) == draw_with_seed(example.table(), seed)
}

expect Table.from_rows(rows_of(["1 0", "1"])) fails :uneven_row(1)
expect Table(2, 3, [half(2, 0)]) fails :unknown_claimant(2)
expect Table(2, 3, [half(-1, 0)]) fails :unknown_claimant(-1)
expect Table(2, 3, [half(0, 3)]) fails :unknown_item(3)
expect Table(2, 3, [half(0, -1)]) fails :unknown_item(-1)
expect Table(2, 3, [half(1, 2), half(0, 0), half(1, 2)]) fails :repeated_share(1, 2)

test "a total may reach the largest Int, but not pass it" {
  most = "{Int.max_value()}"
  expect draw_with_seed(Table.from_rows(rows_of([most])), 0).count(0, 0) == Int.max_value()
  expect Table.from_rows(rows_of(["{most}.5"])) fails :too_large
  expect Table.from_rows(rows_of(["{most} 1/2"])) fails :too_large
  expect Table.from_rows(rows_of([most, "1"])) fails :too_large
}

// People may check a published draw years later, so a change to this answer is a breaking change.
test "the same bits give the same draw" {
  drawn = draw_from_bits(thirds(), bits_from("0110100110010110")) else panic("that's enough bits")
  expect drawn.awards.map(award => award.item) == [1, 2, 0]
}

// Draws from these bits, expects the draw to read them all, and returns who gets something.
fn winners(table: Table, bits: Str) -> List<Int> {
  var source = Source { values: bits_from(bits) }
  drawn = table.draw(() => source.next())
  expect source.asked == bits.size
  expect drawn.awards.all(award => award.item == award.claimant and award.count == 1)
  drawn.awards.map(award => award.claimant)
}

test "halves of different items are drawn apart, unless a quota covers both" {
  rows = rows_of(["1/2 0", "0 1/2"])
  apart = Table.from_rows(rows)
  expect winners(apart, "00").is_empty() and winners(apart, "11") == [0, 1]
  expect winners(apart, "01") == [0] and winners(apart, "10") == [1]

  together = Table.from_rows(rows, [Quota { group: :claimants([0, 1]) }])
  expect winners(together, "0") == [1] and winners(together, "1") == [0]
}
