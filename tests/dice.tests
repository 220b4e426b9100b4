// People may check a published draw years later, so a change to any answer here is a breaking
// change.

import lottery { Assignment, DiceRefusal, Fraction, Quota, Table }
import ./helpers { RanOut, Source, bits_from, draw_from_bits, rows_of }

// Draws from these rolls, and expects the draw to take them all.
fn draw(table: Table, sides: Int, rolls: [Int]) -> Assignment {
  var source = Source { values: copy rolls }
  drawn = table.draw_with_dice(sides, () => source.next())
  expect source.asked == rolls.size
  drawn
}

fn raffle() -> Table {
  Table.from_rows(List.filled(10, List.filled(1, Fraction(1, 2))))
}

fn winners(drawn: Assignment) -> List<Int> { drawn.awards.map(award => award.claimant) }

fn pairs(drawn: Assignment) -> List<(Int, Int)> {
  drawn.awards.map(award => (award.claimant, award.item))
}

test "the rolls of a two-sided die are bits" {
  drawn = draw(raffle(), 2, [1, 0, 0, 1, 1])
  expect winners(drawn) == [0, 2, 5, 7, 8]
  expect draw_from_bits(raffle(), bits_from("10011")) == drawn
}

test "a roll stands for its binary digits, highest first" {
  expect winners(draw(raffle(), 4, [2, 1, 3])) == [0, 2, 5, 7, 8]
}

test "the next draw starts with a new roll" {
  var source = Source<Int> { values: [200, 7] }
  expect winners(raffle().draw_with_dice(256, () => source.next())) == [0, 3, 5, 6, 8]
  expect source.asked == 1
  expect winners(raffle().draw_with_dice(256, () => source.next())) == [1, 3, 5, 7, 9]
  expect source.asked == 2
}

test "a table with a quota takes one roll or two" {
  quota = Quota { group: :claimants([1, 2]), at_most: 1 }
  table = Table.from_rows(rows_of(["2/3 1/3", "1/3 0", "0 2/3"]), [quota])
  expect pairs(draw(table, 8, [5])) == [(0, 0), (2, 1)]
  expect pairs(draw(table, 8, [2, 6])) == [(0, 0), (2, 1)]
  expect pairs(draw(table, 8, [2, 1])) == [(0, 1), (1, 0)]
}

test "a third takes as many rolls as it needs, and fails as its source does" {
  table = Table.from_rows(rows_of(["1/3"]))
  expect draw(table, 4, [2, 2, 2, 3]).count(0, 0) == 1
  expect draw(table, 4, [2, 2, 2, 0]).awards.is_empty()
  expect draw(table, 4, [2, 2, 2]) fails RanOut { after: 3 }
}

test "a roll that the die doesn't have is refused" {
  expect draw(raffle(), 8, [5, 8]) fails DiceRefusal.no_such_roll(8)
  expect draw(raffle(), 8, [-1]) fails DiceRefusal.no_such_roll(-1)

  // A 6 has no more digits than a 5, which is only skipped.
  expect draw(raffle(), 6, [5, 6]) fails DiceRefusal.no_such_roll(6)

  roll = each(Int.min_value(), Int.max_value())
  expect draw(raffle(), Int.max_value(), [roll]) fails DiceRefusal.no_such_roll(roll)
}

test "whole shares are handed out without a roll" {
  drawn = draw(Table.from_rows(rows_of(["1 0", "0 2"])), 8, [])
  expect pairs(drawn) == [(0, 0), (1, 1)] and drawn.count(0, 0) == 1 and drawn.count(1, 1) == 2
}

test "a die with fewer than two sides is refused before any roll" {
  table = each(Table.from_rows(rows_of(["1 0", "0 2"])), raffle())
  sides = each(1, 0, -8, Int.min_value())
  expect table.draw_with_dice(sides, () => panic("no roll")) fails DiceRefusal.too_few_sides(sides)
}

test "a roll past the die's largest power of two stands for no bits" {
  expect winners(draw(raffle(), 3, [2, 1, 0, 2, 2, 0, 1, 1])) == [0, 2, 5, 7, 8]
  expect winners(draw(raffle(), 6, [2, 5, 1, 4, 3])) == [0, 2, 5, 7, 8]
  expect winners(draw(raffle(), 10, [9, 4, 8, 6])) == [0, 2, 5, 7, 8]
  expect winners(draw(raffle(), 100, [64, 99, 38])) == [0, 2, 5, 7, 8]
}

test "the largest dice have 62 bits to a roll" {
  expect winners(draw(raffle(), 1 << 62, [19 << 57])) == [0, 2, 5, 7, 8]
  expect winners(draw(raffle(), Int.max_value(), [1 << 62, 19 << 57])) == [0, 2, 5, 7, 8]
}

expect "{DiceRefusal.too_few_sides(1)}" == "a die needs at least 2 sides, not 1"
expect "{DiceRefusal.no_such_roll(-1)}" == "the die has no roll -1"
