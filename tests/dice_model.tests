// Compares draws from dice with a witness who writes out the digits, and follows every way that a
// small die can fall.

import lottery { Assignment, Fit, Fraction, Table }
import random
import ../test/support/quotas { row_limits }
import ./helpers { bits_from, draw_from_bits, draw_from_rolls, rows_of }
import ./model { Example }

// Writes out the bits that some rolls stand for, as README.md tells a witness to.
fn written_out(sides: Int, rolls: [Int]) -> List<Bool> {
  width = sides.to_radix(2).size - 1
  numerals = rolls.map(roll => roll.to_radix(2, width)).filter(digits => digits.size == width)
  bits_from(numerals.join(""))
}

// The draw is the one that the rolls' bits give, and it couldn't have done without the last roll.
fn check_against_bits(table: Table, seed: Int) {
  var rng = random.new(seed), rolls = List<Int>()
  sides = max(2, rng.below(Int.max_value()) >> rng.below(62))
  drawn = table.draw_with_dice(sides, () => {
    expect draw_from_bits(table, written_out(sides, rolls)) is none
    rolls.push(rng.below(sides))
    rolls[rolls.size - 1]
  })

  expect draw_from_bits(table, written_out(sides, rolls)) == drawn
}

test "a die of any size gives the draw that its bits do" (seed: Int, rolling: Int) {
  check_against_bits(Example(seed, 5).table(), rolling)
}

test "a fitted table gives the draw that its bits do" (rolling: Int) {
  rows = rows_of(["0.333 0.333 0.333", "0.167 0.667 0.167"])
  quotas = row_limits(2, at_least: 1)
  check_against_bits(Fit.from_rows(rows, quotas, Fraction(1, 1000)).table, rolling)
}

// With plain binary digits, a six-sided die would give the item two times in three.
test "a half is won on as many first rolls as it's lost on, with any die" {
  sides = each(2..=130)
  table = Table.from_rows(rows_of(["1/2"]))
  var won = 0, lost = 0
  for roll in 0..sides {
    drawn = draw_from_rolls(table, sides, [roll]) else continue
    if drawn.awards.is_empty() { lost += 1 } else { won += 1 }
  }

  expect won == lost and won + lost > sides / 2
}

test "over every string of rolls, each cell's mean closes in on its share" {
  (sides, length) = each((2, 20), (3, 14), (5, 8), (6, 7), (7, 7), (8, 6), (10, 5), (20, 4))
  example = Example { units: [[2, 3], [4, 0]], denominator: 5, quotas: [] }
  table = example.table()

  var wins = Map<(Int, Int), Int>(), undecided = 0, open: List<List<Int>> = [[]]
  while open.pop() is some(rolls) {
    if draw_from_rolls(table, sides, rolls) is some(drawn) {
      for award in drawn.awards {
        wins.get_or_insert((award.claimant, award.item), 0) += sides.pow(length - rolls.size)
      }
    } else if rolls.size < length {
      for roll in 0..sides { open.push(rolls + [roll]) }
    } else {
      undecided += 1
    }
  }

  // Each undecided string could go either way, so the share lies between these two means.
  strings = sides.pow(length)
  expect undecided < strings / 20
  for (row, column) in example.cells() {
    won = wins.get((row, column)) else 0
    expect 5 * won <= example.units[row][column] * strings <= 5 * (won + undecided)
  }
}

// Whether two ways of going on from these rolls give different assignments.
fn is_open(table: Table, sides: Int, rolls: [Int]) -> Bool {
  var results = List<Assignment>(), open = Deque<List<Int>>()
  open.push_back(rolls)
  while results.size < 2 and open.pop_front() is some(longer) {
    if draw_from_rolls(table, sides, longer) is some(drawn) {
      results.push_unique(drawn)
    } else {
      for roll in 0..sides { open.push_back(longer + [roll]) }
    }
  }

  results.size == 2
}

test "a roll is only asked for while the result could still go two ways" (seed: Int) {
  table = Example(seed, 2).table()
  var rng = random.new(seed), rolls = List<Int>()
  sides = rng.between(2, 8)
  _ = table.draw_with_dice(sides, () => {
    expect is_open(table, sides, rolls)
    rolls.push(rng.below(sides))
    rolls[rolls.size - 1]
  })
}
