import lottery { Assignment, Fraction, Group, Table }
import random

// Each row is written like "1/2 0 1/2".
pub fn rows_of(lines: [Str]) -> List<List<Fraction>> {
  var rows = List<List<Fraction>>()
  for line in lines {
    var row = List<Fraction>()
    for word in line.words() { row.push(Fraction.parse(word)) }
    rows.push(row)
  }

  rows
}

pub fn draw_with_seed(table: Table, seed: Int) -> Assignment {
  var rng = random.new(seed)
  table.draw(() => rng.below(2) == 1)
}

// A source fails with this once it has given this many bits or rolls.
pub data RanOut { after: Int }

// Gives these bits or rolls in turn, and counts how many it was asked for.
pub data Source<T: Copy + Owned> { values: List<T>, asked: Int = 0 }

pub fn Source.next(edit self) -> T {
  @asked += 1
  @values.get(@asked - 1) else fail RanOut { after: @values.size }
}

// The bits are written like "0110".
pub fn bits_from(digits: Str) -> List<Bool> { digits.bytes.map(digit => digit == '1') }

// These two return none if the draw asks for more than it's given.

pub fn draw_from_bits(table: Table, bits: [Bool]) -> Assignment? {
  var source = Source { values: copy bits }
  table.draw(() => source.next()) catch RanOut { .. } { return none }
}

pub fn draw_from_rolls(table: Table, sides: Int, rolls: [Int]) -> Assignment? {
  var source = Source { values: copy rolls }
  table.draw_with_dice(sides, () => source.next()) catch RanOut { .. } { return none }
}

pub fn reversed(group: Group) -> Group {
  match group {
    :claimants(rows) => :claimants(rows.reversed())
    :items(columns) => :items(columns.reversed())
    :items_for(row, columns) => :items_for(row, columns.reversed())
    :claimants_for(column, rows) => :claimants_for(column, rows.reversed())
  }
}
