// A plain statement of the spec, in whole numbers, for small random tables. It calls the package
// only to make a table.

import lottery { Assignment, Fraction, Group, Quota, Table }
import random { Rng }

// Each share is `units[claimant][item] / denominator`.
pub data Example { units: List<List<Int>>, denominator: Int, groups: List<Group> }

// Makes a table with up to `side` rows and columns. Its groups are nested on each side.
pub fn Example.new(seed: Int, side: Int) -> Example {
  var rng = random.new(seed)
  (height, width) = (rng.between(1, side), rng.between(1, side))
  denominator = [2, 3, 4, 6, 7, 12, 60, 97][rng.below(8)]
  most = denominator * rng.between(1, 2)
  units = List.filled_by(height, _ => {
    List.filled_by(width, _ => if rng.below(5) == 0 { 0 } else { rng.between(0, most) })
  })

  var groups = nested_sets(edit rng, height).map(set => Group.claimants(set))
  for set in nested_sets(edit rng, width) { groups.push(:items(set)) }
  for row in 0..height {
    for set in nested_sets(edit rng, width) { groups.push(:items_for(row, set)) }
  }

  for column in 0..width {
    for set in nested_sets(edit rng, height) { groups.push(:claimants_for(column, set)) }
  }

  rng.shuffle(edit groups)
  Example { units, denominator, groups }
}

fn nested_sets(edit rng: Rng, size: Int) -> List<List<Int>> {
  var sets = List<List<Int>>()
  for _ in 0..rng.between(0, size) {
    set = List.filled_by(size, at => at).filter(_ => rng.below(2) == 0)
    if sets.all(other => nests(set, other)) { sets.push(set) }
  }

  sets
}

fn nests(a: [Int], b: [Int]) -> Bool {
  common = a.count(member => b.has(member))
  common == 0 or common == a.size or common == b.size
}

pub fn Example.table(self) -> Table {
  var rows = List<List<Fraction>>()
  for line in @units {
    var row = List<Fraction>()
    for units in line { row.push(Fraction(units, @denominator)) }
    rows.push(row)
  }

  Table.from_rows(rows, @groups.map(group => Quota { group }))
}

pub fn Example.cells(self) -> List<(Int, Int)> {
  width = @units[0].size
  List.filled_by(@units.size * width, at => (at / width, at % width))
}

// Whether each cell, row, column and group gets its total rounded up or down.
pub fn Example.allows(self, assignment: Assignment) -> Bool {
  var groups = copy @groups
  for (row, column) in @cells() {
    groups.extend([:items_for(row, [column]), :claimants([row]), :items([column])])
  }

  assignment.awards.all(award => award.count > 0 and @cells().has((award.claimant, award.item)))
    and groups.all(group => {
      promised = @cells()
        .filter(((row, column)) => covers(group, row, column))
        .sum(((row, column)) => @units[row][column])
      given = assignment.awards
        .filter(award => covers(group, award.claimant, award.item))
        .sum(award => award.count)
      promised / @denominator <= given <= promised.ceil_div(@denominator)
    })
}

fn covers(group: Group, row: Int, column: Int) -> Bool {
  match group {
    :claimants(rows) => rows.has(row)
    :items(columns) => columns.has(column)
    :items_for(only, columns) => row == only and columns.has(column)
    :claimants_for(only, rows) => column == only and rows.has(row)
  }
}
