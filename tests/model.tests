// A plain statement of the spec, in whole numbers, for small random tables. It calls the package
// only to make a table.

import lottery { Assignment, Fraction, Group, Quota, Table }
import random { Rng }
import ../test/support/quotas { covers }

// Each share is `units[claimant][item] / denominator`.
pub data Example { units: List<List<Int>>, denominator: Int, quotas: List<Quota> }

// Makes a table with up to `side` rows and columns. Its groups are nested on each side, and its
// shares keep their limits, often only just.
pub fn Example.new(seed: Int, side: Int) -> Example {
  var rng = random.new(seed)
  (height, width) = (rng.between(1, side), rng.between(1, side))
  denominator = [2, 3, 4, 6, 7, 12, 60, 97, 1_000_003][rng.below(9)]
  most = denominator * rng.between(1, 2)
  units = List.filled_by(height, _ => {
    List.filled_by(width, _ => if rng.below(5) == 0 { 0 } else { rng.between(0, most) })
  })

  var groups = nested_sets(edit rng, height).map(set => Group.claimants(set))
  for set in nested_sets(edit rng, width) { groups.push(:items(set)) }
  for row in 0..height {
    for set in nested_sets(edit rng, width) { groups.push(:items_for(row, set)) }
  }

  for column in 0..width {
    for set in nested_sets(edit rng, height) { groups.push(:claimants_for(column, set)) }
  }

  rng.shuffle(edit groups)
  var example = Example { units, denominator, quotas: [] }
  for group in groups {
    total = example.promised(group)
    var quota = Quota { group }
    if rng.below(2) == 0 { quota.at_least = total / denominator - rng.below(2) }
    if rng.below(2) == 0 { quota.at_most = total.ceil_div(denominator) + rng.below(2) }
    example.quotas.push(quota)
  }

  example
}

fn nested_sets(edit rng: Rng, size: Int) -> List<List<Int>> {
  // Unrelated sets seldom nest deeply, so sometimes there's a whole tree instead.
  if rng.below(4) == 0 {
    var members = List.filled_by(size, at => at)
    rng.shuffle(edit members)
    return tree_of(edit rng, members)
  }

  var sets = List<List<Int>>()
  for _ in 0..rng.between(0, size) {
    set = List.filled_by(size, at => at).filter(_ => rng.below(2) == 0)
    if sets.all(other => nests(set, other)) { sets.push(set) }
  }

  sets
}

// Cuts the members in two again and again, and lists each piece up to twice.
fn tree_of(edit rng: Rng, members: [Int]) -> List<List<Int>> {
  top = List.filled(rng.below(3), copy members)
  if members.size == 1 { return top }
  cut = rng.between(1, members.size - 1)
  top + tree_of(edit rng, members[..cut]) + tree_of(edit rng, members[cut..])
}

fn nests(a: [Int], b: [Int]) -> Bool {
  common = a.count(member => b.has(member))
  common == 0 or common == a.size or common == b.size
}

pub fn Example.table(self) -> Table {
  var rows = List<List<Fraction>>()
  for line in @units {
    var row = List<Fraction>()
    for units in line { row.push(Fraction(units, @denominator)) }
    rows.push(row)
  }

  Table.from_rows(rows, @quotas)
}

pub fn Example.cells(self) -> List<(Int, Int)> {
  width = @units[0].size
  List.filled_by(@units.size * width, at => (at / width, at % width))
}

// Returns the total of the group's shares, in units of `1 / denominator`.
pub fn Example.promised(self, group: Group) -> Int {
  @cells()
    .filter(((row, column)) => covers(group, row, column))
    .sum(((row, column)) => @units[row][column])
}

// Whether each cell, row, column and group gets its total rounded up or down, and keeps its limits.
// The awards also have to be in order, with one for each cell that gets something.
pub fn Example.allows(self, assignment: Assignment) -> Bool {
  var quotas = copy @quotas
  for (row, column) in @cells() {
    groups: List<Group> = [:items_for(row, [column]), :claimants([row]), :items([column])]
    quotas.extend(groups.map(group => Quota { group }))
  }

  awarded = assignment.awards.map(award => (award.claimant, award.item))
  awarded == @cells().filter(cell => awarded.has(cell))
    and assignment.awards.all(award => award.count > 0)
    and quotas.all(quota => {
      promised = @promised(quota.group)
      given = assignment.awards
        .filter(award => covers(quota.group, award.claimant, award.item))
        .sum(award => award.count)
      promised / @denominator <= given <= promised.ceil_div(@denominator)
        and quota.at_least <= given <= (quota.at_most else given)
    })
}
