import lottery { Assignment, Fraction, Group, Table }
import random

// Each row is written like "1/2 0 1/2".
pub fn rows_of(lines: [Str]) -> List<List<Fraction>> {
  var rows = List<List<Fraction>>()
  for line in lines {
    var row = List<Fraction>()
    for word in line.words() { row.push(Fraction.parse(word)) }
    rows.push(row)
  }

  rows
}

pub fn draw_with_seed(table: Table, seed: Int) -> Assignment {
  var rng = random.new(seed)
  table.draw(() => rng.below(2) == 1)
}

pub fn reversed(group: Group) -> Group {
  match group {
    :claimants(rows) => :claimants(rows.reversed())
    :items(columns) => :items(columns.reversed())
    :items_for(row, columns) => :items_for(row, columns.reversed())
    :claimants_for(column, rows) => :claimants_for(column, rows.reversed())
  }
}
