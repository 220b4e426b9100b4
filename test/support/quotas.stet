// Plain helpers for quotas, which the tests, the scripts and the benchmarks share. The package has
// its own code for what a group covers, so that one slip can't change both.

import lottery { Group, Quota }

// Limits each of the first rows to at most 1.
pub fn row_limits(row_count: Size, at_least: Int) -> List<Quota> {
  List.filled_by(row_count, row => Quota { group: :claimants([row]), at_least, at_most: 1 })
}

pub fn covers(group: Group, row: Int, column: Int) -> Bool {
  match group {
    :claimants(rows) => rows.has(row)
    :items(columns) => columns.has(column)
    :items_for(only, columns) => row == only and columns.has(column)
    :claimants_for(only, rows) => column == only and rows.has(row)
  }
}
