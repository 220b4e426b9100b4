import lottery { Group, Quota, Table }
import ./helpers { draw_with_seed, reversed, rows_of }
import ./model { Example }

// Makes a table of four claimants and four items, in which every share is a quarter.
fn quarters(quotas: [Quota]) -> Table {
  line = "1/4 1/4 1/4 1/4"
  Table.from_rows(rows_of([line, line, line, line]), quotas)
}

fn grouped(groups: [Group]) -> Table { quarters(groups.map(group => Quota { group })) }

test "a student gets one morning course and one afternoon course" (seed: Int) {
  rows = rows_of(["1/2 1/2 1/2 1/2", "1/2 1/2 1/2 1/2"])
  drawn = draw_with_seed(Table.from_rows(rows, [Quota { group: :items_for(0, [0, 2]) }]), seed)
  expect drawn.count(0, 0) + drawn.count(0, 2) == 1
  expect drawn.count(0, 1) + drawn.count(0, 3) == 1
}

test "a school takes one pupil from each district" (seed: Int) {
  rows = rows_of(["1/3", "1/2", "2/3", "1/2"])
  drawn = draw_with_seed(Table.from_rows(rows, [Quota { group: :claimants_for(0, [0, 2]) }]), seed)
  expect drawn.count(0, 0) + drawn.count(2, 0) == 1
  expect drawn.count(1, 0) + drawn.count(3, 0) == 1
}

test "groups of whole rows and of whole columns are kept together" (seed: Int) {
  rows = rows_of(["1/2 0 0 0", "0 1/2 0 0", "0 0 1/2 0", "0 0 0 1/2"])
  quotas = [Quota { group: :claimants([0, 2]) }, Quota { group: :items([2, 3]) }]
  winners = draw_with_seed(Table.from_rows(rows, quotas), seed).awards.map(award => award.claimant)
  expect winners.has(0) != winners.has(2) and winners.has(2) != winners.has(3)
}

expect grouped([:claimants([0, 1]), :claimants([1, 2])]) fails :overlapping_quotas(0, 1)
expect grouped([:items([0, 1]), :items([3]), :items([2, 1])]) fails :overlapping_quotas(0, 2)
expect grouped([:items_for(3, [0, 1]), :items_for(3, [1, 2, 3])]) fails :overlapping_quotas(0, 1)

expect grouped([:claimants_for(3, [0, 1]), :claimants_for(3, [1, 2])]) fails :overlapping_quotas(
  0,
  1,
)

test "groups may be nested, equal, empty, apart or on opposite sides" (seed: Int) {
  table = grouped([
    :claimants([0, 1]),
    :claimants([2, 1, 0]),
    :claimants([1, 0]),
    :claimants([]),
    :items([1, 2]),
    :items_for(0, [0, 1]),
    :items_for(1, [1, 2]),
    :items_for(1, []),
    :claimants_for(1, [0, 2]),
  ])

  expect draw_with_seed(table, seed).awards.size == 4
}

expect grouped([:claimants([0, 4])]) fails :unknown_claimant(4)
expect grouped([:items([-1])]) fails :unknown_item(-1)
expect grouped([:items_for(4, [])]) fails :unknown_claimant(4)
expect grouped([:items_for(0, [4])]) fails :unknown_item(4)
expect grouped([:claimants_for(4, [])]) fails :unknown_item(4)
expect grouped([:claimants_for(0, [4])]) fails :unknown_claimant(4)
expect grouped([:items([0]), :claimants([1, 2, 1])]) fails :repeated_member(1)

test "limits are accepted just when the shares are within them" {
  count = each(0..=4)
  at_least = each(-1..=2)
  at_most = each(-1..=2)
  quotas = [Quota { group: :items_for(0, List.filled_by(count, item => item)), at_least, at_most }]

  if count < 4 * at_least {
    expect quarters(quotas) fails :under_quota(0)
  } else if count > 4 * at_most {
    expect quarters(quotas) fails :over_quota(0)
  } else {
    _ = quarters(quotas)
  }
}

test "the tightest limits are accepted, and one step tighter is refused" (seed: Int) {
  example = Example(seed, 4)
  for index, Quota { group, .. } in example.quotas {
    total = example.promised(group)
    (least, most) = (total / example.denominator, total.ceil_div(example.denominator))

    var changed = copy example
    changed.quotas[index] = Quota { group, at_least: least, at_most: most }
    expect changed.allows(draw_with_seed(changed.table(), seed))

    changed.quotas[index] = Quota { group, at_least: least + 1 }
    expect changed.table() fails :under_quota(index)

    changed.quotas[index] = Quota { group, at_most: most - 1 }
    expect changed.table() fails :over_quota(index)
  }
}

test "neither a quota's limits nor the order of its members affect a draw" (seed: Int) {
  example = Example(seed, 6)
  quotas = example.quotas.map(quota => Quota { group: reversed(quota.group) })
  plain = Example { ..example, quotas }
  expect draw_with_seed(plain.table(), seed) == draw_with_seed(example.table(), seed)
}

test "a group's total may reach the largest Int, but not pass it" (seed: Int) {
  most = Int.max_value()
  both = [Quota { group: :claimants([0, 1]), at_least: most - 1, at_most: most }]
  drawn = draw_with_seed(Table.from_rows(rows_of(["{most - 1}.25 0", "0 0.5"]), both), seed)
  expect drawn.awards.sum(award => award.count) >= most - 1
  expect Table.from_rows(rows_of(["{most - 1}.75 0", "0 0.5"]), both) fails :too_large
}
