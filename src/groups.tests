fn example() -> Groups {
  groups: List<Group> = [
    :claimants([0]),
    :claimants([0, 1]),
    :items_for(0, [0, 1]),
    :claimants_for(1, [0]),
  ]

  Groups.of(groups.map(group => Quota { group }))
}

test "going out from a cell passes its groups, its row and the groups of rows" {
  groups = example()
  expect groups.around_part(:claimants, :cell(0, 1)) == :group(2)
  expect groups.around_group(2, :items_for(0, [0, 1])) == :row(0)
  expect groups.around_part(:claimants, :row(0)) == :group(0)
  expect groups.around_group(0, :claimants([0])) == :group(1)
  expect groups.around_group(1, :claimants([0, 1])) == :hub
}

test "each side has only its own groups" {
  groups = example()
  expect groups.around_part(:items, :cell(0, 0)) == :column(0)
  expect groups.around_part(:items, :cell(0, 1)) == :group(3)
  expect groups.around_group(3, :claimants_for(1, [0])) == :column(1)
  expect groups.around_part(:items, :column(1)) == :hub
}

test "a row or a column stands for the innermost quota around it" {
  nodes: List<Node> = [:group(2), :row(0), :row(1), :row(2), :column(1), :hub]
  expect nodes.map(node => example().quota_at(node)) == [2, 0, 1, none, none, none]
}
