import lottery { Assignment, Award, Table }
import sim
import tasks { StopReport }
import ./helpers { draw_with_seed, rows_of }

// In a swap of two rooms, claimant 1 would be told that they got nothing.
test "a draw's awards can't be sorted by item, and then looked up" {
  sim.allow_panics(1)
  swap = draw_with_seed(Table.from_rows(rows_of(["0 1", "1 0"])), 0)
  expect tasks.isolated(() => {
    var drawn = copy swap
    drawn.awards.sort_by(award => award.item)
    drawn.count(1, 0)
  }) fails StopReport { reason: :panic, .. }
}
