import json { Json }
import lottery { Assignment, Award, Table }
import sim
import tasks { StopReport }
import ./helpers { draw_with_seed, rows_of }

// In a swap of two rooms, claimant 1 would be told that they got nothing.
test "a draw's awards can't be sorted by item, and then looked up" {
  sim.allow_panics(1)
  swap = draw_with_seed(Table.from_rows(rows_of(["0 1", "1 0"])), 0)
  expect tasks.isolated(() => {
    var drawn = copy swap
    drawn.awards.sort_by(award => award.item)
    drawn.count(1, 0)
  }) fails StopReport { reason: :panic, .. }
}

fn award(claimant: Int, item: Int) -> Award { Award { claimant, item, count: 1 } }

test "a caller can rebuild an assignment from awards that are in order" {
  rebuilt = Assignment { awards: [award(0, 1), award(0, 2), award(1, 0)] }
  expect rebuilt.awards_to(0) == [award(0, 1), award(0, 2)] and rebuilt.count(1, 0) == 1
}

data SavedAwards is Json { awards: List<Award> }
data SavedAssignment is Json { assignment: Assignment }

test "saved awards are read back just when they're in order, with one for a cell" {
  (first, second) = (award(each(0..2), each(0..2)), award(each(0..2), each(0..2)))
  text = `{"assignment":` + json.encode(SavedAwards { awards: [first, second] }) + "}"
  is_in_order = 2 * first.claimant + first.item < 2 * second.claimant + second.item
  expect (json.try_decode<SavedAssignment>(text) is not none) == is_in_order
}
