// A whole outcome: who gets how many of what.

import ./fraction { Fraction }
import ./spec/table_spec { awarded }

pub data Award { claimant: Int, item: Int, count: Int }

// The awards are in order of claimant and then item, with at most one for a cell. The lookups rely
// on that, so to sort the awards another way, copy them first. A table's awards each have a count
// of at least 1.
pub data Assignment { awards: List<Award> }
  where every at in 1..awards.size {
    (awards[at - 1].claimant, awards[at - 1].item) < (awards[at].claimant, awards[at].item)
  }

pub data Outcome { chance: Fraction, assignment: Assignment }

// Returns what this claimant gets.
pub fn Assignment.awards_to(self, claimant: Int) -> [Award] {
  claim result == @awards.filter(award => award.claimant == claimant)

  rest = @awards[@awards.partition_point(award => award.claimant < claimant)..]
  rest[..rest.partition_point(award => award.claimant == claimant)]
}

// Returns how many of this item the claimant gets.
pub fn Assignment.count(self, claimant: Int, item: Int) -> Int {
  claim result == awarded(@awards, :cell(claimant, item))

  @awards_to(claimant).first_where(award => award.item == item)?.count else 0
}
