// Groups of cells whose totals an outcome has to respect.

import ./share { Part }
import ./spec/table_spec { parts_in }

// These are all the ways in which a set of cells can nest with the rows, or with the columns.
pub type Group =
  | claimants(List<Int>)           // All that these claimants get.
  | items_for(Int, List<Int>)      // What one claimant gets of these items.
  | items(List<Int>)               // All that's handed out of these items.
  | claimants_for(Int, List<Int>)  // What one item gives to these claimants.

// In every outcome, the group gets its shares' total rounded up or down. The limits don't steer the
// lottery: a table whose shares break them is refused.
pub data Quota { group: Group, at_least: Int = 0, at_most: Int? = none }

pub type Side = claimants | items

internal fn Group.side(self) -> Side {
  match self {
    :claimants(_) | :items_for(_, _) => :claimants
    :items(_) | :claimants_for(_, _) => :items
  }
}

// Returns the rows, columns or cells that make up the group.
internal fn Group.parts(self) -> List<Part> {
  claim result == parts_in(self)

  match self {
    :claimants(claimants) => claimants.map(claimant => Part.row(claimant))
    :items_for(claimant, items) => items.map(item => Part.cell(claimant, item))
    :items(items) => items.map(item => Part.column(item))
    :claimants_for(item, claimants) => claimants.map(claimant => Part.cell(claimant, item))
  }
}
