// Why a table, a fit or a draw with dice is refused. A quota is named by its position in the list.

import ./fraction { Fraction }

// Why shares and quotas can't be made into a table. A fit has these too, except for a broken limit.
pub type Refusal =
  | uneven_row(Int)  // This row's length differs from the first row's.
  | unknown_claimant(Int)
  | unknown_item(Int)
  | repeated_share(Int, Int)  // This claimant has two shares of this item.
  | repeated_member(Int)  // This quota's group lists a claimant or an item twice.
  | overlapping_quotas(Int, Int)  // These two are on one side, and overlap without nesting.
  | under_quota(Int)  // The shares in this quota's group add up to less than `at_least`.
  | over_quota(Int)  // They add up to more than `at_most`.
  | too_large  // A total doesn't fit in an Int once it's rounded up.

pub Refusal is Shown {
  fn text(self) -> Text {
    match self {
      :uneven_row(row) => "row {row} isn't the same length as row 0"
      :unknown_claimant(claimant) => "the table has no claimant {claimant}"
      :unknown_item(item) => "the table has no item {item}"
      :repeated_share(claimant, item) => "claimant {claimant} has two shares of item {item}"
      :repeated_member(quota) => "quota {quota} lists a member twice"
      :overlapping_quotas(first, second) => "quotas {first} and {second} overlap without nesting"
      :under_quota(quota) => "the shares add up to less than quota {quota} requires"
      :over_quota(quota) => "the shares add up to more than quota {quota} allows"
      :too_large => "some shares add up to more than {Int.max_value()}"
    }
  }
}

// Why shares that describe a table can't be fitted to its limits.
pub type FitRefusal =
  | no_fit(List<Int>)  // No fit keeps all these quotas, though one could without any one of them.
  | over_tolerance(Fraction)  // The best fit changes a share by this much.

pub FitRefusal is Shown {
  fn text(self) -> Text {
    match self {
      :no_fit([quota]) => "no fit can keep quota {quota}"
      :no_fit(quotas) => "no fit can keep quotas {quotas.map(at => "{at}").join(", ")} together"
      :over_tolerance(change) => "the best fit needs a tolerance of {change}"
    }
  }
}

// Why a draw can't be made with a die.
pub type DiceRefusal =
  | too_few_sides(Int)  // The die has this many sides, which is fewer than two.
  | no_such_roll(Int)   // The source gave this roll, which the die doesn't have.

pub DiceRefusal is Shown {
  fn text(self) -> Text {
    match self {
      :too_few_sides(sides) => "a die needs at least 2 sides, not {sides}"
      :no_such_roll(roll) => "the die has no roll {roll}"
    }
  }
}
