// Why a table can't be made into a lottery.

pub type Refusal =
  | uneven_row(Int)  // This row's length differs from the first row's.
  | unknown_claimant(Int)
  | unknown_item(Int)
  | repeated_share(Int, Int)  // This claimant has two shares of this item.
  | too_large                 // A total doesn't fit in an Int once it's rounded up.

pub Refusal is Shown {
  fn text(self) -> Text {
    match self {
      :uneven_row(row) => "row {row} isn't the same length as row 0"
      :unknown_claimant(claimant) => "the table has no claimant {claimant}"
      :unknown_item(item) => "the table has no item {item}"
      :repeated_share(claimant, item) => "claimant {claimant} has two shares of item {item}"
      :too_large => "some shares add up to more than {Int.max_value()}"
    }
  }
}
