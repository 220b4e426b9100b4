// Builds links from small numbers, for the tests in this folder.

import big { Integer, Nat }
import ../fraction { reduced }
import ./flow { Bounds, Link }

pub fn bounds(least: Int? = none, most: Int? = none) -> Bounds {
  Bounds { least: least.map(Integer.from_int), most: most.map(Integer.from_int) }
}

pub fn link(from: Size, to: Size, least: Int? = none, most: Int? = none) -> Link {
  Link { from, to, bounds: bounds(least, most), is_capped: false }
}

pub fn capped(from: Size, to: Size, least: Int? = none, most: Int? = none) -> Link {
  Link { ..link(from, to, least, most), is_capped: true }
}

// Writes an amount whose unit has this fineness, like "-1/3".
pub fn written(amount: Integer, fineness: Nat) -> Text {
  (if amount.negative { "-" } else { "" }) + "{reduced(amount.magnitude, fineness)}"
}
