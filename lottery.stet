// Turns a table of promised chances into a lottery over whole assignments.

pub module

import ./src/fraction

pub type Fraction = fraction.Fraction
pub type FractionError = fraction.FractionError
