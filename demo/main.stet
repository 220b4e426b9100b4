// Four people have chances of three rooms. Cy and Di are new, and between them they're promised
// exactly one room.

import lottery { Assignment, Fraction, Quota, Table }

const people: List<Text> = ["Ann", "Bo", "Cy", "Di"]
const rooms: List<Text> = ["attic", "garden", "study"]

fn describe(assignment: Assignment) -> Text {
  assignment.awards.map(award => "{people[award.claimant]}: {rooms[award.item]}").join(", ")
}

fn main() {
  shares: List<List<Fraction>> = [
    [Fraction(2, 3), Fraction(1, 6), Fraction(1, 6)],
    [Fraction(1, 3), Fraction(1, 3), Fraction(1, 3)],
    [Fraction(0), Fraction(1, 2), Fraction(1, 6)],
    [Fraction(0), Fraction(0), Fraction(1, 3)],
  ]

  newcomers = Quota { group: :claimants([2, 3]), at_least: 1, at_most: 1 }
  table = Table.from_rows(shares, [newcomers])

  for outcome in table.outcomes() {
    Console.print("{outcome.chance} {describe(outcome.assignment)}")
  }

  drawn = table.draw(() => Random.below(2) == 1)
  Console.print("drawn: {describe(drawn)}")
}
