// Turns the rolls of a die into bits.

import ./refusal { DiceRefusal }

// A die and its last roll, whose lowest `left` binary digits are still to be used.
pub type Die { sides: Int, roll: Int = 0, left: Size = 0 }

pub fn Die.new(sides: Int) -> Die fails DiceRefusal {
  if sides < 2 { fail :too_few_sides(sides) }
  Die { sides }
}

// Returns the next binary digit, highest first. It only asks for a roll when it has none left.
//
// The digits are only fair if each string of them is one roll's. So a die is used as the largest
// power of two that it holds, and a higher roll stands for no bits.
pub fn Die.next_bit<E>(edit self, next_roll: fn() -> Int fails E) -> Bool fails E | DiceRefusal {
  while @left == 0 {
    roll = next_roll()
    if roll < 0 or roll >= @sides { fail DiceRefusal.no_such_roll(roll) }

    width = @sides.bit_width() - 1
    if roll < 1 << width {
      @roll = roll
      @left = width
    }
  }

  @left -= 1
  (@roll >> @left) & 1 == 1
}
