// Turns the rolls of a die into bits.

import ../refusal { DiceRefusal }

// A die and its last roll, whose lowest `left` binary digits are still to be used.
pub type Die {
  pub readonly sides: Int,
  roll: Int = 0,
  left: Size = 0,
  // Every roll that it has taken, and every bit that it has given.
  pub readonly rolls: ProofOnly<List<Int>> = proof_only([]),
  pub readonly bits: ProofOnly<List<Bool>> = proof_only([]),
}
  claim @sides >= 2 and are_rolls_of(@sides, @rolls)
  claim bits_of(@sides, @rolls) == @bits + digits_of(@roll, @left)
  claim is_last_needed(@sides, @rolls, @bits.size)

pub fn Die.new(sides: Int) -> Die fails DiceRefusal {
  if sides < 2 { fail :too_few_sides(sides) }
  Die { sides }
}

// Returns the next binary digit, highest first. It only asks for a roll when it has none left.
//
// The digits are only fair if each string of them is one roll's. So a die is used as the largest
// power of two that it holds, and a higher roll stands for no bits.
pub fn Die.next_bit<E>(edit self, next_roll: fn() -> Int fails E) -> Bool fails E | DiceRefusal {
  claim @sides == old @sides
  claim if succeeds {
    @rolls == old @rolls + rolls_read() and @bits == old @bits + [result]
  } except [next_roll]

  spec var rolls: List<Int> = @rolls
  while @left == 0 {
    invariant @sides == old @sides and @bits == old @bits and @rolls == old @rolls
    invariant rolls == @rolls + rolls_read() and are_rolls_of(@sides, rolls)
    invariant bits_of(@sides, rolls) == @bits + digits_of(@roll, @left)
    invariant is_last_needed(@sides, rolls, @bits.size + 1)
    invariant if @left == 0 { bits_of(@sides, @rolls) == @bits }

    roll = read_roll(next_roll)
    if roll < 0 or roll >= @sides { fail DiceRefusal.no_such_roll(roll) }
    spec rolls = rolls + [roll]

    width = @sides.bit_width() - 1
    prove width == bits_per_roll(@sides)
    if roll < 1 << width {
      @roll = roll
      @left = width
    }
  }

  @left -= 1
  bit = (@roll >> @left) & 1 == 1
  prove digits_of(@roll, @left + 1) == [bit] + digits_of(@roll, @left)
  @rolls = proof_only(rolls)
  @bits = proof_only(@bits + [bit])
  bit
}

// Every roll comes through here, so that claims can name the rolls.
fn read_roll<E>(next_roll: fn() -> Int fails E) -> Int fails E { next_roll() }

// The rolls that the present call has read so far.
pub spec fn rolls_read() -> [Int] { read_roll.calls.map(call => call.result else 0) }

pub spec fn are_rolls_of(sides: Int, rolls: [Int]) -> Bool {
  every roll in rolls { 0 <= roll < sides }
}

// The bits that these rolls stand for.
pub spec fn bits_of(sides: Int, rolls: [Int]) -> [Bool] {
  last = rolls.last() else return []
  bits_of(sides, rolls[..rolls.size - 1]) + bits_of_roll(sides, last)
}

// Without the last of these rolls, there would be fewer than `count` bits.
pub spec fn is_last_needed(sides: Int, rolls: [Int], count: Int) -> Bool {
  rolls.is_empty() or bits_of(sides, rolls[..rolls.size - 1]).size < count
}

pub spec fn bits_of_roll(sides: Int, roll: Int) -> [Bool] {
  if roll < 1 << bits_per_roll(sides) { digits_of(roll, bits_per_roll(sides)) } else { [] }
}

// How many digits the largest power of two in `sides` has room for.
pub spec fn bits_per_roll(sides: Int) -> Int {
  claim result >= 0
  claim if sides >= 1 { 1 << result <= sides < 2 << result }

  if sides < 2 { 0 } else { 1 + bits_per_roll(sides / 2) }
}

// A number's lowest binary digits, highest first.
pub spec fn digits_of(number: Int, count: Int) -> [Bool] {
  claim result.size == max(count, 0)

  if count <= 0 { return [] }
  [(number >> (count - 1)).floor_mod(2) == 1] + digits_of(number, count - 1)
}

// The number that has these binary digits, highest first.
pub spec fn number_of(bits: [Bool]) -> Int {
  claim 0 <= result < 1 << bits.size

  last = bits.last() else return 0
  2 * number_of(bits[..bits.size - 1]) + if last { 1 } else { 0 }
}

// Each string of digits is written by just one of the numbers that fit in so many.
pub proof fn digits_name_one_number(number: Int, bits: [Bool]) {
  require 0 <= number < 1 << bits.size
  decreases bits.size
  claim (digits_of(number, bits.size) == bits) == (number == number_of(bits))

  if bits.size > 0 {
    lowest_digit_is_last(number, bits.size - 1)
    digits_name_one_number(number / 2, bits[..bits.size - 1])
  }
}

proof fn lowest_digit_is_last(number: Int, count: Int) {
  require number >= 0, count >= 0
  decreases count
  claim digits_of(number, count + 1) == digits_of(number / 2, count) + [number % 2 == 1]

  if count > 0 { lowest_digit_is_last(number, count - 1) }
}
