// A coin with any rational bias, tossed exactly with fair bits.

import big { Nat }

// Comes up heads with chance `heads / total`.
pub data Coin { heads: Nat, total: Nat }

// Reads the bits as the binary digits of a number between 0 and 1, and stops once it knows whether
// that's below the chance of heads. That takes at most two bits on average, whatever the bias.
pub fn Coin.toss<E>(take self, next_bit: fn() -> Bool fails E) -> Bool fails E {
  spec heads = (old @heads).value()
  spec total = (old @total).value()
  claim if succeeds and heads <= total { is_toss(heads, total, bits_read(), result) } except [
    next_bit,
  ]

  var coin = self
  while not coin.is_settled() {
    invariant coin.total.value() == total
    invariant if heads <= total { coin.heads.value() == heads_left(heads, total, bits_read()) }
    invariant if heads <= total { are_needed(heads, total, bits_read()) }

    coin = coin.after(read_bit(next_bit))
  }

  not coin.heads.is_zero()
}

// Every bit comes through here, so that claims can name the bits.
fn read_bit<E>(next_bit: fn() -> Bool fails E) -> Bool fails E { next_bit() }

pub fn Coin.is_settled(self) -> Bool { @heads.is_zero() or @heads.compare(@total) >= 0 }

// Returns the coin that's left to toss once this bit is known.
pub fn Coin.after(take self, bit: Bool) -> Coin {
  claim result.total == @total
  claim if @heads.value() <= @total.value() {
    result.heads.value() == heads_after(@heads.value(), @total.value(), bit)
  }

  doubled = @heads.add(@heads)
  heads = match doubled.checked_sub(@total) {
    some(excess) => if bit { excess } else { @total }
    none => if bit { Nat.zero() } else { doubled }
  }

  Coin { heads, total: @total }
}

// The bits that the present call has read so far.
pub spec fn bits_read() -> [Bool] { read_bit.calls.map(call => call.result else false) }

pub spec fn heads_after(heads: Int, total: Int, bit: Bool) -> Int {
  if bit { max(2 * heads - total, 0) } else { min(2 * heads, total) }
}

pub spec fn heads_left(heads: Int, total: Int, bits: [Bool]) -> Int {
  claim if 0 <= heads <= total { 0 <= result <= total }

  last = bits.last() else return heads
  heads_after(heads_left(heads, total, bits[..bits.size - 1]), total, last)
}

// The coin wasn't yet settled when the last of these bits was read.
pub spec fn are_needed(heads: Int, total: Int, bits: [Bool]) -> Bool {
  bits.is_empty() or 0 < heads_left(heads, total, bits[..bits.size - 1]) < total
}

// Just these bits settle the coin, and it lands on this side.
pub spec fn is_toss(heads: Int, total: Int, bits: [Bool], is_heads: Bool) -> Bool {
  heads_left(heads, total, bits) == (if is_heads { total } else { 0 })
    and are_needed(heads, total, bits)
}

// A fair bit leaves the chance of heads the same on average.
pub proof fn bit_is_fair(coin: Coin) {
  require coin.heads.value() <= coin.total.value()

  spec (after_zero, after_one) = (coin.after(false), coin.after(true))
  claim after_zero.heads.value() + after_one.heads.value() == 2 * coin.heads.value()
  claim after_zero.total == coin.total and after_one.total == coin.total
  claim max(after_zero.heads.value(), after_one.heads.value()) <= coin.total.value()

  // So each bit has at least an even chance of ending the toss.
  claim after_zero.is_settled() or after_one.is_settled()
}
