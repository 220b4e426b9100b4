// A coin with any rational bias, tossed exactly with fair bits.

import big { Nat }

// Comes up heads with chance `heads / total`.
pub data Coin { heads: Nat, total: Nat }

// Reads the bits as the binary digits of a number between 0 and 1, and stops once it knows whether
// that's below the chance of heads. That takes at most two bits on average, whatever the bias.
pub fn Coin.toss<E>(take self, next_bit: fn() -> Bool fails E) -> Bool fails E {
  var coin = self
  while not coin.is_settled() { coin = coin.after(next_bit()) }
  not coin.heads.is_zero()
}

pub fn Coin.is_settled(self) -> Bool { @heads.is_zero() or @heads.compare(@total) >= 0 }

// Returns the coin that's left to toss once this bit is known.
pub fn Coin.after(take self, bit: Bool) -> Coin {
  doubled = @heads.add(@heads)
  heads = match doubled.checked_sub(@total) {
    some(excess) => if bit { excess } else { @total }
    none => if bit { Nat.zero() } else { doubled }
  }

  Coin { heads, total: @total }
}

// A fair bit leaves the chance of heads the same on average.
pub proof fn bit_is_fair(coin: Coin) {
  require coin.heads.value() <= coin.total.value()

  spec (zero, one) = (coin.after(false), coin.after(true))
  claim zero.heads.value() + one.heads.value() == 2 * coin.heads.value()
  claim zero.total == coin.total and one.total == coin.total
  claim max(zero.heads.value(), one.heads.value()) <= coin.total.value()

  // So each bit has at least an even chance of ending the toss.
  claim zero.is_settled() or one.is_settled()
}
