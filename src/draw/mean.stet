// What each edge's amount is on average, given the bits so far. A draw never runs anything here.
//
// A proof can't speak of chances, so it follows this mean from bit to bit. It starts at the edge's
// fraction, the two values of the next bit move it equally far in opposite directions, and it ends
// at what the edge is rounded to. Even partway through a toss, it's a whole number of units.

part of rounding

// Returns the mean of what the edge carries beyond a whole number, in units of `1 / denominator`.
pub spec fn mean_given(network: Network, bits: [Bool], edge: Int) -> Int {
  first = started(network) else return down_at(network.slacks, edge)
  first.mean_after(first.heads(), bits, edge)
}

// The mean starts at the fraction, stays between 0 and 1, and is kept on average by the next bit.
pub proof fn mean_is_fair(network: Network, bits: [Bool], edge: Int) {
  require 0 <= edge < network.slacks.size
  claim mean_given(network, [], edge) == network.slacks[edge].down.value()
  claim 0 <= mean_given(network, bits, edge) <= network.denominator.value()
  claim mean_given(network, bits + [false], edge) + mean_given(network, bits + [true], edge)
    == 2 * mean_given(network, bits, edge)

  if started(network) is some(first) {
    stays_in_span(first, first.heads(), bits, edge)
    next_bit_is_fair(first, first.heads(), bits, edge)
  }
}

// These two run the real code. To a proof, their result is none if that doesn't return.

fn started(network: Network) -> Rounding? {
  claim if result is some(first) { first.slacks == network.slacks }

  Rounding(network)
}

fn advanced(rounding: Rounding, is_heads: Bool) -> Rounding? {
  claim if result is some(next) { next.follows(rounding, is_heads) }

  if rounding.next is none { return none }
  var next = copy rounding
  next.advance(is_heads)
  next
}

// The edge's mean once these bits are read, if the chance of heads is now `heads / total()`.
spec fn Rounding.mean_after(self, heads: Int, bits: [Bool], edge: Int) -> Int {
  bit = bits.first() else return @mean(heads, edge)
  left = heads_after(heads, @total(), bit)
  if (left == 0 or left == @total()) and advanced(self, left > 0) is some(next) {
    next.mean_after(next.heads(), bits[1..], edge)
  } else {
    @mean_after(left, bits[1..], edge)
  }
}

// A cycle repeats no edge, so a shift that fits each of its arcs fits each edge.
proof fn stays_in_span(rounding: Rounding, heads: Int, bits: [Bool], edge: Int) {
  require 0 <= heads <= rounding.total(), 0 <= edge < rounding.slacks.size
  decreases bits.size
  claim 0 <= rounding.mean_after(heads, bits, edge) <= rounding.slacks[edge].span()

  if bits.first() is some(bit) {
    left = heads_after(heads, rounding.total(), bit)
    stays_in_span(rounding, left, bits[1..], edge)
    if advanced(rounding, left > 0) is some(next) {
      stays_in_span(next, next.heads(), bits[1..], edge)
    }
  } else if rounding.next is some(step) {
    moves_once(rounding.walk.path[step.first..], edge)
  }
}

proof fn next_bit_is_fair(rounding: Rounding, heads: Int, bits: [Bool], edge: Int) {
  require 0 <= heads <= rounding.total(), 0 <= edge < rounding.slacks.size
  decreases bits.size
  claim rounding.mean_after(heads, bits + [false], edge)
      + rounding.mean_after(heads, bits + [true], edge)
    == 2 * rounding.mean_after(heads, bits, edge)

  if bits.first() is some(bit) {
    left = heads_after(heads, rounding.total(), bit)
    next_bit_is_fair(rounding, left, bits[1..], edge)
    if advanced(rounding, left > 0) is some(next) {
      next_bit_is_fair(next, next.heads(), bits[1..], edge)
    }
  } else {
    one_bit(rounding, heads, false, edge)
    one_bit(rounding, heads, true, edge)
  }
}

// If the bit settles the coin, the shift brings the edge to just where its mean already is.
proof fn one_bit(rounding: Rounding, heads: Int, bit: Bool, edge: Int) {
  require 0 <= heads <= rounding.total(), 0 <= edge < rounding.slacks.size
  claim rounding.mean_after(heads, [bit], edge)
    == rounding.mean(heads_after(heads, rounding.total(), bit), edge)
}

// The rest shows that `round` follows the same steps as `mean_given`.

// Bits that may come later. Unlike a list in the code, there can be any number of them.
spec data Later { bits: List<Bool> }

// These bits take the first rounding to the other one.
spec fn leads_to(first: Rounding, bits: [Bool], other: Rounding) -> Bool {
  every later: Later {
    every edge in 0..first.slacks.size {
      first.mean_after(first.heads(), bits + later.bits, edge)
        == other.mean_after(other.heads(), later.bits, edge)
    }
  }
}

proof fn toss_leads_on(
  first: Rounding,
  earlier: [Bool],
  rounding: Rounding,
  bits: [Bool],
  is_heads: Bool,
  next: Rounding,
) {
  require leads_to(first, earlier, rounding)
  require is_toss(rounding.heads(), rounding.total(), bits, is_heads)
  require advanced(rounding, is_heads) == next
  claim leads_to(first, earlier + bits, next)

  prove 0 < rounding.heads() < rounding.total()
  prove every later: Later {
    every edge in 0..first.slacks.size {
      first.mean_after(first.heads(), earlier + bits + later.bits, edge)
        == next.mean_after(next.heads(), later.bits, edge)
    }
  } by {
    toss_goes_on(rounding, bits[..bits.size - 1], [bits[bits.size - 1]] + later.bits, edge)
  }
}

proof fn toss_goes_on(rounding: Rounding, bits: [Bool], later: [Bool], edge: Int) {
  spec left = heads_left(rounding.heads(), rounding.total(), bits)

  require 0 < left < rounding.total()

  claim rounding.mean_after(rounding.heads(), bits + later, edge)
    == rounding.mean_after(left, later, edge)

  if bits.last() is some(last) {
    toss_goes_on(rounding, bits[..bits.size - 1], [last] + later, edge)
  }
}

proof fn end_is_final(rounding: Rounding, later: [Bool], edge: Int) {
  require rounding.next is none
  claim rounding.mean_after(0, later, edge) == down_at(rounding.slacks, edge)
}

proof fn end_is_reached(network: Network, first: Rounding, used: [Bool], last: Rounding) {
  require started(network) == first,
    leads_to(first, used, last),
    last.next is none,
    last.has_spans_of(first)
  claim every bits: List<Bool> {
    every edge, slack in last.slacks {
      if used.is_prefix_of(bits) { mean_given(network, bits, edge) == slack.down.value() }
    }
  } by {
    if used.is_prefix_of(bits) { end_is_final(last, bits[used.size..], edge) }
  }
}
