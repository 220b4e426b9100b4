// Rounds every edge of a network up or down, and keeps each node in balance.
//
// A balanced node can't have just one fractional edge, so a walk along such edges can always go on
// until it closes a cycle. Each shift around a cycle makes an edge whole for good.

part mean

import ./coin { Coin, bits_read, heads_after, heads_left, is_toss }
import ./network { Network, Slack, has_edge }
import ./shift { Shift, moves_once, net_raises }
import ./walk { Walk }

// Returns, for each edge, whether it's rounded up. If the bits are fair, then an edge's chance of
// that is the fraction that it carried.
pub fn round<E>(network: Network, next_bit: fn() -> Bool fails E) -> List<Bool> fails E {
  claim if succeeds { is_reached_by(result, network, bits_read()) } except [next_bit]

  var rounding = Rounding(network)
  spec first = rounding
  while rounding.coin() is some(coin) {
    invariant leads_to(first, bits_read(), rounding) and rounding.has_spans_of(first)

    spec (before, earlier) = (rounding, bits_read())
    is_heads = coin.toss(next_bit)
    rounding.advance(is_heads)

    // This is the same step that `mean_given` takes.
    prove advanced(before, is_heads) == rounding
    proof toss_leads_on(first, earlier, before, bits_read()[earlier.size..], is_heads, rounding)
  }

  proof end_is_reached(network, first, bits_read(), rounding)
  rounding.rounded_up()
}

// Returns the rounding in which every coin comes up heads.
pub fn round_by_heads(network: Network) -> List<Bool> {
  var rounding = Rounding(network)
  while rounding.next is not none { rounding.advance(is_heads: true) }
  rounding.rounded_up()
}

// A rounding between two tosses. It's a value, so that a proof or a test can follow both sides of
// a coin.
pub type Rounding { slacks: List<Slack>, walk: Walk, next: Step? }
  claim @walk.is_on(@slacks)
  claim is_next(@next, @walk, @slacks)

// The shift that's waiting for its coin, and where in the walk's path its cycle begins.
data Step { first: Size, shift: Shift }

pub fn Rounding.new(network: Network) -> Rounding {
  claim result.slacks == network.slacks

  var walk = Walk(network)
  next = next_step(edit walk, network.slacks)
  Rounding { slacks: network.slacks, walk, next }
}

// Returns the coin to toss next, or none once every edge is whole.
pub fn Rounding.coin(self) -> Coin? { @next?.shift.coin() }

// Makes the shift that the coin chose, and finds the next one.
pub fn Rounding.advance(edit self, is_heads: Bool) {
  claim @follows(old self, is_heads)

  // An edge that's whole stays as it is, and one more becomes whole. So the tosses come to an end.
  claim @slacks.size == (old @slacks).size
  claim every edge, slack in old @slacks {
    if not slack.is_fractional() {
      @slacks[edge].down.value() == slack.down.value()
        and @slacks[edge].up.value() == slack.up.value()
    }
  }

  claim any edge, slack in old @slacks {
    slack.is_fractional() and not @slacks[edge].is_fractional()
  }

  step = @next.take() else panic("a coin was waiting")
  spec cycle = @walk.path[step.first..]
  step.shift.apply(edit @slacks, @walk.path[step.first..], is_heads)
  prove every edge in 0..@slacks.size {
    if not has_edge(cycle, edge) {
      @slacks[edge].down.value() == (old @slacks)[edge].down.value()
        and @slacks[edge].up.value() == (old @slacks)[edge].up.value()
    }
  }

  prove every arc in cycle {
    net_raises(cycle, arc.edge) == if arc.raises { 1 } else { -1 }
  }

  @walk.back_up_to(step.first)
  @next = next_step(edit @walk, @slacks)
}

pub fn Rounding.rounded_up(self) -> List<Bool> { @slacks.map(slack => slack.up.is_zero()) }

fn next_step(edit walk: Walk, slacks: [Slack]) -> Step? {
  proved require walk.is_on(slacks)
  claim walk.is_on(slacks) and is_next(result, walk, slacks)

  first = try walk.find_cycle(slacks)
  Step { first, shift: Shift.around(slacks, walk.path[first..]) }
}

// The claims above are written in these terms.

// Given any bits that begin with those that were read, each edge is certain to be rounded this way.
pub spec fn is_reached_by(is_up: [Bool], network: Network, used: [Bool]) -> Bool {
  is_up.size == network.slacks.size and every bits: List<Bool> {
    if used.is_prefix_of(bits) {
      every edge in 0..is_up.size {
        mean_given(network, bits, edge) == if is_up[edge] { network.denominator.value() } else { 0 }
      }
    }
  }
}

// The waiting coin comes up heads with chance `heads() / total()`.
spec fn Rounding.heads(self) -> Int {
  if @next is some(step) { step.shift.backward.value() } else { 0 }
}

spec fn Rounding.total(self) -> Int {
  if @next is some(step) { step.shift.forward.value() + step.shift.backward.value() } else { 0 }
}

// The edge's mean after the waiting shift, if the chance of heads were `heads / total()`.
spec fn Rounding.mean(self, heads: Int, edge: Int) -> Int {
  step = @next else return down_at(@slacks, edge)
  down_at(@slacks, edge) + (heads - @heads()) * net_raises(@walk.path[step.first..], edge)
}

spec fn down_at(slacks: [Slack], edge: Int) -> Int {
  if slacks.get(edge) is some(slack) { slack.down.value() } else { 0 }
}

spec fn Rounding.follows(self, before: Rounding, is_heads: Bool) -> Bool {
  @has_spans_of(before) and every edge, slack in @slacks {
    slack.down.value() == before.mean(if is_heads { before.total() } else { 0 }, edge)
  }
}

spec fn Rounding.has_spans_of(self, other: Rounding) -> Bool {
  @slacks.size == other.slacks.size
    and every edge, slack in @slacks { slack.span() == other.slacks[edge].span() }
}

// The step is the longest shift around the walk's cycle. If there's none, every edge is whole.
spec fn is_next(next: Step?, walk: Walk, slacks: [Slack]) -> Bool {
  step = next else return every slack in slacks { not slack.is_fractional() }
  walk.closes_at(step.first) and step.shift.is_longest(slacks, walk.path[step.first..])
}
