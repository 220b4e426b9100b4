// Rounds every edge of a network up or down, and keeps each node in balance.
//
// A balanced node can't have just one fractional edge, so a walk along such edges can always go on
// until it closes a cycle. Each shift around a cycle makes an edge whole for good.

import ./coin { Coin }
import ./network { Network, Slack }
import ./shift { Shift }
import ./walk { Walk }

// Returns, for each edge, whether it's rounded up. If the bits are fair, then an edge's chance of
// that is the fraction that it carried.
pub fn round<E>(network: Network, next_bit: fn() -> Bool fails E) -> List<Bool> fails E {
  var rounding = Rounding(network)
  while rounding.coin() is some(coin) { rounding.advance(coin.toss(next_bit)) }
  rounding.rounded_up()
}

// Returns the rounding in which every coin comes up heads.
pub fn round_by_heads(network: Network) -> List<Bool> {
  var rounding = Rounding(network)
  while rounding.next is not none { rounding.advance(is_heads: true) }
  rounding.rounded_up()
}

// A rounding between two tosses. It's a value, so that a proof or a test can follow both sides of
// a coin.
pub type Rounding { slacks: List<Slack>, walk: Walk, next: Step? }

// The shift that's waiting for its coin, and where in the walk's path its cycle begins.
data Step { first: Size, shift: Shift }

pub fn Rounding.new(network: Network) -> Rounding {
  var walk = Walk(network)
  next = next_step(edit walk, network.slacks)
  Rounding { slacks: network.slacks, walk, next }
}

// Returns the coin to toss next, or none once every edge is whole.
pub fn Rounding.coin(self) -> Coin? { @next?.shift.coin() }

// Makes the shift that the coin chose, and finds the next one.
pub fn Rounding.advance(edit self, is_heads: Bool) {
  step = @next.take() else panic("a coin was waiting")
  step.shift.apply(edit @slacks, @walk.path[step.first..], is_heads)
  @walk.back_up_to(step.first)
  @next = next_step(edit @walk, @slacks)
}

pub fn Rounding.rounded_up(self) -> List<Bool> { @slacks.map(slack => slack.up.is_zero()) }

fn next_step(edit walk: Walk, slacks: [Slack]) -> Step? {
  first = try walk.find_cycle(slacks)
  Step { first, shift: Shift.around(slacks, walk.path[first..]) }
}
