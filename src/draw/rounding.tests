import big { Nat }

// Each edge is (from, to, sixths).
fn network_of(edges: [(Size, Size, u64)]) -> Network {
  var network = Network.new(Nat.from_u64(6))
  for (from, to, sixths) in edges { network.add_edge(from, to, Nat.from_u64(sixths % 6)) }
  network
}

fn round_by_coins(network: Network, toss: fn(Coin) -> Bool) -> List<Bool> {
  var rounding = Rounding(network)
  while rounding.coin() is some(coin) { rounding.advance(toss(coin)) }
  rounding.rounded_up()
}

test "a single cycle goes up or down as one, on a coin that's as biased as its amount" {
  network = network_of([(0, 1, 2), (1, 2, 2), (2, 0, 2)])
  is_heads = each(true, false)

  var coins = List<Coin>()
  is_up = round_by_coins(network, coin => {
    coins.push(coin)
    is_heads
  })

  [coin] = coins else panic("one shift settles a single cycle")
  expect is_up == [is_up[0], is_up[0], is_up[0]]
  expect coin.heads.to_u64() == (if is_up[0] == is_heads { 2 } else { 4 })
  expect coin.total.to_u64() == 6
}

test "a whole network needs no toss" {
  network = network_of([(0, 1, 6), (1, 0, 6)])
  expect round(network, () => panic("no toss")) == [false, false]
}

type Node = Int where 0 <= it < 5

test "every node stays in balance" (amounts: List<(Node, Node, Node, u8)>, tosses: u64) {
  // A sum of triangles is balanced.
  var sixths = Map<(Size, Size), u64>()
  for (a, b, c, amount) in amounts {
    for (from, to) in [(a, b), (b, c), (c, a)] {
      if from != to { sixths.get_or_insert((from, to), 0) += u64(amount) }
    }
  }

  edges = sixths.map((ends, amount) => (ends.0, ends.1, amount))
  var left = tosses
  is_up = round_by_coins(network_of(edges), _ => {
    left >>= 1
    left % 2 == 1
  })

  var balance = [0; 5]
  for edge, (from, to, amount) in edges {
    expect amount % 6 != 0 or not is_up[edge]
    rounded = Int(amount / 6) + Int(is_up[edge])
    balance[from] -= rounded
    balance[to] += rounded
  }

  expect balance == [0; 5]
}
