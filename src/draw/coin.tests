import ../../tests/helpers { Source }

fn coin_of(heads: Int, total: Int) -> Coin {
  Coin { heads: Nat.from_u64(u64(heads)), total: Nat.from_u64(u64(total)) }
}

// Tosses with the `count` bits of `pattern`, the highest first.
fn toss_with(coin: Coin, pattern: Int, count: Int) -> Bool {
  var source = Source {
    values: List.filled_by(count, at => (pattern >> (count - 1 - at)) & 1 == 1),
  }

  coin.toss(() => source.next())
}

test "every string of ten bits gives heads in the right proportion" {
  total = each(1..=12)
  heads = each(0..=total)

  var won = 0, undecided = 0
  for pattern in 0..1024 {
    is_heads = toss_with(coin_of(heads, total), pattern, 10) catch _ {
      undecided += 1
      continue
    }

    if is_heads { won += 1 }
  }

  expect won == 1024 * heads / total
  expect undecided == if 1024 * heads % total == 0 { 0 } else { 1 }
}

expect toss_with(coin_of(3, 3), 0, 0)
expect not toss_with(coin_of(0, 3), 0, 0)

test "a chance of one in 2^200 can still come up" {
  coin = Coin { heads: Nat.from_u64(1), total: Nat.from_u64(1).shl(200) }
  var used = 0
  is_heads = coin.toss(() => {
    used += 1
    false
  })

  expect is_heads and used == 200
}
