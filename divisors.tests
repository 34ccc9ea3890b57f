fn nat(n: u64) -> Nat { Nat.from_u64(n) }

test gcd {
  nat(0), nat(0)   => nat(0)
  nat(0), nat(7)   => nat(7)
  nat(7), nat(0)   => nat(7)
  nat(12), nat(18) => nat(6)
}

test "it agrees with the library's" (a: List<u64>, b: List<u64>, common: List<u64>) {
  factor = Nat.from_limbs(common).add(nat(1))
  (x, y) = (Nat.from_limbs(a).mul(factor), Nat.from_limbs(b).mul(factor))
  expect gcd(x, y) == x.gcd(y)
}

test "numbers near the edges of a word agree with the library's" {
  bits = [0, 33, 63, 64, 65, 126, 127, 128, 700]
  edges = bits.flat_map(n => [nat(1).shl(n), nat(1).shl(n).add(nat(1)), nat(3).pow(n)])
  for x in edges {
    for y in edges { expect gcd(x, y) == x.gcd(y) }
  }
}

// The proofs allow any guess, so only this would notice if the guesses stopped saving time.
test "ten skips take over 500 bits off the numbers" {
  var x = nat(3).pow(each(1000, 1001, 1002)), y = nat(7).pow(564)
  before = x.bit_length()
  for _ in 0..10 {
    (x, y) = skip_ahead(x, y) else panic("the numbers have similar lengths")
  }

  expect max(x.bit_length(), y.bit_length()) < before - 500
}
