fn dosing(base: (u64, u64), additive: (u64, u64), supply: Supply) -> Dosing {
  require base.1 > 0, base.0 <= base.1, additive.0 <= additive.1

  Dosing { base: concentration(base), additive: concentration(additive), supply }
}

fn concentration(masses: (u64, u64)) -> Concentration {
  Concentration { part: Nat.from_u64(masses.0), whole: Nat.from_u64(masses.1) }
}

test "an unlimited supply reaches anything short of its own share" {
  sweetening = dosing((10, 100), (25, 50), :unlimited)
  expect "{sweetening.reach()}" == "from 10% up to, but not including, 50%"
  expect sweetening.multiple_for("10%") == "0" and sweetening.multiple_for("49%") == "78"
  expect sweetening.multiple_for(each("9%", "50%", "51%")) is none
}

test "what's on hand reaches as far as all of it does" {
  thinning = dosing((40, 100), (0, 100), :on_hand)
  expect "{thinning.reach()}" == "from 40% down to 20%"
  expect thinning.multiple_for("20%") == "1" and thinning.multiple_for("19.99%") is none
}

test "an additive with the same share, or with no mass, changes nothing" {
  stuck = dosing((1, 3), each((2, 6), (0, 0)), each(Supply.all))
  expect "{stuck.reach()}" == "only 1/3 (about 33.33%)" and stuck.reach().includes_limit
  expect stuck.multiple_for("1/3") == "0" and stuck.multiple_for("34%") is none
}
