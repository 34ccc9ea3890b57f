// Saves a mixture's masses and loads them again, as a user of the package would.

import bytes
import json
import mixtures { Fraction, Mass, Mixture, Share }

test "a tank that was drawn from 1,700 times can be saved as JSON" {
  var tank = Mixture<Text>.of([("water", "9"), ("sugar", "1")])
  for _ in 0..1700 { _ = tank.take_share("12.5%") }
  saved = json.encode(tank.masses())
  expect Mixture.of(json.decode<List<(Text, Mass)>>(saved)) == tank
}

test "masses of any length can be saved as bytes" {
  var tank = Mixture<Text>.of([("water", "9"), ("sugar", "1")])
  for _ in 0..60 {
    _ = tank.take_share(Share.read("1/" + "7".repeat(100)) else panic("it's a share"))
  }

  expect Fraction.read("{tank.total()}") is none
  saved = bytes.try_decode<List<(Text, Mass)>>(bytes.encode(tank.masses()))
  expect saved is some(masses) and Mixture.of(masses) == tank
}
