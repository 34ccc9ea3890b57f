// Saves a mixture's masses and loads them again, as a user of the package would.

import bytes
import json
import mixtures { Fraction, Mass, Mixture, Share }

test "a tank that was drawn from 1,700 times can be saved as JSON" {
  var tank = Mixture<Text>.of([("water", "9"), ("sugar", "1")])
  for _ in 0..1700 { _ = tank.take_share("12.5%") }
  saved = json.encode(tank.masses())
  expect Mixture.of(json.decode<List<(Text, Mass)>>(saved)) == tank
}

test "masses of any length can be saved as bytes" {
  var tank = Mixture<Text>.of([("water", "9"), ("sugar", "1")])
  for _ in 0..60 {
    _ = tank.take_share(Share.read("1/" + "7".repeat(100)) else panic("it's a share"))
  }

  expect Fraction.read("{tank.total()}") is none
  saved = bytes.try_decode<List<(Text, Mass)>>(bytes.encode(tank.masses()))
  expect saved is some(masses) and Mixture.of(masses) == tank
}

fn milk() -> Mixture<Text> {
  Mixture.of([("water", "87.3"), ("fat", "3.9"), ("solids", "8.8")])
}

// Returns a tank of milk that's been topped up, thickened and drawn from this many times.
fn tank_after(rounds: Int) -> Mixture<Text> {
  var tank = milk().scaled("10")
  for _ in 0..rounds {
    tank.pour(milk())
    _ = tank.separate(Map.of_pairs([("water", "2%")]), others: "0%")
    _ = tank.take_mass("95")
  }

  tank
}

fn through_json(tank: Mixture<Text>) -> Mixture<Text>? {
  Mixture.of(try json.try_decode<List<(Text, Mass)>>(json.encode(tank.masses())))
}

test "an ordinary tank's JSON loads after nine rounds, and after ten only once it's rounded" {
  expect through_json(tank_after(9)) == tank_after(9)

  tank = tank_after(10)
  expect through_json(tank) is none

  rounded = Mixture.of(
    tank.masses()
      .map(((part, mass)) => (part, Fraction.read(mass.to_fixed(3)) else panic("it's a number")))
  )
  expect "{rounded}" == "water: 745.96, fat: 38.1, solids: 85.97" and rounded.total() == "870.03"
  expect through_json(rounded) == rounded
}
