// A morning at a dairy: milk is pooled, skimmed, brought to a standard fat content and bottled.

import mixtures { Mixture, Unreachable }

type Part = water | fat | solids

fn describe(name: Str, mixture: Mixture<Part>) {
  shares = mixture.shares().map(((part, share)) => "{share.to_percent(2)} {part}")
  Console.print("{name}: {mixture.total().to_fixed(3)} kg, {shares.join(", ")}")
}

fn main() {
  jersey = Mixture<Part>.of([(:water, "342"), (:fat, "20.4"), (:solids, "37.6")])
  holstein = Mixture<Part>.of([(:water, "526.2"), (:fat, "21.6"), (:solids, "52.2")])
  delivered = Mixture.blend([jersey, holstein])
  describe("Delivered", delivered)

  var vat = copy delivered
  var cream = vat.separate(Map.of_pairs([(:fat, "98%")]), others: "6%")
  describe("Cream", cream)
  describe("Skimmed", vat)
  if cream.share_of(:fat, leaving_out: [:water]) is some(share) {
    Console.print("The cream's dry matter is {share.to_percent(1)} fat")
  }

  // The cream is more than 40% fat, but there isn't enough of it to make the whole vat that rich.
  _ = vat.addition_for(:fat, "10%", cream, supply: :on_hand) catch Unreachable(refusal) {
    Console.print("Refused: {refusal}")
  }

  needed = vat.addition_for(:fat, "3.5%", cream, supply: :on_hand).total()
  Console.print("For 3.5% fat, add {needed} kg of cream, which is about {needed.to_fixed(3)}")
  vat.pour(cream.take_mass(needed))
  bottle = vat.take_mass("1.03")
  describe("A bottle", bottle)

  Console.print("Nothing was lost: {Mixture.blend([vat, cream, bottle]) == delivered}")

  var sample = vat.take_mass("0.1")
  water = sample.dilute(:fat, "0.5%", solvent: :water)
  describe("A lab sample, with {water} kg of water", sample)
}
