// A feed mill's stocks, for the tests of plans and weighing lists.

import mixtures { Mass, Mixture, Share, Stock, Target }

pub type Part = protein | fat | water | starch

// Returns 100 of a feed.
pub fn feed(protein: Mass, fat: Mass, water: Mass, starch: Mass) -> Mixture<Part> {
  Mixture.of([(:protein, protein), (:fat, fat), (:water, water), (:starch, starch)])
}

pub fn corn() -> Stock<Part> { Stock(feed("8", "4", "12", "76"), "0.2") }
pub fn soy() -> Stock<Part> { Stock(feed("48", "2", "10", "40"), "0.5") }
pub fn barley() -> Stock<Part> { Stock(feed("12", "2", "12", "74"), "0.21") }
pub fn oil() -> Stock<Part> { Stock(feed("0", "100", "0", "0"), "1") }
pub fn tap_water() -> Stock<Part> { Stock(feed("0", "0", "100", "0")) }

pub fn on_hand(stock: Stock<Part>, mass: Mass) -> Stock<Part> {
  Stock(stock.mixture.scaled(mass.mul("0.01")), stock.price, :on_hand)
}

pub fn exactly(part: Part, share: Share) -> Target<Part> { Target.exactly([part], share) }
