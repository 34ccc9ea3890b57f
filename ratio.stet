// The numbers that this package's claims are written in. None of this is compiled.

part proofs/ratio_laws, proofs/ratio_shares, proofs/ratio_units

// A rational number, which needn't be in lowest terms.
pub spec data Ratio { top: Int, bottom: Int } where bottom > 0

pub spec fn Ratio.is_zero(self) -> Bool { @top == 0 }

pub spec fn Ratio.equals(self, other: Ratio) -> Bool { @top * other.bottom == other.top * @bottom }

pub spec fn Ratio.is_below(self, other: Ratio) -> Bool { @top * other.bottom < other.top * @bottom }

pub spec fn Ratio.is_at_most(self, other: Ratio) -> Bool { not other.is_below(self) }

pub spec fn Ratio.is_between(self, lowest: Ratio, highest: Ratio) -> Bool {
  lowest.is_at_most(self) and @is_at_most(highest)
}

pub spec fn Ratio.plus(self, other: Ratio) -> Ratio {
  Ratio { top: @top * other.bottom + other.top * @bottom, bottom: @bottom * other.bottom }
}

pub spec fn Ratio.times(self, other: Ratio) -> Ratio {
  Ratio { top: @top * other.top, bottom: @bottom * other.bottom }
}

// Whether three numbers have the same bottom, and this is the sum of the other two.
pub spec fn Ratio.splits_into(self, part: Ratio, rest: Ratio) -> Bool {
  part.bottom == @bottom and rest.bottom == @bottom and @top == part.top + rest.top
}
