// Signed rationals for the models, which share no code with the package's own numbers.

import big { Integer }
import mixtures { Fraction }

pub data Number { top: Integer, bottom: Integer }

pub fn number(top: Int, bottom: Int = 1) -> Number {
  reduced(Integer.from_int(top), Integer.from_int(bottom))
}

fn reduced(top: Integer, bottom: Integer) -> Number {
  common = Integer.from_sign_and_magnitude(bottom.negative, top.magnitude.gcd(bottom.magnitude))
  Number {
    top: top.div_rounded(common, :down) else panic("the bottom isn't 0"),
    bottom: bottom.div_rounded(common, :down) else panic("the bottom isn't 0"),
  }
}

pub fn Number.plus(self, other: Number) -> Number {
  reduced(@top.mul(other.bottom).add(other.top.mul(@bottom)), @bottom.mul(other.bottom))
}

pub fn Number.minus(self, other: Number) -> Number { @plus(other.times(number(-1))) }

pub fn Number.times(self, other: Number) -> Number {
  reduced(@top.mul(other.top), @bottom.mul(other.bottom))
}

pub fn Number.over(self, other: Number) -> Number {
  reduced(@top.mul(other.bottom), @bottom.mul(other.top))
}

pub fn Number.sign(self) -> Int { @top.sign() }

// This doesn't reduce, so comparing with it also tests that a Fraction is in lowest terms.
pub fn exact(fraction: Fraction) -> Number {
  Number { top: fraction.numerator.to_integer(), bottom: fraction.denominator.to_integer() }
}
