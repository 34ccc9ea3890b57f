// Amounts of mixed material, such as paint, feed, soil or drinks, with exact arithmetic.

pub module

import ./fraction
import ./ratio
import ./share

// An exact number that's 0 or more.
pub type Fraction = fraction.Fraction

// An amount of material. The unit is up to you, as long as you keep to one.
pub type Mass = Fraction

// An exact number from 0 to 1, such as a concentration or a recovery rate.
pub type Share = share.Share

// The numbers that the claims are written in. Only proofs can use them.
pub type Ratio = ratio.Ratio
