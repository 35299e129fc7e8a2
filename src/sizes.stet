// How an apple's real weight varies about its average. It follows a normal curve that's cut off
// three standard deviations each side, and scaled up to make one whole apple again.
//
// The curve is read from tables in whole numbers. So the parts of an apple add up exactly, and a
// part never shrinks as it takes in more weights, which floats wouldn't promise.
part proofs/rising

import math { tau }
import ./grades { AppleWeight, Grams }

// The standard deviation of an apple's weight, over its average.
pub type SizeSpread = Decimal(3) where 0 <= it <= 0.3

pub type Apples = Decimal(6)

// Some of one apple, and what that much of it weighs.
pub data Share { apples: Apples = 0, weight: Grams = 0 }

const steps = 16_384       // in a table, from the lightest apple to the heaviest
const fine = 16_384        // positions in each step
const whole = 536_870_912  // a table's last entry

// A running total, from nothing up to `whole`.
type Entry = Int where 0 <= it <= whole
type Table = List<Entry> where it.size == steps + 1 and it.is_sorted()
type Position = Int where 0 <= it < steps * fine

// The part of an apple that's lighter than each step.
const apples_below: Table = tabulate(z => area(z))

// Each apple weighs as much as the lightest one, plus an excess. This is the part of the average
// excess that comes from the apples lighter than each step. It's the same for every spread.
const excess_below: Table = tabulate(z => 3.0 * area(z) - (height(z) - height(-3.0)))

// The normal curve at `z` standard deviations, and the area under it from the lower cut to there.
fn height(z: F64) -> F64 { (-z * z / 2.0).exp() / tau.sqrt() }
fn area(z: F64) -> F64 { ((z / 2.0.sqrt()).erf() - (-3.0 / 2.0.sqrt()).erf()) / 2.0 }

// Returns a running total at each step, scaled to end at `whole`.
fn tabulate(total: fn(F64) -> F64) -> List<Entry> {
  List.filled_by(steps + 1, step => {
    part = total(6.0 * F64(step) / F64(steps) - 3.0) / total(3.0)
    Entry((part * F64(whole)).round().to_int() else panic("a part is from 0 to 1"))
  })
}

// Returns the share of an apple that's lighter than `edge`, to a millionth and a milligram.
pub fn lighter_than(edge: AppleWeight, average: AppleWeight, spread: SizeSpread) -> Share {
  claim never panics
  claim 0 <= result.apples <= 1 and 0 <= result.weight <= average

  // No apple is more than three standard deviations from the average.
  claim if 1_000 * edge.units <= (1_000 - 3 * spread.units) * average.units { result == Share {} }
  claim if 1_000 * edge.units > (1_000 + 3 * spread.units) * average.units {
    result == Share { apples: 1, weight: average }
  }

  // `reach` is three standard deviations, in thousandths of the average. The rest are micrograms.
  reach = 3 * spread.units
  above_lightest = 1_000 * edge.units - (1_000 - reach) * average.units
  width = 2 * reach * average.units
  if above_lightest <= 0 { return Share {} }
  if above_lightest >= width { return Share { apples: 1, weight: average } }

  position = above_lightest * (steps * fine) / width
  apples = look_up(apples_below, position)
  weight = (1_000 - reach) * apples + reach * look_up(excess_below, position)
  Share {
    apples: Apples.units(nearest(apples * 1_000_000, whole)),
    weight: Grams.units(nearest(weight * average.units, 1_000 * whole)),
  }
}

// Reads a table along a straight line between two steps.
fn look_up(table: Table, position: Position) -> Entry {
  step = position / fine
  table[step] + (table[step + 1] - table[step]) * (position % fine) / fine
}

fn nearest(a: Int, b: Int) -> Int { (a + b / 2) / b }
