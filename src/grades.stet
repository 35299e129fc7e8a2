// The packhouse's size grades, and what an apple is worth in them.
part proofs/shares

import json { Json }
import unicode
import ./sizes { Share, SizeSpread }

pub type Grams = Decimal(3)
pub type Dollars = Decimal(2)
pub type AppleWeight = Grams where 0 <= it <= 10_000
pub type Price = Dollars where 0 <= it <= 1_000_000

// A grade takes every apple from its own weight up to the next grade's.
pub data Grade { name: Text, from_grams: AppleWeight, price_per_tray: Price }

pub Grade is Json

// Milligrams of fruit times cents a tray. All trays weigh the same, so this is in proportion to
// money, and crops can be compared with no rounding.
pub type Worth = i128

// What the plan calls fruit below the smallest grade.
pub const undersized_name = "undersized"

pub type Grades { pub readonly ascending: List<Grade> }
  claim every i in 0..@ascending.size {
    every j in 0..i { @ascending[j].from_grams < @ascending[i].from_grams }
  }
  claim have_own_names(@ascending)

// No name is blank or "undersized", and no two are the same, ignoring case and spaces at the ends.
pub spec fn have_own_names(listed: [Grade]) -> Bool {
  every at, grade in listed {
    key = unicode.name_key(grade.name)
    not key.is_empty()
      and key != "undersized"
      and every earlier in 0..at { unicode.name_key(listed[earlier].name) != key }
  }
}

pub data SameWeight { first: Text, second: Text }

// `number` counts from 1, as the grades were listed.
pub type BadName = blank(number: Int) | reserved(Text) | repeated(Text)

pub spec fn start_apart(listed: [Grade]) -> Bool {
  every i in 0..listed.size {
    every j in 0..i { listed[j].from_grams != listed[i].from_grams }
  }
}

// The grades may be in any order, but two can't share a name or start at the same weight.
pub fn Grades.new(listed: [Grade]) -> Grades {
  claim if succeeds { is_permutation(result.ascending, listed) }
  claim if have_own_names(listed) and start_apart(listed) { succeeds }

  check_names(listed)
  ascending = listed.sorted_by(grade => grade.from_grams)
  for at in 1..ascending.size {
    if ascending[at - 1].from_grams >= ascending[at].from_grams {
      fail SameWeight { first: ascending[at - 1].name, second: ascending[at].name }
    }
  }

  Grades { ascending }
}

fn check_names(listed: [Grade]) {
  claim succeeds == have_own_names(listed)

  var seen = Set<Text>()
  for at, grade in listed {
    key = unicode.name_key(grade.name)
    if key.is_empty() { fail BadName.blank(at + 1) }
    if key == undersized_name { fail BadName.reserved(grade.name) }
    if not seen.add(key) { fail BadName.repeated(grade.name) }
  }
}

// Returns the position of an apple's grade, or none if it's undersized.
pub fn Grades.find(self, weight: AppleWeight) -> Size? {
  claim (result is none) == every grade in @ascending { weight < grade.from_grams }
  claim if result is some(at) {
    at < @ascending.size
      and @ascending[at].from_grams <= weight
      and every larger in at + 1..@ascending.size { weight < @ascending[larger].from_grams }
  }

  @ascending.find_last_where(grade => grade.from_grams <= weight)
}

// Returns the worth of an apple that has just this weight.
pub fn Grades.worth(self, weight: AppleWeight) -> Worth {
  // An apple below the smallest grade is worth nothing.
  claim if every grade in @ascending { weight < grade.from_grams } { result == 0 }

  // Any other is paid by weight, at the price of the largest grade that it reaches.
  claim if @find(weight) is some(at) {
    result == weight.units * @ascending[at].price_per_tray.units
  }

  at = @find(weight) else return 0
  weight.units * @ascending[at].price_per_tray.units
}

// Returns the share of an apple that's in a grade, or that's undersized if the grade is none.
pub fn Grades.share(self, grade: Size?, average: AppleWeight, spread: SizeSpread) -> Share {
  claim never panics
  claim 0 <= result.apples <= 1 and 0 <= result.weight <= average

  // No grade gets any of an apple that can't reach it, even at three standard deviations.
  claim if grade is some(at)
      and @ascending.get(at) is some(own)
      and 1_000 * own.from_grams.units > (1_000 + 3 * spread.units) * average.units {
    result == Share {}
  }

  // With no spread, the whole apple is in the grade of its average.
  claim if spread == 0 {
    result == if @find(average) == grade { Share { apples: 1, weight: average } } else { Share {} }
  }

  at = grade else return @below(0, average, spread)
  proof edges_rise(self, at, average, spread)
  lower = @below(at, average, spread)
  upper = @below(at + 1, average, spread)
  Share { apples: upper.apples - lower.apples, weight: upper.weight - lower.weight }
}

// Returns the share of an apple that misses the grade at `at`. Past the largest, that's all of it.
fn Grades.below(self, at: Int, average: AppleWeight, spread: SizeSpread) -> Share {
  grade = @ascending.get(at) else return Share { apples: 1, weight: average }
  sizes.lighter_than(grade.from_grams, average, spread)
}

// A share is paid by weight at its grade's price, and the undersized one earns nothing.
pub spec fn earned(prices: Grades, grade: Size?, milligrams: Int) -> Int {
  if grade is some(at) and prices.ascending.get(at) is some(paid) {
    milligrams * paid.price_per_tray.units
  } else {
    0
  }
}

pub spec fn earned_by_shares(prices: Grades, average: AppleWeight, spread: SizeSpread) -> Int {
  earned_below(prices, prices.ascending.size, average, spread)
}

// What the shares in the smallest `count` grades earn.
pub spec fn earned_below(
  prices: Grades,
  count: Size,
  average: AppleWeight,
  spread: SizeSpread,
) -> Int {
  range_list(0, count)
    .sum(at => earned(prices, Size.of(at), prices.share(Size.of(at), average, spread).weight.units))
}

// Returns what an apple is worth on average, over all the weights that it may have.
pub fn Grades.average_worth(self, average: AppleWeight, spread: SizeSpread) -> Worth {
  claim result == earned_by_shares(self, average, spread)

  if spread == 0 { return @worth(average) }

  var worth = i128(0), lower = @below(0, average, spread).weight
  for at, grade in @ascending {
    invariant worth == earned_below(self, at, average, spread)
    invariant lower == @below(at, average, spread).weight

    upper = @below(at + 1, average, spread).weight
    worth += (upper - lower).units * grade.price_per_tray.units
    lower = upper
  }

  worth
}
