// Why an apple's shares add up, and none is negative: each is what lies between two edges, and a
// grade ends at the edge where the next one starts.
part of grades

pub proof fn shares_add_up(prices: Grades, average: AppleWeight, spread: SizeSpread) {
  spec positions = range_list(0, prices.ascending.size)
  claim positions.sum(at => prices.share(Size.of(at), average, spread).apples.units)
      + prices.share(none, average, spread).apples.units
    == 1_000_000
  claim positions.sum(at => prices.share(Size.of(at), average, spread).weight.units)
      + prices.share(none, average, spread).weight.units
    == average.units

  shares_fill_up(prices, prices.ascending.size, average, spread)
}

// The undersized share and those in the smallest `count` grades make up all that's below the next.
proof fn shares_fill_up(prices: Grades, count: Size, average: AppleWeight, spread: SizeSpread) {
  claim range_list(0, count).sum(at => prices.share(Size.of(at), average, spread).apples.units)
      + prices.share(none, average, spread).apples.units
    == prices.below(count, average, spread).apples.units
  claim range_list(0, count).sum(at => prices.share(Size.of(at), average, spread).weight.units)
      + prices.share(none, average, spread).weight.units
    == prices.below(count, average, spread).weight.units

  if count > 0 { shares_fill_up(prices, count - 1, average, spread) }
}

proof fn edges_rise(prices: Grades, at: Size, average: AppleWeight, spread: SizeSpread) {
  claim prices.below(at, average, spread).apples <= prices.below(at + 1, average, spread).apples
  claim prices.below(at, average, spread).weight <= prices.below(at + 1, average, spread).weight

  if at + 1 < prices.ascending.size {
    listed = prices.ascending
    sizes.never_shrinks(listed[at].from_grams, listed[at + 1].from_grams, average, spread)
  }
}
