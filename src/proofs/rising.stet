// Why the share below an edge never shrinks as the edge moves up: the tables rise, and so does each
// step that's taken to read them.
part of sizes

pub proof fn never_shrinks(
  low: AppleWeight,
  high: AppleWeight,
  average: AppleWeight,
  spread: SizeSpread,
) {
  require low <= high
  claim lighter_than(low, average, spread).apples <= lighter_than(high, average, spread).apples
  claim lighter_than(low, average, spread).weight <= lighter_than(high, average, spread).weight

  reach = 3 * spread.units
  width = 2 * reach * average.units
  from = 1_000 * low.units - (1_000 - reach) * average.units
  to = 1_000 * high.units - (1_000 - reach) * average.units
  if 0 < from and to < width {
    first = from * (steps * fine) / width
    second = to * (steps * fine) / width
    reading_rises(apples_below, first, second)
    reading_rises(excess_below, first, second)
    lighter = (1_000 - reach) * look_up(apples_below, first) + reach * look_up(excess_below, first)
    heavier =
      (1_000 - reach) * look_up(apples_below, second) + reach * look_up(excess_below, second)
    prove lighter * average.units <= heavier * average.units
  }
}

proof fn reading_rises(table: Table, first: Position, second: Position) {
  require first <= second
  claim look_up(table, first) <= look_up(table, second)
}
