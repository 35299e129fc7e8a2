fn pool(parent: Size, supply: F64, demand: F64, resistance: F64 = 0.1) -> Pool {
  Pool { parent, resistance, supply, demand }
}

test "one pool settles where its leaves and fruit balance" {
  // 10 * (1 - 0.5) == 6 * 0.5 * 1.25 / 0.75
  expect steady_levels([pool(0, 10.0, 6.0)], 0.25)[0].is_near(0.5, 1e-12)
}

test "a tree with no leaves has no sugar, and one with no fruit is saturated" {
  expect steady_levels([pool(0, 0.0, 0.0), pool(0, 0.0, 0.0)], 0.1) == [0.0, 0.0]
  expect steady_levels([pool(0, 0.0, 0.0), pool(0, 0.0, 5.0)], 0.1) == [0.0, 0.0]
  levels = steady_levels([pool(0, 0.0, 0.0), pool(0, 3.0, 0.0)], 0.1)
  expect levels.all(level => level.is_near(1.0, 1e-12))
}

test "fruit that are nearer to the leaves get more" {
  levels = steady_levels([pool(0, 10.0, 0.0), pool(0, 0.0, 3.0), pool(1, 0.0, 3.0)], 0.1)
  expect levels[0] > levels[1] > levels[2] > 0.0
}

test "fruit compete, so taking some off one branch feeds another" {
  crowded = steady_levels([pool(0, 10.0, 0.0), pool(0, 0.0, 6.0), pool(0, 0.0, 6.0)], 0.1)
  thinned = steady_levels([pool(0, 10.0, 0.0), pool(0, 0.0, 6.0), pool(0, 0.0, 2.0)], 0.1)
  expect thinned[1] > crowded[1]
}

data Drawn { parent: u8, resistance: u8, supply: u8, demand: u8 }

// This writes out the equations from the top of sugar.stet, and calls nothing of the solver's.
test "every pool balances, and the fruit take just what the leaves send" (
  drawn: List<Drawn>,
  half: u8,
) {
  half_saturation = (F64(half) + 1.0) / 256.0
  var pools = List<Pool>()
  for at, given in drawn {
    resistance = (F64(given.resistance) + 1.0) / 100.0
    pools.push(
      pool(Int(given.parent) % max(at, 1), F64(given.supply), F64(given.demand), resistance)
    )
  }

  levels = steady_levels(pools, half_saturation)
  var gains = List.filled(pools.size, 0.0), sent = 0.0, taken = 0.0
  for at, branch in pools {
    level = levels[at]
    expect -1e-12 <= level <= 1.0 + 1e-12
    from_leaves = branch.supply * (1.0 - level)
    to_fruit = branch.demand * (1.0 + half_saturation) * level / (half_saturation + level)
    to_parent = (level - levels[branch.parent]) / branch.resistance
    gains[at] += from_leaves - to_fruit - to_parent
    gains[branch.parent] += to_parent
    sent += from_leaves
    taken += to_fruit
  }

  expect gains.all(gain => gain.abs() < 1e-7)
  expect (sent - taken).abs() < 1e-7
}

table Magnitude | value: F64 {
  zero          | 0.0
  tiny          | 1e-12
  small         | 1e-4
  one           | 1.0
  large         | 1e6
  huge          | 1e15
}

test "the levels settle, however lopsided the figures are" (
  drawn: List<(u8, Magnitude, Magnitude, Magnitude)>,
) {
  var pools = List<Pool>()
  for at, (parent, supply, demand, resistance) in drawn {
    pools.push(pool(Int(parent) % max(at, 1), supply.value, demand.value, resistance.value))
  }

  expect steady_levels(pools, each(0.001, 1.0)).all(level => -1e-9 <= level <= 1.0 + 1e-9)
}
