import ./crop { Crop }
import ./orchard { branch, describe }
import ./tree { Description }

test "a tray that's a milligram short isn't promised" {
  tree = Tree(describe([branch("trunk", none, 0.0, [])]))
  expect sell_grade(tree, 18_000, 1, 27) == Sale { trays: 1, cents: 2_700 }
  expect sell_grade(tree, 17_999.999, 1, 27) == Sale { trays: 0, cents: 0 }

  // One tree's trays would be printed as 0.01 for both of these.
  expect sell_grade(tree, 180, 1_000, 27) == Sale { trays: 10, cents: 27_000 }
  expect sell_grade(tree, 179.999, 1_000, 27) == Sale { trays: 9, cents: 24_300 }
}

test "each grade is sold at its own price" {
  // With sugar to spare, the two singles are 260 g and the two doubles are 241.481 g.
  var described = describe([branch("trunk", none, 10_000.0, [1, 1, 2])])
  described.grades[2].from_grams = 250
  tree = Tree(Description { ..described, tray_kg: 10 })
  expect sell(tree, packing.pack(tree, Crop.fullest(tree)), 100) == [
    Sale { trays: 0, cents: 0 },
    Sale { trays: 4, cents: 4 * 2_700 },
    Sale { trays: 5, cents: 5 * 3_600 },
  ]
}
