fn grade(name: Str, from_grams: AppleWeight, price_per_tray: Price) -> Grade {
  Grade { name, from_grams, price_per_tray }
}

fn three_grades() -> Grades {
  Grades([grade("huge", 250, 10), grade("small", 120, 20), grade("large", 180, 30)])
}

test "grades are put in order of weight" {
  expect three_grades().ascending.map(grade => grade.name).join(" ") == "small large huge"
}

test "two grades can't start at the same weight" {
  expect Grades([grade("a", 120, 20), grade("b", 150, 25), grade("c", 120, 30)]) fails SameWeight {
    first: "a",
    second: "c",
  }
}

test "a grade starts exactly at its weight, and the largest has no end" {
  grades = three_grades()
  expect grades.find(119.999) is none
  expect grades.find(120) == 0 and grades.find(179.999) == 0
  expect grades.find(180) == 1
  expect grades.find(10_000) == 2
}

test "an apple is paid by weight, unless it's undersized" {
  grades = three_grades()
  expect grades.worth(119.999) == 0
  expect grades.worth(120) == 120_000 * 2_000
  expect grades.worth(260) == 260_000 * 1_000
}

// src/sizes.tests works out the curve at the average and at one standard deviation above it.
test "each grade gets its share of an apple, and pays for that share's own weight" {
  grades = Grades([grade("small", 200, 20), grade("large", 220, 30)])
  expect grades.share(none, 200, 0.1) == Share { apples: 0.5, weight: 92.088 }
  expect grades.share(0, 200, 0.1) == Share { apples: 0.342269, weight: 71.602 }
  expect grades.share(1, 200, 0.1) == Share { apples: 0.157731, weight: 36.310 }
  expect grades.average_worth(200, 0.1) == 71_602 * 2_000 + 36_310 * 3_000
}

test "an apple that averages below the smallest grade earns on any share that reaches it" {
  expect three_grades().average_worth(100, 0.067) > 0
  expect three_grades().average_worth(100, 0.066) == 0
}

test "a grade that starts at 0 leaves nothing undersized" (
  average: AppleWeight,
  spread: SizeSpread,
) {
  grades = Grades([grade("all", 0, 20)])
  expect grades.share(none, average, spread) == Share {}
  expect grades.average_worth(average, spread) == average.units * 2_000
}
