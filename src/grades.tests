fn grade(name: Str, from_grams: AppleWeight, price_per_tray: Price) -> Grade {
  Grade { name, from_grams, price_per_tray }
}

fn three_grades() -> Grades {
  Grades([grade("huge", 250, 10), grade("small", 120, 20), grade("large", 180, 30)])
}

test "grades are put in order of weight" {
  expect three_grades().ascending.map(grade => grade.name).join(" ") == "small large huge"
}

test "two grades can't start at the same weight" {
  expect Grades([grade("a", 120, 20), grade("b", 150, 25), grade("c", 120, 30)]) fails SameWeight {
    first: "a",
    second: "c",
  }
}

test "a grade starts exactly at its weight, and the largest has no end" {
  grades = three_grades()
  expect grades.find(119.999) is none
  expect grades.find(120) == 0 and grades.find(179.999) == 0
  expect grades.find(180) == 1
  expect grades.find(10_000) == 2
}

test "an apple is paid by weight, unless it's undersized" {
  grades = three_grades()
  expect grades.worth(119.999) == 0
  expect grades.worth(120) == 120_000 * 2_000
  expect grades.worth(260) == 260_000 * 1_000
}
