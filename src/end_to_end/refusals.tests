// Descriptions that have a mistake, or fixed counts that the limbs can't bear.
import server/scenarios
import /src/examples { like_plain }
import /src/grades { Grade }
import /src/limbs
import /src/main { audited_value, refusal, run_on, too_heavy_for }
import /src/orchard { bare_trunk, branch, fixed, position_of, with_spread }
import /src/tree { Description }

fn two_grades() -> Description {
  like_plain("Two grades", [bare_trunk(20)], sold: :middle_grades)
}

// The example, whose leader can't bear the apples that are fixed on "east" and "top".
fn weak_leader() -> Description {
  var described = examples.young()
  for edit own in described.branches {
    if own.name == "leader" { own.max_load_kg = 3 }
    if own.name == "east" { own.keep = 20 }
    if own.name == "top" { own.keep = 14 }
  }

  described
}

test "a branch that's listed before the one that it grows from is refused" with scenarios {
  described = like_plain("Out of order", [
    bare_trunk(30),
    branch("tip", "north", 0.1, [3], 1, diameter_mm: 16.0),
    branch("north", "trunk", 0.5, [5, 3], 10, diameter_mm: 16.0),
  ])
  expect run_on(described)
    == refusal(`branch "tip" grows from "north", which isn't listed before it`)
}

test "a grade can't be called undersized" with scenarios {
  var described = two_grades()
  described.grades.push(Grade { name: "Undersized", from_grams: 90, price_per_tray: 5 })
  expect run_on(described)
    == refusal(`grade "Undersized" has the name that's kept for fruit below the smallest grade`)
}

test "of two grades with one name, the later is quoted, though it's the lighter" with scenarios {
  var described = two_grades()
  described.grades.push(Grade { name: " 100S", from_grams: 60, price_per_tray: 5 })
  expect run_on(described) == refusal(`grade " 100S" is listed twice`)
}

test "a grade with a blank name is numbered as it's listed, and not by weight" with scenarios {
  listed = [
    Grade { name: "100s", from_grams: 170, price_per_tray: 33 },
    Grade { name: " ", from_grams: 140, price_per_tray: 24.5 },
  ]
  expect run_on(Description { ..two_grades(), grades: listed })
    == refusal("grade number 2 has a blank name")
}

test "fixed apples that a limb can't bear are refused, even if only their margin is over"
    with scenarios {
  // With no leaves, four apples weigh 40 g, and have a margin of 4 g for each 0.1 of spread.
  described = orchard.describe([
    branch("trunk", none, 0.0, [3]),
    branch("limb", "trunk", 0.0, [3], 0.044),
    fixed(branch("tip", "limb", 0.0, [3, 3]), 4),
  ])
  expect run_on(with_spread(described, 0.1)).exit_code == 0
  expect run_on(with_spread(described, 0.101)) == too_heavy_for("limb")
}

test "a refusal names the limb that can't bear its fixed apples, whatever else is done"
    with scenarios {
  expect run_on(weak_leader()) == too_heavy_for("leader")
}

test "if several limbs can't bear their fixed apples, the last listed is named" with scenarios {
  var described = weak_leader()
  for edit own in described.branches {
    if own.name == "north tip" { own.keep = 12 }
  }

  expect run_on(described) == too_heavy_for("leader")
  described.branches[position_of(described, "leader")].max_load_kg = 14
  expect run_on(described) == too_heavy_for("north tip")
}

test "if no one limb is too weak for its fixed apples, one that's overloaded is named"
    with scenarios {
  // The tip needs the near branch crowded, and the trunk can't bear that.
  described = orchard.describe([
    branch("trunk", none, 0.0, [], 0.5),
    branch("near", "trunk", 0.3, List.filled(20, 2)),
    fixed(branch("tip", "near", 0.0, [1, 1], 0.2), 2),
  ])
  expect limbs.last_too_weak(tree.Tree(described)) is none
  expect run_on(described) == too_heavy_for("tip")
  expect run_on(Description { ..described, grades: examples.plain().grades })
    == too_heavy_for("tip")
}

test "a limb that's too weak for its fixed apple alone gets a plan, if more apples lower its margin"
    with scenarios {
  var described = with_spread(
    orchard.describe([
      branch("trunk", none, 0.06, List.filled(10, 1), 0.3),
      fixed(branch("tip", "trunk", 0.0, [1]), 1),
    ]),
    0.3,
  )
  described.growth.fruitlet_grams = 1
  described.growth.full_size_grams = 1_000
  expect limbs.last_too_weak(tree.Tree(described)) == 0
  expect audited_value(described) >= 0
}
