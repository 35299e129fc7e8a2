// Why adding each branch's total to its parent's, from the tips inward, counts every apple once.
part of heavy

// The totals of those branches before position `end` that are on a limb, and the limb's own.
spec fn gathered(parents: [Size], totals: [i128], limb: Int, end: Int) -> Int {
  range_list(0, max(end, limb + 1)).sum(at => part_on(parents, totals, limb, at))
}

spec fn part_on(parents: [Size], totals: [i128], limb: Int, at: Int) -> Int {
  if is_on(parents, at, limb) and totals.get(at) is some(total) { total } else { 0 }
}

// A branch is on the same limbs as its parent, apart from itself. So no limb gains or loses.
proof fn move_inward(parents: [Size], before: [i128], after: [i128], limb: Size, at: Size) {
  require parents.size == before.size == after.size, at < parents.size, parents[at] < at
  require every other, total in after {
    total == before[other] + if other == parents[at] { before[at] } else { 0 }
  }

  claim gathered(parents, after, limb, at) == gathered(parents, before, limb, at + 1)

  sum_differs_at(
    range_list(0, max(at, limb + 1)),
    parents[at],
    other => part_on(parents, after, limb, other),
    other => part_on(parents, before, limb, other),
  )
}
