// Why it doesn't matter which clusters a worker chooses.
part of instruction

proof fn choices_dont_matter(instruction: Instruction, start: [ClusterSize], branch: BranchCrop) {
  require crop.is_spread_over(start, branch)
  require allows(instruction, start, branch.clusters.map(cluster => cluster.kept))
  require if instruction is :leave(apples, _, rest) { rest == apples - 1 and rest >= 0 }
  claim leads_to(instruction, start, branch)

  prove every left: List<Kept> {
    if allows(instruction, start, left) { is_as_planned(left, branch) }
  } by {
    all_ways_agree(instruction, start, left, branch.clusters.map(cluster => cluster.kept))
  }
}

proof fn all_ways_agree(
  instruction: Instruction,
  start: [ClusterSize],
  one: [Kept],
  other: [Kept],
) {
  require allows(instruction, start, one), allows(instruction, start, other)
  require if instruction is :leave(apples, _, rest) { rest == apples - 1 and rest >= 0 }
  claim one.sum() == other.sum()
  claim every size: Kept {
    one.count(kept => kept == size) == other.count(kept => kept == size)
  }

  if instruction is :leave(apples, _, rest) {
    prove every size: Kept {
      one.count(kept => kept == size) == other.count(kept => kept == size)
    } by {
      count_left(start, one, rest, size)
      count_left(start, other, rest, size)
    }

    count_left(start, one, rest, 0)
    count_left(start, other, rest, 0)
  } else {
    prove one == other
  }
}

// Thin every cluster to `rest`, and then put one apple back on some. What's left only depends on
// how many those are.
proof fn count_left(start: [ClusterSize], left: [Kept], rest: Int, size: Int) {
  require left.size == start.size
  require every at, kept in left {
    kept == rest + 1 <= start[at] or kept == min(start[at], rest)
  }

  claim left.sum() == thinning.kept_at_level(start, rest) + left.count(kept => kept == rest + 1)
  claim size == rest + 1
    or left.count(kept => kept == size)
        + (if size == rest { left.count(kept => kept == rest + 1) } else { 0 })
      == start.count(each => min(each, rest) == size)

  if left.size > 0 { count_left(start[1..], left[1..], rest, size) }
}
