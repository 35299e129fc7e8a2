// Why the bins add up: each apple is in one grade, or else is undersized.
part of packing

proof fn bins_add_up(tree: Tree, picked: Crop, packout: Packout) {
  require is_crop_of(tree, picked), is_packout_of(tree, picked, packout)
  claim adds_up(packout)

  measure_adds_up(tree, picked, packout, :apples)
  measure_adds_up(tree, picked, packout, :milligrams)
  measure_adds_up(tree, picked, packout, :worth)
}

spec fn measured(bin: Bin, measure: Measure) -> Int {
  match measure {
    :apples => bin.apples
    :milligrams => bin.weight.units
    :worth => bin.worth
  }
}

proof fn measure_adds_up(tree: Tree, picked: Crop, packout: Packout, measure: Measure) {
  require is_crop_of(tree, picked), is_packout_of(tree, picked, packout)
  claim packout.graded.sum(bin => measured(bin, measure)) + measured(packout.undersized, measure)
    == measured(packout.whole, measure)

  prices = tree.grades
  branches = picked.branches
  each_branch_is_sorted_once(prices, branches, measure)
  prove every grade, bin in packout.graded {
    measured(bin, measure) == binned(prices, branches, grade, measure)
  }

  prove packout.graded.map(bin => measured(bin, measure))
    == range_list(0, prices.ascending.size).map(grade => binned(prices, branches, grade, measure))
  prove packout.graded.sum(bin => measured(bin, measure))
    == range_list(0, prices.ascending.size).sum(grade => binned(prices, branches, grade, measure))
  prove measured(packout.whole, measure)
      == branches.sum(own => own.clusters.sum(cluster => amount(prices, cluster, measure))) by {
    cases measure
  }
}

proof fn each_branch_is_sorted_once(prices: Grades, branches: [BranchCrop], measure: Measure) {
  claim range_list(0, prices.ascending.size).sum(grade => binned(prices, branches, grade, measure))
      + binned(prices, branches, none, measure)
    == branches.sum(own => own.clusters.sum(cluster => amount(prices, cluster, measure)))

  positions = range_list(0, prices.ascending.size)
  sum_by_rows_or_columns(
    positions,
    branches,
    (grade, own) => in_grade(prices, own.clusters, Size.of(grade), measure),
    grade => binned(prices, branches, Size.of(grade), measure),
    own => positions.sum(grade => in_grade(prices, own.clusters, Size.of(grade), measure)),
  )
  prove every own in branches {
    positions.sum(grade => in_grade(prices, own.clusters, Size.of(grade), measure))
        + in_grade(prices, own.clusters, none, measure)
      == own.clusters.sum(cluster => amount(prices, cluster, measure))
  } by {
    each_cluster_is_sorted_once(prices, own.clusters, measure, prices.ascending.size)
  }
}

// This covers the undersized apples, and those in the smallest `count` grades.
proof fn each_cluster_is_sorted_once(
  prices: Grades,
  clusters: [Cluster],
  measure: Measure,
  count: Size,
) {
  claim range_list(0, count).sum(grade => in_grade(prices, clusters, grade, measure))
      + in_grade(prices, clusters, none, measure)
    == clusters.sum(cluster => {
      if prices.find(cluster.apple) is some(grade) and grade >= count {
        0
      } else {
        amount(prices, cluster, measure)
      }
    })

  if count > 0 {
    each_cluster_is_sorted_once(prices, clusters, measure, count - 1)
  }
}
