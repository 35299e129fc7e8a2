// Why the bins add up: each apple's shares do, and each share goes into one bin.
part of packing

proof fn bins_add_up(tree: Tree, picked: Crop, packout: Packout) {
  require is_crop_of(tree, picked), is_packout_of(tree, picked, packout)
  claim adds_up(packout)

  measure_adds_up(tree, picked, packout, :millionths)
  measure_adds_up(tree, picked, packout, :milligrams)
  measure_adds_up(tree, picked, packout, :worth)
}

spec fn measured(bin: Bin, measure: Measure) -> Int {
  match measure {
    :millionths => bin.apples.units
    :milligrams => bin.weight.units
    :worth => bin.worth
  }
}

// A cluster's apples before they're sorted.
spec fn unsorted(tree: Tree, cluster: Cluster, measure: Measure) -> Int {
  cluster.kept * unsorted_each(tree, cluster.apple, measure)
}

spec fn unsorted_each(tree: Tree, apple: AppleWeight, measure: Measure) -> Int {
  match measure {
    :millionths => 1_000_000
    :milligrams => apple.units
    :worth => grades.earned_by_shares(tree.grades, apple, tree.growth.size_spread)
  }
}

proof fn measure_adds_up(tree: Tree, picked: Crop, packout: Packout, measure: Measure) {
  require is_crop_of(tree, picked), is_packout_of(tree, picked, packout)
  claim packout.graded.sum(bin => measured(bin, measure)) + measured(packout.undersized, measure)
    == measured(packout.whole, measure)

  positions = range_list(0, tree.grades.ascending.size)
  branches = picked.branches
  each_branch_is_sorted_once(tree, branches, measure)

  prove packout.graded.map(bin => measured(bin, measure))
    == positions.map(grade => binned(tree, branches, Size.of(grade), measure))
  whole_is_unsorted(tree, picked, packout.whole, measure)
}

proof fn whole_is_unsorted(tree: Tree, picked: Crop, whole: Bin, measure: Measure) {
  require every own in picked.branches { own.kept == own.clusters.sum(cluster => cluster.kept) }
  require is_whole_of(tree, picked, whole)
  claim measured(whole, measure)
    == picked.branches.sum(own => own.clusters.sum(cluster => unsorted(tree, cluster, measure)))

  match measure {
    :millionths => {
      prove every own in picked.branches {
        own.clusters.sum(cluster => unsorted(tree, cluster, measure)) == 1_000_000 * own.kept
      }
    }
    :milligrams => {
      prove every own in picked.branches {
        own.clusters.sum(cluster => unsorted(tree, cluster, measure)) == crop.milligrams(own)
      }
    }
    :worth => {
      prove every own in picked.branches {
        own.clusters.sum(cluster => unsorted(tree, cluster, measure))
          == crop.exact_worth(tree, own.clusters)
      }
    }
  }
}

proof fn each_branch_is_sorted_once(tree: Tree, branches: [BranchCrop], measure: Measure) {
  spec positions = range_list(0, tree.grades.ascending.size)
  claim positions.sum(grade => binned(tree, branches, Size.of(grade), measure))
      + binned(tree, branches, none, measure)
    == branches.sum(own => own.clusters.sum(cluster => unsorted(tree, cluster, measure)))

  sum_by_rows_or_columns(
    positions,
    branches,
    (grade, own) => in_grade(tree, own.clusters, Size.of(grade), measure),
    grade => binned(tree, branches, Size.of(grade), measure),
    own => positions.sum(grade => in_grade(tree, own.clusters, Size.of(grade), measure)),
  )
  prove every own in branches {
    positions.sum(grade => in_grade(tree, own.clusters, Size.of(grade), measure))
        + in_grade(tree, own.clusters, none, measure)
      == own.clusters.sum(cluster => unsorted(tree, cluster, measure))
  } by {
    each_cluster_is_sorted_once(tree, own.clusters, measure)
  }
}

proof fn each_cluster_is_sorted_once(tree: Tree, clusters: [Cluster], measure: Measure) {
  spec positions = range_list(0, tree.grades.ascending.size)
  claim positions.sum(grade => in_grade(tree, clusters, Size.of(grade), measure))
      + in_grade(tree, clusters, none, measure)
    == clusters.sum(cluster => unsorted(tree, cluster, measure))

  sum_by_rows_or_columns(
    positions,
    clusters,
    (grade, cluster) => amount(tree, cluster, Size.of(grade), measure),
    grade => in_grade(tree, clusters, Size.of(grade), measure),
    cluster => positions.sum(grade => amount(tree, cluster, Size.of(grade), measure)),
  )
  prove every cluster in clusters {
    positions.sum(grade => amount(tree, cluster, Size.of(grade), measure))
        + amount(tree, cluster, none, measure)
      == unsorted(tree, cluster, measure)
  } by {
    each_apple_is_sorted_once(tree, cluster, measure)
  }
}

proof fn each_apple_is_sorted_once(tree: Tree, cluster: Cluster, measure: Measure) {
  spec positions = range_list(0, tree.grades.ascending.size)
  claim positions.sum(grade => amount(tree, cluster, Size.of(grade), measure))
      + amount(tree, cluster, none, measure)
    == unsorted(tree, cluster, measure)

  prove positions.sum(grade => amount_each(tree, cluster.apple, Size.of(grade), measure))
        + amount_each(tree, cluster.apple, none, measure)
      == unsorted_each(tree, cluster.apple, measure) by {
    grades.shares_add_up(tree.grades, cluster.apple, tree.growth.size_spread)
    cases measure
  }

  sum_scaled(
    positions,
    cluster.kept,
    grade => amount_each(tree, cluster.apple, Size.of(grade), measure),
    grade => amount(tree, cluster, Size.of(grade), measure),
  )
}
