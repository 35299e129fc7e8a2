import ./crop { Crop }
import ./orchard { branch, describe }
import ./tree { Description, Tree }
import ./worker

fn tree_of(start: [ClusterSize], max_per_cluster: Int) -> Tree {
  Tree(Description { ..describe([branch("trunk", none, 1.0, start)]), max_per_cluster })
}

fn advice(start: [ClusterSize], keep: Int) -> Text {
  tree = tree_of(start, 3)
  words(for_branch(start, Crop.fullest(tree).keeping(tree, 0, keep).branches[0]))
}

test "each kind of instruction" {
  expect advice([], 0) == "No fruit."
  expect advice([2, 1], 3) == "Leave it as it is."
  expect advice([5, 1, 3], 0) == "Pull off every apple."
  expect advice([5, 1, 3], 1) == "Leave 1 on 1 cluster. Strip the rest."
  expect advice([5, 1, 3], 2) == "Leave 1 on each of 2 clusters. Strip the rest."
  expect advice([5, 1, 3], 3) == "Thin every cluster to 1."
  expect advice([5, 1, 3], 4) == "Leave 2 on 1 cluster. Thin the rest to 1."
  expect advice([5, 1, 3], 5) == "Thin every cluster to 2."
  expect advice([5, 4, 3], 8) == "Leave 3 on each of 2 clusters. Thin the rest to 2."
}

fn check_worker(start: [ClusterSize], limit: Int, keep: Int) {
  tree = tree_of(start, limit)
  planned = Crop.fullest(tree).keeping(tree, 0, keep).branches[0]
  expect worker.follow(words(for_branch(start, planned)), start.map(size => Int(size)))
    == planned.clusters.map(cluster => Int(cluster.kept)).sorted()
}

type Small = Int where 1 <= it <= 7

test "a worker who follows the words leaves what was planned" (
  sizes: List<Small>,
  limit: Small,
  drawn: u16,
) {
  start = sizes.map(size => ClusterSize(size))
  check_worker(start, limit, Int(drawn) % (thinning.capacity(start, limit) + 1))
}

test "the words are right for every count on every branch of four small clusters" {
  for digits in 0..256 {
    start = List.filled_by(4, at => ClusterSize(1 + (digits >> (2 * at)) % 4))
    for keep in 0..=start.sum() { check_worker(start, 4, keep) }
  }
}
