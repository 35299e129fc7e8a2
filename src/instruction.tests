import ./crop { Crop }
import ./orchard { branch, describe }
import ./tree { Description, Tree }

fn tree_of(start: [ClusterSize], max_per_cluster: Int) -> Tree {
  Tree(Description { ..describe([branch("trunk", none, 1.0, start)]), max_per_cluster })
}

fn words(start: [ClusterSize], keep: Int) -> Text {
  tree = tree_of(start, 3)
  for_branch(start, Crop.fullest(tree).keeping(tree, 0, keep).branches[0])
}

test "each kind of instruction" {
  expect words([], 0) == "No fruit."
  expect words([2, 1], 3) == "Leave it as it is."
  expect words([5, 1, 3], 0) == "Pull off every apple."
  expect words([5, 1, 3], 1) == "Leave 1 on 1 cluster. Strip the rest."
  expect words([5, 1, 3], 2) == "Leave 1 on each of 2 clusters. Strip the rest."
  expect words([5, 1, 3], 3) == "Thin every cluster to 1."
  expect words([5, 1, 3], 4) == "Leave 2 on 1 cluster. Thin the rest to 1."
  expect words([5, 1, 3], 5) == "Thin every cluster to 2."
}

// A worker who knows only the words, and who starts from the far end of the branch. Returns what's
// left on each cluster, in order of size.
fn follow(instruction: Str, start: [ClusterSize]) -> List<Int> {
  numbers = instruction.replace(".", "").words().filter_map(word => word.to_int())
  var left = start.map(size => Int(size))
  if instruction.starts_with("Pull off") { left.fill(0) }
  if instruction.starts_with("Thin every") { left = left.map(size => min(size, numbers[0])) }
  if instruction.starts_with("Leave") and not numbers.is_empty() {
    var to_find = numbers[1]
    for at in reverse 0..left.size {
      if to_find > 0 and left[at] >= numbers[0] {
        left[at] = numbers[0]
        to_find -= 1
      } else {
        left[at] = if instruction.contains("Strip") { 0 } else { min(left[at], numbers[2]) }
      }
    }
  }

  left.sorted()
}

type Small = Int where 1 <= it <= 7

test "a worker who follows the words leaves what was planned" (
  sizes: List<Small>,
  limit: Small,
  drawn: u16,
) {
  start = sizes.map(size => ClusterSize(size))
  tree = tree_of(start, limit)
  keep = Int(drawn) % (crop.capacity(tree, 0) + 1)
  planned = Crop.fullest(tree).keeping(tree, 0, keep).branches[0]
  expect follow(for_branch(start, planned), start)
    == planned.clusters.map(cluster => Int(cluster.kept)).sorted()
}
