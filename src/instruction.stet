// Puts a branch's plan into words that a worker can follow.
import ./crop { BranchCrop }
import ./tree { ClusterSize }

// The kept apples are spread evenly, so there are at most two numbers to remember.
pub fn for_branch(start: [ClusterSize], branch: BranchCrop) -> Text {
  most = branch.clusters.map(cluster => cluster.kept).max() else return "No fruit."
  if branch.pulled == 0 { return "Leave it as it is." }
  if most == 0 { return "Pull off every apple." }

  fullest = branch.clusters.count(cluster => cluster.kept == most)
  if fullest == start.count(size => size >= most) { return "Thin every cluster to {most}." }

  where_to_leave = if fullest == 1 { "on 1 cluster" } else { "on each of {fullest} clusters" }
  rest = if most == 1 { "Strip the rest." } else { "Thin the rest to {most - 1}." }
  "Leave {most} {where_to_leave}. {rest}"
}
