// Puts a branch's plan into words that a worker can follow.
part proofs/following

import ./crop { BranchCrop }
import ./thinning { Kept }
import ./tree { ClusterSize }

// The kept apples are spread evenly, so one of these always fits.
pub type Instruction =
  | no_fruit
  | leave_as_is
  | strip
  | thin_all(to: Int)
  | leave(apples: Int, clusters: Int, rest: Int)

// The proofs stop here, so this only fills in blanks, and works nothing out.
pub fn words(instruction: Instruction) -> Text {
  match instruction {
    :no_fruit => "No fruit."
    :leave_as_is => "Leave it as it is."
    :strip => "Pull off every apple."
    :thin_all(to) => "Thin every cluster to {to}."
    :leave(apples, clusters, rest) => {
      where_to_leave = if clusters == 1 { "on 1 cluster" } else { "on each of {clusters} clusters" }
      then = if rest == 0 { "Strip the rest." } else { "Thin the rest to {rest}." }
      "Leave {apples} {where_to_leave}. {then}"
    }
  }
}

// Whether a worker who obeys could leave these numbers of apples on the clusters. With `:leave`,
// it's the worker who chooses the clusters.
pub spec fn allows(instruction: Instruction, start: [ClusterSize], left: [Kept]) -> Bool {
  left.size == start.size and match instruction {
    :no_fruit => start.is_empty()
    :leave_as_is => every at, kept in left { kept == start[at] }
    :strip => every kept in left { kept == 0 }
    :thin_all(to) => every at, kept in left { kept == min(start[at], to) }
    :leave(apples, clusters, rest) => left.count(kept => kept == apples) == clusters
      and every at, kept in left { kept == apples <= start[at] or kept == min(start[at], rest) }
  }
}

// As many apples as were planned, and as many singles, as many doubles and so on.
pub spec fn is_as_planned(left: [Kept], branch: BranchCrop) -> Bool {
  left.sum() == branch.kept and every size: Kept {
    left.count(kept => kept == size) == branch.clusters.count(cluster => cluster.kept == size)
  }
}

// The instruction can be obeyed, and every way of obeying it leaves what was planned.
pub spec fn leads_to(instruction: Instruction, start: [ClusterSize], branch: BranchCrop) -> Bool {
  allows(instruction, start, branch.clusters.map(cluster => cluster.kept))
    and every left: List<Kept> {
      if allows(instruction, start, left) { is_as_planned(left, branch) }
    }
}

pub fn for_branch(start: [ClusterSize], branch: BranchCrop) -> Instruction {
  proved require crop.is_spread_over(start, branch)
  claim leads_to(result, start, branch) by { choices_dont_matter(result, start, branch) }

  most = branch.clusters.map(cluster => cluster.kept).max() else return :no_fruit
  if branch.pulled == 0 { return :leave_as_is }
  if most == 0 { return :strip }

  fullest = branch.clusters.count(cluster => cluster.kept == most)
  if fullest == start.count(size => size >= most) { return :thin_all(most) }

  :leave(most, fullest, most - 1)
}
