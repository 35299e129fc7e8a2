// Searches the plans that give one count to the branches near a fixed one, and another to the rest.
//
// Fixed apples on a weak limb are held back by crowding the branches near them, and the rest of the
// tree can then be thinned until it pays. That takes many branches changing together, which a
// search by small changes seldom finds.
import ./crop { Crop }
import ./grades { Worth }
import ./limbs { is_borne }
import ./tree { Tree }

// The search stops after this many halvings, which all the groups share. Trying every pair of
// counts takes about one halving for each pair. So this is enough for all the pairs from 0 to 99 if
// there's just one group, and with more groups or higher counts some pairs go untried.
const max_halvings = 10_000

// A limit can leave only a thin strip of plans that pay, so a region that it crosses is searched
// this many times as finely.
const edge_weight = 32.0

// Says, for each branch, whether it gets the first count.
type Group = List<Bool>

// The counts from `low` to `high`, of which just those two have been tried.
data Span { low: Int, high: Int }

// The pairs of counts for one of the groups. The corners have been tried.
data Region { group: Size, near: Span, rest: Span, priority: F64 = 0.0 }

// A count for the branches in one of the groups, and a count for the rest.
data Pair { group: Size, near: Int, rest: Int }

data Search {
  groups: List<Group>,
  tried: Map<Pair, Size?> = Map(),  // each pair so far, and the limb that it overloads, if any
  regions: Heap<Region> = Heap(),
  best: Crop? = none,
  best_worth: Worth = 0,
}

spec fn Search.has_borne_best(self, tree: Tree) -> Bool {
  if @best is some(found) { is_borne(tree, found) }
}

// Returns the most valuable such crop that's found, or none if the tree could bear none of them or
// has no `keep`. There may be too many to try, so this keeps halving the coarsest region.
pub fn best(tree: Tree) -> Crop? {
  claim terminates
  claim if result is some(found) { is_borne(tree, found) }

  var search = Search { groups: groups(tree) }
  for group in 0..search.groups.size {
    near = all_counts(tree, search.groups[group], true)
    rest = all_counts(tree, search.groups[group], false)
    search.add(tree, Region { group, near, rest })
  }

  for _ in 0..max_halvings {
    region = search.regions.pop(goes_first) else break
    for half in region.halves() { search.add(tree, half) }
  }

  search.best
}

// Tries a region's corners, and queues it if it has other pairs.
fn Search.add(edit self, tree: Tree, region: Region) {
  claim if (old self).has_borne_best(tree) { @has_borne_best(tree) }

  corners = [
    @try_pair(tree, region.group, region.near.low, region.rest.low),
    @try_pair(tree, region.group, region.near.low, region.rest.high),
    @try_pair(tree, region.group, region.near.high, region.rest.low),
    @try_pair(tree, region.group, region.near.high, region.rest.high),
  ]
  weight = if corners.all(limb => limb == corners[0]) { 1.0 } else { edge_weight }
  priority = weight * max(region.near.coarseness(), region.rest.coarseness())
  if priority > 0.0 { @regions.push(Region { ..region, priority }, goes_first) }
}

// Keeps the crop with these counts if it's the best so far, or returns a limb that it overloads.
fn Search.try_pair(edit self, tree: Tree, group: Size, near: Int, rest: Int) -> Size? {
  claim if (old self).has_borne_best(tree) { @has_borne_best(tree) }

  pair = Pair { group, near, rest }
  if @tried.get(pair) is some(known) { return known }

  candidate = Crop.up_to(tree, @groups[group].map(is_near => if is_near { near } else { rest }))
  limb = limbs.outermost_overloaded(tree, candidate)
  @tried[pair] = limb
  if limb is not none { return limb }

  worth = candidate.worth(tree)
  if @best is none or worth > @best_worth {
    @best = candidate
    @best_worth = worth
  }

  none
}

fn goes_first(region: Region, other: Region) -> Bool { region.priority > other.priority }

fn Region.halves(self) -> List<Region> {
  if @near.coarseness() > @rest.coarseness() {
    @near.halves().map(near => Region { ..self, near })
  } else {
    @rest.halves().map(rest => Region { ..self, rest })
  }
}

fn Span.halves(self) -> [Span; 2] {
  middle = (@low + @high) / 2
  [Span { low: @low, high: middle }, Span { low: middle, high: @high }]
}

// The untried counts, as a part of the highest. One apple matters more to a branch that has few.
fn Span.coarseness(self) -> F64 {
  if @high - @low < 2 { 0.0 } else { F64(@high - @low - 1) / F64(@high) }
}

// Returns the counts that the branches in a group could keep, or those outside it.
fn all_counts(tree: Tree, group: Group, is_near: Bool) -> Span {
  var high = 0
  for at in 0..tree.branches.size {
    if group[at] == is_near and not tree.is_fixed(at) { high = max(high, crop.capacity(tree, at)) }
  }

  Span { low: 0, high }
}

// A description doesn't say which limbs are scaffolds. So each limb that leads to a `keep`
// makes a group of all that grows from it, both with its own clusters and without them. Those
// that grow from the trunk make one together too, in case several have weak limbs.
fn groups(tree: Tree) -> List<Group> {
  size = tree.branches.size
  leads_to_keep = limbs_leading_to_a_keep(tree)
  is_open = List.filled_by(size, at => crop.is_open(tree, at))
  var found = Set<Group>(), together = List.filled(size, false)
  for limb in 0..size {
    if not leads_to_keep[limb] { continue }
    is_on_limb = limbs.branches_on(tree, limb)
    found.add(List.filled_by(size, at => is_open[at] and is_on_limb[at]))
    found.add(List.filled_by(size, at => is_open[at] and is_on_limb[at] and at != limb))
    if limb > 0 and tree.parents[limb] == 0 {
      together = List.filled_by(size, at => together[at] or (is_open[at] and is_on_limb[at]))
    }
  }

  found.add(together)
  found.keys().filter(group => group.has(true))
}

// Returns, for each limb, whether it or a branch beyond it has a `keep`. A `keep` of 0 counts too,
// so a stripped branch makes groups, though it has no fixed apples to overload a limb with.
fn limbs_leading_to_a_keep(tree: Tree) -> List<Bool> {
  var leads_to_keep = List.filled_by(tree.branches.size, at => tree.is_fixed(at))
  for at in reverse 1..tree.branches.size {
    if leads_to_keep[at] { leads_to_keep[tree.parents[at]] = true }
  }

  leads_to_keep
}
