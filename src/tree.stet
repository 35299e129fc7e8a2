// The manager's description of a sample tree, and how it's read and checked. The ranges here are
// far beyond any real tree. They catch slips of unit, and keep the arithmetic finite.
import json { Json }
import scan
import unicode
import ./grades { AppleWeight, BadName, Grade, Grades, Grams, SameWeight }
import ./sizes { SizeSpread }
import ./thinning

pub type Kilograms = Decimal(3)
pub type Load = Kilograms where 0 <= it <= 1_000_000
pub type TrayWeight = Kilograms where 0.1 <= it <= 1_000_000
pub type ClusterSize = Int where 1 <= it <= 1_000
pub type MaxPerCluster = Int where it >= 0
pub type FixedCount = Int where it >= 0
pub type TreeCount = Int where 1 <= it <= 1_000_000

type Days = Int where 1 <= it <= 365
type Amount = F64 where 0.0 <= it <= 10_000.0, "must be 0 to 10000"
type PositiveAmount = F64 where 0.001 <= it <= 10_000.0, "must be 0.001 to 10000"
type Fraction = F64 where 0.0 <= it <= 1.0, "must be 0 to 1"
type PositiveFraction = F64 where 0.001 <= it <= 1.0, "must be 0.001 to 1"

// README.md says what each figure means.
pub data Growth {
  days_to_harvest: Days,
  fruitlet_grams: AppleWeight,
  full_size_grams: AppleWeight,
  leaf_sugar_grams_per_m2_day: Amount,
  sugar_fraction: PositiveFraction = 0.15,
  half_saturation: PositiveFraction = 0.1,
  cluster_crowding: Fraction = 0.08,
  wood_conductance: PositiveAmount = 10.0,
  size_spread: SizeSpread = 0,
} where fruitlet_grams <= full_size_grams, "fruitlet_grams is above full_size_grams"

pub data Branch {
  name: Text,
  grows_from: Text? = none,
  length_m: Amount,
  diameter_mm: PositiveAmount,
  leaf_m2: Amount,
  sunlight: Fraction = 1.0,
  max_load_kg: Load,  // This has no default, so that a limb is never unlimited by an oversight.
  clusters: List<ClusterSize> = [],
  keep: FixedCount? = none,
}

// Returns `max_load_kg` in grams, which is what loads are weighed in.
pub fn Branch.max_load(self) -> Grams {
  claim result.units == @max_load_kg.units * 1_000

  Grams.units(@max_load_kg.units * 1_000)
}

pub data Description {
  name: Text,
  max_per_cluster: MaxPerCluster,
  tray_kg: TrayWeight = 18,
  trees: TreeCount? = none,
  growth: Growth,
  grades: List<Grade>,
  branches: List<Branch>,
}

pub Description is Json

// A description that has been checked. The first branch is the trunk, which is its own parent.
pub type Tree {
  pub readonly name: Text,
  pub readonly max_per_cluster: MaxPerCluster,
  pub readonly tray_kg: TrayWeight,
  pub readonly trees: TreeCount?,
  pub readonly growth: Growth,
  pub readonly grades: Grades,
  pub readonly branches: List<Branch>,
  pub readonly parents: List<Size>,
}
  claim @parents.size == @branches.size >= 1
  claim every at in 1..@parents.size { @parents[at] < at }
  claim are_parents_of(@branches, @parents)

// Each branch is linked to the one that its `grows_from` names, and no other branch has that name.
pub spec fn are_parents_of(branches: [Branch], parents: [Size]) -> Bool {
  parents.size == branches.size and have_own_names(branches) and every at, parent in parents {
    if at == 0 {
      parent == 0 and branches[0].grows_from is none
    } else {
      parent < at and grows_from(branches[at], branches[parent])
    }
  }
}

// No name is blank, and no two differ only in case or in the spaces at their ends.
pub spec fn have_own_names(branches: [Branch]) -> Bool {
  every at, branch in branches {
    not unicode.name_key(branch.name).is_empty() and every earlier in 0..at {
      unicode.name_key(branches[earlier].name) != unicode.name_key(branch.name)
    }
  }
}

pub spec fn grows_from(branch: Branch, limb: Branch) -> Bool {
  branch.grows_from is some(name) and unicode.name_key(name) == unicode.name_key(limb.name)
}

// The first branch is the trunk, and each other one names a branch that's listed before it.
pub spec fn form_one_tree(branches: [Branch]) -> Bool {
  have_own_names(branches) and every at, branch in branches {
    if at == 0 {
      branch.grows_from is none
    } else {
      any earlier in 0..at { grows_from(branch, branches[earlier]) }
    }
  }
}

// No branch has a `keep` that's more than its clusters can hold, within the grower's maximum.
pub spec fn have_enough_apples(branches: [Branch], limit: Int) -> Bool {
  every branch in branches {
    if branch.keep is some(keep) { keep <= thinning.kept_at_level(branch.clusters, limit) }
  }
}

pub data Invalid { message: Text }

pub fn parse(text: Str) -> Tree {
  Tree(json.decode_strict<Description>(text) catch e { fail Invalid { message: locate(e, text) } })
}

// Adds the line number to a JSON error, unless its message has one already.
fn locate(problem: json.Error, text: Str) -> Text {
  message = "{problem}"
  offset = problem.offset else return message
  line = "line {scan.position(text, offset).line}"
  if message.contains(line) { message } else { "{line}: {message}" }
}

pub fn Tree.new(description: Description) -> Tree {
  // The tree is the one that was described.
  claim if succeeds {
    identical(result.branches, description.branches)
      and identical(result.growth, description.growth)
      and is_permutation(result.grades.ascending, description.grades)
      and result.max_per_cluster == description.max_per_cluster
      and result.tray_kg == description.tray_kg
      and result.trees == description.trees
      and result.name == description.name
  }

  claim if succeeds { have_enough_apples(result.branches, result.max_per_cluster) }

  // A sound description is never refused.
  claim if not description.grades.is_empty()
      and grades.have_own_names(description.grades)
      and grades.start_apart(description.grades)
      and not description.branches.is_empty()
      and form_one_tree(description.branches)
      and have_enough_apples(description.branches, description.max_per_cluster) {
    succeeds
  }

  if description.grades.is_empty() { fail Invalid { message: "there are no grades" } }
  if description.branches.is_empty() { fail Invalid { message: "there are no branches" } }

  ordered = Grades(description.grades) catch e {
    message = match e {
      SameWeight(pair) => "grades \"{pair.first}\" and \"{pair.second}\" start at the same weight"
      BadName(:blank(number)) => "grade number {number} has a blank name"
      BadName(:repeated(name)) => "grade \"{name}\" is listed twice"
      BadName(:reserved(name)) => {
        "grade \"{name}\" has the name that's kept for fruit below the smallest grade"
      }
    }

    fail Invalid { message }
  }

  parents = find_parents(description.branches)
  for branch in description.branches { check_keep(branch, description.max_per_cluster) }

  Tree {
    name: description.name,
    max_per_cluster: description.max_per_cluster,
    tray_kg: description.tray_kg,
    trees: description.trees,
    growth: description.growth,
    grades: ordered,
    branches: description.branches,
    parents,
  }
}

// Whether the manager has settled how many apples this branch keeps.
pub fn Tree.is_fixed(self, at: Size) -> Bool { @branches[at].keep is not none }

// A branch can only grow from one that's listed before it, which rules out loops.
fn find_parents(branches: [Branch]) -> List<Size> {
  claim if succeeds { are_parents_of(branches, result) }
  claim if form_one_tree(branches) { succeeds }

  var positions = Map<Text, Size>(), parents = List<Size>()
  for at, branch in branches {
    invariant every name, position in positions {
      position < at and name == unicode.name_key(branches[position].name)
    }

    // Each name so far leads to its own branch, so no two are the same.
    invariant every done in 0..at {
      not unicode.name_key(branches[done].name).is_empty()
        and positions.get(unicode.name_key(branches[done].name)) == done
    }

    // Each branch so far is linked to the one that it names.
    invariant every done in 1..at {
      parents[done] < done and grows_from(branches[done], branches[parents[done]])
    }

    key = unicode.name_key(branch.name)
    if key.is_empty() {
      fail Invalid { message: "branch number {at + 1} has a blank name" }
    }

    if positions.has(key) { fail invalid(branch, "is listed twice") }

    if branch.grows_from is some(parent) {
      parents.push(
        positions.get(unicode.name_key(parent))
          else fail invalid(branch, "grows from \"{parent}\", which isn't listed before it")
      )
    } else if at == 0 {
      parents.push(0)
    } else {
      fail invalid(branch, "needs a grows_from, as only the first branch is the trunk")
    }

    positions[key] = at
  }

  parents
}

fn check_keep(branch: Branch, limit: MaxPerCluster) {
  claim fails
    == (branch.keep is some(keep) and keep > thinning.kept_at_level(branch.clusters, limit))

  keep = branch.keep else return
  start = branch.clusters.sum()
  if keep > start {
    fail invalid(branch, "has a keep of {keep}, but starts with only {start}")
  }

  most = thinning.capacity(branch.clusters, limit)
  if keep > most {
    fail invalid(branch, "has a keep of {keep}, but max_per_cluster allows it only {most}")
  }
}

fn invalid(branch: Branch, problem: Str) -> Invalid {
  Invalid { message: "branch \"{branch.name}\" {problem}" }
}
