# thin

Tells orchard workers how many young apples to pull off each branch. You describe a sample tree, and
`thin` works out how its leaves' sugar is shared among the fruit, and searches for the thinning that
gives the most valuable crop.

    stet build -o tmp/thin
    tmp/thin examples/young-tree.json

It prints the work for each branch, the expected sizes and limb loads, and the trays and value in
each grade, for the one tree and for a block of them.
[examples/young-tree.txt](examples/young-tree.txt) is the whole of this plan:

    Branch      Apples  Keep  Pull  What to do
    trunk            0     0     0  No fruit.
    north           56    19    37  Leave 2 on each of 5 clusters. Thin the rest to 1. This does not cover its side branches.
    north tip       25     3    22  Leave 1 on each of 3 clusters. Strip the rest.

An instruction is for the branch's own clusters. If the branch has apples, and so does any that
grows from it, directly or through others, its row says that it doesn't cover them. That goes by the
counts before thinning.

Give `-` as the file to read standard input. The exit code is 1 for a mistake in the description, 2
for a wrong command line or a file that can't be read, and 3 if the plan couldn't be written.

## Describing a tree
Start from a copy of [examples/young-tree.json](examples/young-tree.json). Its figures, and the
defaults below, are only plausible, so use your own. A field with no default is required.
[examples/plain-tree.json](examples/plain-tree.json) is the same tree with no spread and no block.

| Field | Meaning | Default |
|-|-|-|
| `name` | the plan's title | |
| `max_per_cluster` | the most apples that a cluster may keep | |
| `tray_kg` | the fruit in one tray | 18 |
| `trees` | the trees in the block, from 1 to 1,000,000. It never changes the plan | no block |
| **`growth`** | | |
| `days_to_harvest` | days from thinning to picking | |
| `fruitlet_grams` | an apple's weight today | |
| `full_size_grams` | what a single apple would reach with all the sugar that it could use | |
| `leaf_sugar_grams_per_m2_day` | the most sugar that sunlit leaves can spare for fruit | |
| `sugar_fraction` | grams of sugar that it takes to grow a gram of apple | 0.15 |
| `half_saturation` | the sap's sugar level, from 0 to 1, at which fruit grow at about half speed | 0.1 |
| `cluster_crowding` | each of n apples in a cluster grows 1 / (1 + this × (n − 1)) as much as a single | 0.08 |
| `wood_conductance` | grams a day through 1 m of wood that's 1 cm² across, from saturated sap to empty | 10 |
| `size_spread` | the standard deviation of an apple's weight over its average, from 0 to 0.3 | 0 |
| each of **`grades`** | in any order | |
| `name` | one of its own, which isn't blank or "undersized" | |
| `from_grams` | the grade takes apples from this weight up to the next grade's | |
| `price_per_tray` | in dollars | |
| each of **`branches`** | the trunk first | |
| `name` | what the workers will know it by | |
| `grows_from` | a branch that's listed before it. The trunk has none | |
| `length_m`, `diameter_mm` | its wood, which carries sugar to and from that branch | |
| `leaf_m2` | its own leaves, without those of its side branches | |
| `sunlight` | its share of full sun, from 0 to 1 | 1 |
| `max_load_kg` | the fruit that it can bear at harvest, **with** that of its side branches | |
| `clusters` | the number of apples in each of its own clusters | `[]` |
| `keep` | the apples to keep on its own clusters, without its side branches: a whole number from 0 up | the plan chooses |

## Fixing a branch's count
Give a branch a `keep` to settle it yourself, such as 0 to strip a young leader. It keeps that many,
spread evenly, even if another count would earn more, and the other branches are planned around it.
The lightly thinned crop has the fixed counts too, and the line on it says so.

A `keep` doesn't overrule the limits. It's refused, naming the branch, if it's more than the branch
starts with or than `max_per_cluster` allows. Fixed counts are also refused if no thinning is found
in which the limbs can bear them. The message names the last listed limb that's over its
`max_load_kg` even with only fixed apples on it and its side branches, while every other branch
keeps all that it may. If there's no such limb, it names one that was still overloaded.

Thinning one branch makes the apples on the others heavier, so the plan may leave some branches
crowded to keep a fixed one within its limit.

## Sizes, heavy loads and the block
An apple's predicted weight is an average. With a `size_spread`, its real weight follows a normal
curve that's cut off three standard deviations each side, and may pass `full_size_grams`. Each grade
gets the share of the apple that's in its range, and pays for that share's own weight. So the
grades' table has parts of apples, and a branch that averages undersized can still earn. The
branches' Size, Grade and Load show the averages.

It's then a limb's **heavy load** that's kept within its limit. That's its load, plus 2 ×
`size_spread` × the square root of the sum of the squared average weights of every apple on it or
beyond it. The heavy load allows for chance among apples, and not for a better season, which would
make them all heavier together. To allow for that, lower `max_load_kg`. Even by chance, a limb
passes its heavy load about one time in 45.

With `trees`, the report ends with the block's full trays in each grade, and their value. They're
the one tree's unrounded trays times `trees`, rounded down.

## How it decides
Each branch is a pool of sap. Leaves fill it, fruit drain it, and sugar flows through the wood from
fuller pools to emptier ones. The steady levels set each apple's weight (src/sugar.stet).

The search (src/plan.stet) pulls the smallest apple again and again, and takes the best crop on the
way. Then it tries changing several branches at once, from that crop and from some that are crowded
onto a few branches, which can pay if large fruit is marked down. Last, it tries every count on each
branch. It never changes a fixed count.

A tree with a `keep` gets a second search (src/two_counts.stet). For each limb that carries a fixed
branch, it tries one count on that limb's branches with another on all the rest. If one of those
plans is better, or is the only way found to bear the fixed counts, the search goes on from there.

A tree always gets the same plan. One of 100 branches takes about a second, or two or three with a
heavy crop, and one of 3,000 a minute or two. Weak limbs can make that a few times as long: 100
heavily cropped branches, all close to their limits, have taken 26 s. A spread can make it nearly
three times as long: a tree of 1,000 branches took 13 s without one, and 33 s with one. The second
search usually adds less than half, but can more than double the time.

## What's proved, and what's tested
The proofs cover every run that ends in a plan. They don't show that a run never panics, or that the
plan is the most valuable one. Every weight below is a prediction, so the real harvest can differ.

**Proved of the tree,** once its JSON has been read:
- It has the figures that were described, and each branch is linked to the one that it names.
- Each grade has a name of its own, which isn't blank or "undersized". An invisible character
  counts as part of a name, so two names can still look alike (see NOTES.md).
- No `keep` is more than its branch's clusters can hold, within the grower's maximum.
- It's accepted if its grades and each `keep` meet those rules, no two grades start at the same
  weight, and its branches have names of their own and form one tree, listed from the trunk out.
- The search finds a plan for any accepted tree that has no `keep` above 0. When it gives up, the
  limb that it names carries such a `keep`. If any limbs are over their limits with only fixed
  apples on them, while the rest of the tree keeps all that it may, it's the last listed of those.
  That it's right to give up is only tested, and so is putting that limb's name in the message.

**Proved of the chosen plan:**
- On every branch, the apples kept and pulled add up exactly to the starting count.
- A branch with a `keep` keeps exactly that many apples, and its row's Keep cell says so.
- No cluster keeps more than the grower's maximum, or more apples than it has.
- The spread is even: no cluster keeps two more than another, unless that one keeps all that it has.
- Each apple's weight is the one that the model gives for this plan's counts on the whole tree. That
  the model computes the right weight is only tested.
- Each limb's heavy load, from all the apples on it and beyond it, is within that limb's limit, with
  no rounding. So is their predicted weight.
- An apple is valued by its shares. Each is paid by weight at its grade's price, and the undersized
  one earns nothing. No grade gets any of an apple that's over three standard deviations short of
  it. With no spread, all of an apple is in the largest grade that it reaches, or is undersized.
- The plan is either the lightly thinned crop that the report compares it with, or is worth more.
  That crop has the fixed counts, every heavy load in it is within its limit, and no branch without
  a `keep` has room for one more apple.
- Changing the count on just one branch that has no `keep` can't earn more within the limits.
  Changing several at once can earn much more (see below), and so can an uneven spread (NOTES.md).
- The search ends.

**Proved of the report's rows,** though putting them together into the report is only tested:
- Each branch's instruction can be obeyed. Whichever clusters the worker chooses, it leaves the
  planned number of apples, and the planned numbers of singles, doubles and so on. This is proved of
  the kind of instruction and its numbers. Putting those into English is only tested.
- An instruction is followed by "This does not cover its side branches." exactly when the branch
  starts with apples, and so does some branch beyond it.
- Each grade's row counts just that grade's share of each apple. Before rounding, those rows and the
  undersized one add up exactly to the whole tree's apples, weight and value. No share is negative.
- Undersized fruit fills no trays.
- The block has as many trays in a grade as its trees would fill completely, if each bore the one
  tree's predicted weight in that grade. Value is those trays times the price, and "Whole block" is
  the exact sum of the rows.
- The cells for apples, keep, pull, load, heavy load, limit, weight, trays and value show the plan's
  numbers, in the right row, and to the nearest hundredth if they're rounded. A branch's row has a
  heavy load just when there's a spread.

**Proved of the command:** the code that writes the report is given the tree that was read, and the
plan that was chosen for it. If the command then exits with 0, it has printed the whole report.

**Only tested:**
- The model's weights. On generated trees in which every figure varies, they match a second solver's
  to the milligram (src/model.tests), and three cases match figures that were worked out by hand.
  They haven't been compared with a real harvest.
- That the shares follow the normal curve. The share below a weight matches a second calculation's,
  to a millionth of an apple and a milligram (src/sizes.tests), and two match figures from printed
  tables.
- That `trees` never changes the plan.
- That the fruit gets no more sugar than the sunlit leaves supply, allowing half a milligram an
  apple for rounding. The tests include starving trees, whose fruit takes 99% of it or more.
- Reading the JSON, its defaults and ranges, which spellings of a name count as the same or as
  blank, and the messages for mistakes.
- The instructions' wording, the Size and Grade columns of the branches' table, the headings, the
  line on the lightly thinned crop, and joining the rows into one report, with the block for the
  given number of trees. On generated trees, a simulated worker follows the printed words, and every
  cell is worked out again from what that leaves (src/audit.tests).
- That the lightly thinned crop is found by pulling the smallest apples first, unless that makes
  fixed ones too heavy for their limb. Pulling larger ones could meet the limits with fewer pulls.
- That fixed counts are only refused as too heavy when no thinning can bear them. That search may
  miss one. It missed none on 2,000 small trees with limits that can only just be met, or on 30
  heavy crops that a plan with two counts can only just bear. On small generated trees it agrees
  with an exhaustive search. It's likelier to miss on a large tree with many limbs within grams of
  their limits, if that needs more than two different counts.
- How near the search comes to the best evenly spread plan. In the tests, it's within 3% of an
  exhaustive search on 190 small trees: 100 plain ones, 30 with a spread, and 60 with fixed counts
  and tight limits. On the first two kinds, it's within 0.3% on average. On 40 larger trees with a
  markdown, it's at most 3% behind a known plan. On 70 heavy crops with a `keep` on a weak tip, it's
  at most 3% behind the best plan that has one count on the tip's scaffold and another on the rest.

**How far the search has been seen to miss.** It can fall well short, with no warning.
- On 990 generated heavy crops with a `keep` on a weak tip, of up to 101 branches, none was refused,
  and no plan was behind the best that has two counts.
- But other searches, chiefly one that gave each scaffold a count of its own, beat 103 of those
  plans by over 3%, and 57 by over 10%. Eight earned less than half as much, and **five were called
  worthless though they could earn $1 to $9.** On those eight, no plan with two counts earned
  anything.
- With weak tips on two scaffolds, 12 of 150 plans were over 3% behind those searches, and the worst
  earned 36% as much.
- With no `keep`, a plan can earn about half as much, if there are weak limbs and a markdown for
  oversized fruit (see NOTES.md).

**Checked on every run:** that the sugar levels settle, and that no apple shrinks or passes full
size. Otherwise the program stops, and prints no plan.
