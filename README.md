# thin

`thin` tells orchard workers how many young apples to pull off each branch. You describe a sample
tree. It works out how the leaves' sugar is shared among the fruit, and searches for the thinning
that gives the most valuable crop without overloading a limb.

## A small example
This is [examples/small-tree.json](examples/small-tree.json), a trunk with two branches. Each number
in `clusters` is the apples in one cluster.

    {
      "name": "Small tree",
      "max_per_cluster": 2,
      "growth": {"days_to_harvest": 100, "fruitlet_grams": 12, "full_size_grams": 260,
                 "leaf_sugar_grams_per_m2_day": 6.5},
      "grades": [
        {"name": "120s", "from_grams": 140, "price_per_tray": 24.50},
        {"name": "100s", "from_grams": 170, "price_per_tray": 33.00}
      ],
      "branches": [
        {"name": "trunk", "length_m": 0.8, "diameter_mm": 50, "leaf_m2": 0, "max_load_kg": 20},
        {"name": "north", "grows_from": "trunk", "length_m": 1.0, "diameter_mm": 16, "leaf_m2": 0.45,
         "max_load_kg": 5, "clusters": [5, 4, 5, 3, 4, 5, 2, 4]},
        {"name": "south", "grows_from": "trunk", "length_m": 0.9, "diameter_mm": 10, "leaf_m2": 0.25,
         "max_load_kg": 0.8, "clusters": [4, 3, 5, 2, 3, 4]}
      ]
    }

Build the program, and give it the file:

    stet build -o tmp/thin
    tmp/thin examples/small-tree.json

It prints this report:

    Thinning plan: Small tree

    Branch      Apples  Keep  Pull  What to do
    trunk            0     0     0  No fruit.
    north           32    10    22  Leave 2 on each of 2 clusters. Thin the rest to 1.
    south           21     4    17  Leave 1 on each of 4 clusters. Strip the rest.
    Whole tree      53    14    39

    Expected at harvest

    Branch    Size (g)  Grade  Load (kg)  Limit (kg)
    trunk            -  -           2.62       20.00
    north   175 to 188  100s        1.83        5.00
    south          196  100s        0.79        0.80

    Grade       Apples  Weight (kg)  Trays  Value
    100s            14         2.62   0.15  $4.80
    120s             0         0.00   0.00  $0.00
    undersized       0         0.00   0.00  $0.00
    Whole tree      14         2.62   0.15  $4.80

    Thinned only to the cluster maximum and the limbs' limits, it would be worth $1.31.

The first table is for the workers. Each row covers only that branch's own clusters, and says so if
both it and its side branches start with apples. The other tables predict the harvest. Here the weak
south branch keeps just four apples, since it can only bear 0.8 kg. Fruit below the smallest grade
is undersized, and earns nothing.

The closing line compares the plan with the **lightly thinned crop**. That's the crop if workers
pull only the apples that they must, to meet the cluster maximum, the limbs' limits and any counts
that you've fixed.

Give `-` as the file to read standard input. The exit code is 1 if the description is refused, 2 for
a wrong command line or a file that can't be read, and 3 if the report couldn't be written.

## Describing your own tree
Start from a copy of [examples/young-tree.json](examples/young-tree.json), a fuller tree with
[its own report](examples/young-tree.txt). Its figures and the defaults below are only plausible, so
use your own. A field with no default is required.

| Field | Meaning | Default |
|-|-|-|
| `name` | the plan's title | |
| `max_per_cluster` | the most apples that a cluster may keep | |
| `tray_kg` | the fruit in one tray | 18 |
| `trees` | the trees in the block, from 1 to 1,000,000. It never changes the plan | no block |
| **`growth`** | | |
| `days_to_harvest` | days from thinning to picking | |
| `fruitlet_grams` | an apple's weight today | |
| `full_size_grams` | what a single apple would reach with all the sugar that it could use | |
| `leaf_sugar_grams_per_m2_day` | the most sugar that sunlit leaves can spare for fruit | |
| `sugar_fraction` | grams of sugar that it takes to grow a gram of apple | 0.15 |
| `half_saturation` | the sap's sugar level, from 0 to 1, at which fruit grow at about half speed | 0.1 |
| `cluster_crowding` | each of n apples in a cluster grows 1 / (1 + this × (n − 1)) as much as a single | 0.08 |
| `wood_conductance` | grams a day through 1 m of wood that's 1 cm² across, from saturated sap to empty | 10 |
| `size_spread` | the standard deviation of an apple's weight over its average, from 0 to 0.3 | 0 |
| each of **`grades`** | in any order | |
| `name` | one of its own, which isn't blank or "undersized" | |
| `from_grams` | the grade takes apples from this weight up to the next grade's | |
| `price_per_tray` | in dollars | |
| each of **`branches`** | the trunk first | |
| `name` | what the workers will know it by | |
| `grows_from` | a branch that's listed before it. The trunk has none | |
| `length_m`, `diameter_mm` | its wood, which carries sugar to and from that branch | |
| `leaf_m2` | its own leaves, without those of its side branches | |
| `sunlight` | its share of full sun, from 0 to 1 | 1 |
| `max_load_kg` | the fruit that it can bear at harvest, **with** that of its side branches | |
| `clusters` | the number of apples in each of its own clusters | `[]` |
| `keep` | the apples to keep on its own clusters, without its side branches: a whole number from 0 up | the plan chooses |

**To settle a branch's count yourself,** give it a `keep`, such as 0 to strip a young leader. The
other branches are planned around it. Thinning them makes its apples heavier, so some may be left
crowded to hold it within its limit. A `keep` never overrules a limit. It's refused if it's more
than the branch has or `max_per_cluster` allows, or if no thinning is found in which the limbs can
bear it. The message names the branch or the overloaded limb.

**To allow for apples of different sizes,** give a `size_spread`. Each apple's weight then follows a
normal curve around its average, which is cut off at three standard deviations and may pass
`full_size_grams`. Each grade gets its share of the apple, so the grades' table has parts of apples,
while the branches' table shows averages.

With a spread, it's a limb's **heavy load** that's kept within its limit. That's its load, plus 2 ×
`size_spread` × the square root of the sum of its apples' squared weights, side branches included.
By chance, a limb still passes its heavy load about one time in 45. A better season would make all
the apples heavier together, so lower `max_load_kg` to allow for that.

**To forecast a whole block,** give `trees`. The report then ends with the full trays in each grade,
and their value.

## How it decides
Each branch is a pool of sap. Leaves fill it, fruit drain it, and sugar flows through the wood from
fuller pools to emptier ones. The steady levels set each apple's weight (src/sugar.stet). A branch's
apples are always spread evenly, with no doubles until every cluster has a single.

The search starts from the lightly thinned crop (src/lightly_thinned.stet), and tries many small
changes to the counts (src/small_changes.stet). If there's a `keep`, a second search tries one count
near the fixed branch and another on the rest (src/two_counts.stet). The better plan is printed
(src/plan.stet). The same description always gets the same plan.

### How far it can miss
The plan isn't always the best one, and the report gives no warning when it falls short.
- In the tests, it's within 3% of the best evenly spread plan on 190 small trees. It's at most 3%
  behind a good plan that's known on 110 larger ones.
- With a `keep` on a weak limb of a heavy crop, other searches beat 103 of 990 plans by over 3%, and
  eight earned less than half as much. **Five crops were called worthless, though they could earn $1
  to $9.** With two such limbs, the worst of 150 plans earned 36% as much.
- With no `keep`, a plan has earned only 45% as much as another, on a tree with weak limbs and a
  lower price for oversized fruit. Where prices rose with size, none of 632 was over 1.1% behind.
- Spreading a branch's apples unevenly can earn more. On one small tree with a lower price for
  oversized fruit, it would earn over three times as much.
- Fixed counts may be refused though the tree could bear them. That's likeliest on a large tree with
  many limbs within grams of their limits. It happens on none of the tests' 2,030 tight trees.

### How long it takes
A tree of 100 branches takes one to three seconds, and one of 3,000 a minute or two. A spread, a
`keep` or weak limbs can each make that a few times as long. With 100 heavily cropped branches and
every limb close to its limit, it has taken 26 seconds.

## What's proved, and what's only tested
The proofs cover every run that ends in a plan. They don't show that the program never crashes, or
that the plan is the best. Every weight is a prediction, so the real harvest can differ.

**These are proved:**
- On every branch, the apples kept and pulled add up exactly to the starting count. A branch with a
  `keep` keeps exactly that many.
- No cluster keeps more than the grower's maximum, or more than it has, and a branch's apples are
  spread evenly.
- No limb's predicted load or heavy load is over its limit, counting its side branches.
- Each apple's weight is the one that the growth model gives for this very plan.
- Fruit is paid by weight at its grade's price. Undersized fruit earns nothing and fills no trays.
  Before rounding, the grades and the undersized fruit add up exactly to the whole crop.
- The plan is the lightly thinned crop, or is worth more. That crop meets the same limits and fixed
  counts, and none of its other branches has room for one more apple.
- No other count on any one branch without a `keep` would earn more within the limits.
- A worker who follows an instruction's numbers leaves the planned singles, doubles and so on,
  whichever clusters they choose. Its note on side branches appears exactly when it should.
- The rows' counts, loads, limits, weights, trays and values are the plan's, to the nearest
  hundredth. The block has just the trays that its trees fill completely.
- Once the JSON is read, the tree has the figures and the links that were described, and each grade
  has a name of its own. A description that meets the rules on names, grades, links and `keep` is
  accepted for planning.
- The search ends, and always finds a plan if no `keep` is above 0. If it gives up, it blames a limb
  that carries fixed apples. If some limbs are too weak for those apples alone, it blames the last
  listed of them. NOTES.md gives the exact rule.
- The report is written from the plan that was chosen for the tree that was read. If the exit code
  is then 0, all of it was printed.

**These are only tested:**
- The growth model's weights match a second solver's to the milligram, and three cases that were
  worked out by hand. They haven't been compared with a real harvest.
- The fruit gets no more sugar than the leaves supply, apart from rounding.
- The grades' shares follow the normal curve.
- The number of trees never changes the plan.
- The lightly thinned crop loses its smallest apples first, unless that overloads a limb with fixed
  ones.
- The search comes as close to the best plan, and refuses as seldom, as is said above.
- The JSON is read with the right defaults and ranges, names are matched however they're typed, and
  each refusal has the right words.
- The report's wording, its Size and Grade columns and its line on the lightly thinned crop are
  right, and so is the way that its rows are put together. A simulated worker follows the printed
  words, and every cell is worked out again from what's left.

Every run also checks that the sugar levels settle, and that no apple shrinks or passes full size on
average. If not, the program stops and prints no plan.

To check all this, run `stet prove --thorough` and `stet test --thorough --scripts`.
[NOTES.md](NOTES.md) has the finer rules.
