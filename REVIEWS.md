# Reviews
The bugs in these two reviews are mended, and so is the refusal of the 35-branch tree. README.md
says how far the search still misses.

## 2027-01-09, of commit 0c825f4
Two bugs, both with `keep`. No printed plan broke a limit or missed a fixed count.

### 1. With a `keep` on a weak limb, the plan can earn half of what it could
**Input.** examples/plain-tree.json, whose prices rise with size, with these 12 branches. It's a
heavy crop on two scaffolds, with one weak tip whose count is fixed. From the project's top:

```python
import json, subprocess

def branch(name, parent, length, diameter, leaf, limit, clusters=0, keep=None):
    return dict(name=name, grows_from=parent, length_m=length, diameter_mm=diameter,
                leaf_m2=leaf, max_load_kg=limit, clusters=[3] * clusters, keep=keep)

def plan(west=None, east=None):
    tree = json.load(open("examples/plain-tree.json"))
    tree["branches"] = [branch("trunk", None, 0.8, 90, 0, 200)]
    for side, keep in ("west", west), ("east", east):
        tree["branches"].append(branch(side, "trunk", 1.2, 15, 0, 50))
        for n in 1, 2, 3, 4:
            tree["branches"].append(branch(f"{side} {n}", side, 0.6, 20, 0.6, 10, 40, keep))
    tree["branches"].append(branch("tip", "west", 0.5, 12, 0.2, 0.8, 10, keep=10))
    subprocess.run(["tmp/main", "-"], input=json.dumps(tree), text=True)

plan()                  # only the tip is fixed: $8.40
plan(west=80, east=13)  # the same tree, with every count fixed: $16.43
```

**The right answer** is worth about $16.43, or more. The second run shows that by the program's own
figures: with 80 apples on each west lateral and 13 on each east one, the tip keeps its 10 and every
limb is within its limit. The ticket asks for "the most valuable crop that has the fixed counts".

**What it did.** It printed a plan worth $8.40, with no warning. The west laterals keep 53, 60, 55
and 74, so workers pull 78 more apples there for fruit that's all undersized anyway. The east ones
keep 25, 24, 24 and 24.

It isn't a lone case. With six laterals a side, each with 1.6 m² of leaves, and a limit of 1 kg on
the tip, it plans $42.09, where 80 and 37 give $69.68. Of 2,000 generated trees of this shape, with
6 to 38 branches, 105 were over 10% behind a known plan, and 44 were over 25% behind. None of those
had a `size_spread`. With one, the worst was 1% behind.

NOTES.md says that no longer search is wanted. But that was decided before `keep`, on misses that
needed marked-down prices, and with plans at most 1.1% behind where prices rose with size.

### 2. A refusal can blame a branch whose `keep` is fine
**Input.** examples/young-tree.json, with `"max_load_kg": 3` on "leader", `"keep": 20` on "east" and
`"keep": 14` on "top".

**The right answer** is a refusal that names "leader", which carries "east". The 20 apples on "east"
are too heavy for it whatever else is done, even with "top" stripped. Raising its limit to 7 kg gets
a plan, with both counts as they are.

**What it did.** It refused, but said `no thinning was found that keeps branch "top" within its
max_load_kg`. Such a thinning is easy to find: with just that `keep` on "top", the example gets a
plan. A manager who follows the message, and lowers "top" to 0 or raises its limit to 100 kg, is
refused again, and only then told of "leader". Of 1,665 refusals of small generated trees, 43 named
a limb that some thinning would hold within its limit, while there was another that none would. This
is a small bug, since refusing is right.

### Known gaps, for the owner to decide
- **Counts that the tree can bear may be refused.** Of 1,500 trees that were built around a bearable
  plan, with many limits within 2% or so of its loads, one was refused. It had 100 branches, and was
  accepted once every count was fixed at that plan's. I saw none on a smaller tree.
- **A `keep` can't pass the cluster maximum** (the open question in NOTES.md). On the example,
  `"keep": 29` on "north" is refused, though the limb is strong. Raising `max_per_cluster` raises it
  for the whole tree, so that's a blunt way to leave extra fruit on one limb, as the ticket wants.
- **Already decided, and still so.** The even spread gives NOTES.md's small tree $0.99. A branch
  called "north" plus a zero-width space is accepted beside "north", so two rows look alike.

### What I tried, and found nothing in
- A separate model in Python, on 800 trees, most with fixed counts. It agreed with every plan's
  value to the cent, and that every heavy load was within its limit.
- An exhaustive search on about 4,800 small trees with fixed counts. None was wrongly refused, and
  the worst plan was 2.1% behind.
- Fixing some branches at the plan's own counts, on 1,500 trees. None was refused or lost over 0.5%.
- Every `keep` on each branch of both examples, and 700 trees of up to 100 branches or about 1,500
  clusters, with weak limbs. None of those took over 8 s.
- 20,000 trees with figures at the ends of their ranges. None panicked.
- Odd values of `keep` and other figures, repeated fields, odd names, a byte order mark, a file
  that's empty, cut short, doubled or linked, and the report piped back in.

## 2027-01-09, a second review, of commit 0c79043
The code is as it was for the review above, so its two bugs are still open. I found one bug. It's a
worse form of the first of those, so a fix for that one should be tried on this too.

### 1. With a `keep` on a weak limb, a crop that could pay is left worthless
**Input.** examples/plain-tree.json with just its two largest grades, and these 24 branches. From
the project's top:

```python
import json, subprocess

def branch(name, parent, length, diameter, leaf, limit, clusters=0, keep=None):
    return dict(name=name, grows_from=parent, length_m=length, diameter_mm=diameter,
                leaf_m2=leaf, max_load_kg=limit, clusters=[3] * clusters, keep=keep)

def plan(west=None, east=None):
    tree = json.load(open("examples/plain-tree.json"))
    tree["grades"] = tree["grades"][2:]  # only fruit from 170 g is sold
    tree["branches"] = [branch("trunk", None, 0.8, 90, 0, 200)]
    for side, keep in ("west", west), ("east", east):
        tree["branches"].append(branch(side, "trunk", 1.2, 20, 0, 100))
        for n in range(1, 11):
            tree["branches"].append(branch(f"{side} {n}", side, 0.6, 20, 0.4, 20, 30, keep))
    tree["branches"].append(branch("tip", "west", 0.5, 12, 0.2, 0.9, 10, keep=10))
    subprocess.run(["tmp/main", "-"], input=json.dumps(tree), text=True)

plan()                 # only the tip is fixed: $0.00
plan(west=60, east=8)  # the same tree, with every count fixed: $26.30
```

**The right answer** is worth $26.30 or more, as the second run shows by the program's own figures.
With 8 apples on each east lateral, they reach 179 g. The tip keeps its 10, and no limit is close:
the nearest is the tip's, at 0.76 kg of 0.90.

**What it did.** It left 60 apples of 40 g on every lateral, and said "With the fixed counts, no
thinning was found that makes this crop worth anything." A manager would take it that the `keep`
rules out any income, and workers who followed the plan would leave nothing to sell.

Of 719 accepted trees of this shape, 83 were planned at $0.00 though a paying plan was known. They
were heavily cropped, with no `size_spread`, and sold nothing below 140 g or 170 g. So README.md's
"it can earn only about half as much" says too little: it can earn nothing.

### Known gaps, for the owner to decide
- **Bearable counts can be refused on 35 branches,** not just on 100. Take the tree above with all
  four grades, a `size_spread` of 0.1, a third side like "east", and 25 mm wood for each side. Give
  each lateral 1.6 m² of leaves and 40 clusters, and the tip a limit of 1.1 kg. It's refused, yet 80
  on each west lateral and 32 on the others is accepted, at $217.91. The limits have to be that
  close: with 1.105 kg on the tip, it gets a plan.
- **A spread can cost more time than README.md's "up to about half".** A tree of 1,000 branches took
  13 s without one, and 34 s with one. One of 3,000 with a spread and a `keep` on a weak limb hadn't
  finished when I stopped it at 400 s. Those are far larger than real trees.

### What I tried, and found nothing in
- A separate model and search, on 1,600 trees with shaded scaffolds, and with the example's grades,
  one grade, or a juice grade. With no `keep`, no plan was 2% behind, even after I bred 16 more
  trees to be hard. With one, the worst was 3.6% behind.
- About 1,800 trees that were built around a bearable plan with crowded or stripped scaffolds, and
  limits 1% to 20% above its loads. None was refused. They had up to about 80 branches and 2,700
  clusters, and none took over 4 s. Breeding such trees to be slow reached only 5 s. A few plans
  with a `keep` on a weak limb fell well short, as in the first review.
- On 572 trees: following the printed words, working out the block's trays and money again, leaving
  out `trees`, listing everything in another order, and raising every limit. Only the search's
  small misses showed: a new order moved the value by up to 4%, and higher limits lost up to 2.6%.
- Names with macrons, wide letters, line breaks, escapes and direction marks. Thirty odd figures,
  with the field and line that each refusal names. UTF-16, CRLF, deep nesting, a folder as the file,
  and a closed input or output.
