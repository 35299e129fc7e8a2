# Notes

## Decided by the owner
- A `keep` never overrules the cluster maximum or a limb's limit. One that can't be met within them
  is refused, with exit code 1.
- The spread stays even. Doubles rub and shelter pests, so they aren't wanted on a branch that has
  clusters stripped. That can cost money. On one small tree (in src/plan.tests) the plan leaves
  clusters of 2, 2 and 1, and pulling the single would earn 3.8% more. A markdown for oversized
  fruit can raise the cost a lot. Take the example's figures, $10 a tray from 245 g, and one branch
  with 2 m² of leaves, ten clusters of 4 and a limit of 2 kg. The plan leaves seven oversized
  singles for $0.99, where four doubles would earn $3.68.
- For a tree with no `keep`, no longer search is wanted. With marked-down prices and weak limbs, a
  separate, slower search beat the plan by over 3% on 14 of 1,264 generated trees, and the worst
  plan earned 45% of what it found. Where prices rose with size, no plan of 632 was over 1.1%
  behind.
- A tree with a `keep` may take up to three times as long as the search by small changes alone, but
  100 branches should stay within 10 seconds. That doesn't cover a tree whose every limb is close to
  its limit, and no speeding up is wanted. It needn't get the very best plan, and a bearable one may
  be refused.
- But take a heavy crop, on several scaffolds with up to ten like laterals each, with a `keep` on a
  weak limb. If it can bear a plan with one count on that scaffold's laterals and another on all the
  rest, it should get a plan that's at most 3% behind the best of those.
- The growth model stays. It's a common one (sugar flows down a gradient through the wood, to fruit
  that saturate), and there are no harvest weights to check it against.
- The search looks past stretches where the value is flat, as it is on a tree so crowded that every
  apple is undersized.
- Labour isn't costed, so any gain wins, even one of less than a cent.
- Meeting the limits by pulling the smallest apples first is fine, though it isn't always the fewest
  pulls.
- A grade or a branch may be called "Whole tree" or "Whole block", since the totals come last.
- Invisible characters count in a name, so two names can look alike, and one can look blank.

## Rules that must always hold
1. On every branch, the apples kept and the apples pulled add up exactly to the starting count.
2. No cluster keeps more than the grower's maximum, or more apples than it has.
3. No limb's heavy load is over its limit, counting the branches that grow from it. With no spread
   of sizes, the heavy load is just the load.
4. The share of an apple that's below the smallest grade is undersized: it earns nothing and fills
   no trays. Each other share is paid by its own weight, at its grade's price.
5. The fruit never gets more sugar than the leaves supply.
6. Among plans that have the fixed counts and are evenly spread on each branch, thinning beyond what
   the limits demand never loses the grower money. It doesn't stop while pulling one more apple
   would give another such plan that's worth more, and that the limbs could bear.
7. A worker who follows a branch's instruction leaves exactly the apples that the plan counted on.
8. The row of a branch with apples says that it leaves out the side branches, exactly when there are
   apples on them too.
9. In any plan that's printed, each grade has a name of its own, which isn't blank or "undersized".
10. Before rounding, the grades' shares and the undersized share add up exactly to the apples kept
    and to their predicted weight. No share is negative.
11. The block never promises more trays of a grade than its trees fill.
12. The number of trees never changes the plan.
13. In any plan that's printed, a branch with a `keep` keeps exactly that many apples. So it does in
    the lightly thinned crop.
14. The plan is never worth less than the lightly thinned crop that it's compared with.
15. If a limb is over its limit even when it and its side branches carry only their fixed apples,
    and every other branch keeps all that it may, then a refusal of fixed counts as too heavy names
    the last listed such limb.

## Other rules
- A branch's kept apples are spread evenly: no doubles until every cluster has a single, and so on.
  It doesn't matter which clusters get the extra ones.
- The trunk's `length_m` and `diameter_mm` change nothing, since a branch's wood only joins it to
  the one that it grows from.
- A limb's load is fruit alone, and undersized fruit counts toward it. Its heavy load may equal its
  limit, and is compared with it before any rounding.
- Trays in the grades' table are for the one tree, so they come in hundredths. The block is paid for
  full trays only, so its value can be less than the tree's times the number of trees.
- An apple's shares are worked to a millionth, and their weights to a milligram. The block's trays
  are counted from those weights, so a million trees turn each milligram into a kilogram.
- The largest grade has no upper end. To mark down oversized fruit, add a grade at a lower price.
- What the limits demand is found by pulling an overloaded limb's smallest apples, and then putting
  apples back wherever there's room. Neither touches a branch with a `keep`.
- If that leaves a limb overloaded by fixed apples, other thinnings are tried. The first that the
  limbs can bear, with apples put back wherever there's room, is then the lightly thinned crop. If
  small changes find none, apples are put back on the most valuable plan with two counts instead.
- If there's none of those either, the description is refused. Where rule 15 picks out no limb, it
  names one that's over its limit in the nearest crop that small changes found.
- Rule 15 only chooses the name. With a spread, more apples on a limb can lower its heavy load, so a
  tree that has such a limb may still get a plan.
- Thinning one branch makes the apples on the others heavier. So the plan may leave a branch
  crowded, and earn less, to hold a limb with a fixed count within its limit.
- With any `keep`, even a 0 on a branch that has no apples, the line after the grades' table begins
  "With the fixed counts".
- If no thinning earns anything, only what the limits demand is pulled, and the plan says that the
  crop is worthless. A block is still printed after that.
- Weights are predicted to the milligram. Sizes are printed rounded down to a gram. Kilograms, trays
  and dollars are rounded to the nearest hundredth, so a total can differ a little from its rows.
- Branches' names must differ, and so must grades', ignoring case and spaces at either end. A grade
  may share its name with a branch. Two grades can't start at the same weight. A field that isn't
  known is refused, so that a misspelling is noticed.
- `null` counts as leaving out `trees` or `keep`, as it does for `grows_from`.
- A refusal names one mistake, even if there are several. It quotes a name as it was written (the
  later one, for a repeat), and numbers a blank one as it's listed, from 1.
- Figures have ranges far beyond any real tree, such as 1 to 1,000 apples in a cluster and 10 kg for
  an apple, and a refusal gives the range. Weights take three decimal places, and prices two.
  There's no limit on the number of branches, clusters or grades.
