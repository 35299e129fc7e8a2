# Notes

## Rules that must always hold
1. On every branch, the apples kept and the apples pulled add up exactly to the starting count.
2. No cluster keeps more than the grower's maximum, or more apples than it has.
3. No limb's heavy load is over its limit, counting the branches that grow from it. With no spread
   of sizes, the heavy load is just the load.
4. The share of an apple that's below the smallest grade is undersized: it earns nothing and fills
   no trays. Each other share is paid by its own weight, at its grade's price.
5. The fruit never gets more sugar than the leaves supply.
6. The plan is never worth less than the lightly thinned crop. Nor does it stop while pulling one
   more apple would give a plan that's worth more, has the fixed counts, is evenly spread on each
   branch, and is within the limits.
7. A worker who follows a branch's instruction leaves exactly the apples that the plan counted on.
8. The row of a branch with apples says that it leaves out the side branches, exactly when some
   branch beyond it has apples too. That goes by the counts before thinning.
9. In any plan that's printed, each grade has a name of its own, which isn't blank or "undersized".
10. Before rounding, the grades' shares and the undersized share add up exactly to the apples kept
    and to their predicted weight. No share is negative.
11. The block never promises more trays of a grade than its trees fill.
12. The number of trees never changes the plan.
13. A branch with a `keep` keeps exactly that many apples, in any plan that's printed and in the
    lightly thinned crop.
14. When fixed counts are refused as too heavy, the message names the last listed limb that's over
    its limit even when it and its side branches carry only their fixed apples, and every other
    branch keeps all that it may. If there's no such limb, it names one that's over its limit in the
    nearest crop that small changes found. This only chooses the name: with a spread, more apples on
    a limb can lower its heavy load, so a tree that has such a limb may still get a plan.

## Other rules

### The search
- The owner wants a branch's apples spread evenly even where that costs money, since doubles rub and
  shelter pests. It doesn't matter which clusters get the extra ones.
- Labour isn't costed, so any gain wins, even one of less than a cent.
- The search looks past stretches where the value is flat, as it is when every apple is undersized.
- The lightly thinned crop is found by pulling an overloaded limb's smallest apples, though that
  isn't always the fewest pulls. If fixed apples are then too heavy, it's the first bearable crop
  that small changes find instead, or else the most valuable plan with two counts. In each case,
  apples are then put back wherever there's room.
- Take a heavy crop, on several scaffolds with up to ten like laterals each, with a `keep` on a weak
  limb. If it can bear a plan with one count on that scaffold's laterals and another on all the
  rest, it should get a plan that's at most 3% behind the best of those.
- A tree with a `keep` may take up to three times as long as the search by small changes alone. One
  of 100 branches should stay within 10 seconds, unless every limb is close to its limit.

### Weights and the report
- The trunk's `length_m` and `diameter_mm` have no effect, since a branch's wood only joins it to
  the one that it grows from.
- A limb's load is fruit alone, and undersized fruit counts toward it. Its heavy load may equal its
  limit, and is compared with it before any rounding.
- The largest grade has no upper end. To mark down oversized fruit, add a grade at a lower price.
- Weights are predicted to a milligram, and an apple's shares to a millionth. Sizes are printed
  rounded down to a gram. Kilograms, trays and dollars are rounded to the nearest hundredth, so a
  total can differ a little from its rows.
- The block's trays in each grade are the one tree's unrounded trays times `trees`, rounded down. So
  a million trees turn each milligram into a kilogram. Only full trays are paid for, so the block's
  value can be less than the tree's times the number of trees.
- If no thinning is found that earns anything, the plan is the lightly thinned crop, and the line
  after the grades' table says that it's worthless. A block is still printed after that.
- With any `keep`, even a 0 on a branch that has no apples, that line begins "With the fixed
  counts".

### The description
- Branches' names must differ, and so must grades', ignoring case and spaces at either end. A grade
  may share its name with a branch, and either may be called "Whole tree" or "Whole block".
  Invisible characters count, so two names can look alike, and one can look blank.
- Two grades can't start at the same weight.
- A field that isn't known is refused, so that a misspelling is noticed. `null` counts as leaving
  out `trees`, `keep` or `grows_from`.
- A refusal names one mistake, even if there are several. It quotes a name as it was written (the
  later one, for a repeat), and numbers a blank one as it's listed, from 1.
- Figures have ranges far beyond any real tree, such as 1 to 1,000 apples in a cluster and 10 kg for
  an apple, and a refusal gives the range. Weights take three decimal places, and prices two.
  There's no limit on the number of branches, clusters or grades.
