# Notes

## Open questions
- SPEC.md gives no growth model and no figures. The model here is a common one (sugar flows down a
  gradient through the wood, to fruit that saturate), but nobody has fitted it to an orchard. Can
  the manager supply last season's harvest weights to check it against?
- "Removes fruit while the crop's value rises" would stop at once on a tree so crowded that every
  apple is undersized, since one apple fewer is still worth nothing. We took "the most valuable
  crop" as the aim, and look past such flat stretches.

## Rules that must always hold
1. On every branch, the apples kept and the apples pulled add up exactly to the starting count.
2. No cluster keeps more than the grower's maximum, or more apples than it has.
3. No limb keeps more weight than it can bear, counting the branches that grow from it.
4. An apple that's predicted below the smallest grade is valued at nothing.
5. The fruit never gets more sugar than the leaves supply.
6. Thinning never loses the grower money, and it doesn't stop while pulling one more apple would pay.
7. A worker who follows a branch's instruction leaves exactly the apples that the plan counted on.
