# Notes

## Open questions
SPEC.md is silent on these. Each has the answer that the program gives today.

- **Is an assembly that's used in several places made in one batch?** Yes. It's set up once, its
  yield is applied to the combined quantity, and its uses share the cost by quantity.
- **What if the order needs fewer than the supplier's smallest break?** That break is taken as a
  minimum order. The minimum is bought, and this batch pays for all of it.
- **Should it buy extra when the next break would make the whole purchase cheaper?** It doesn't.
  SPEC.md gives a part the break for its combined quantity. So a larger order can cost less.
- **What is overhead charged on?** Hours. Each work center has an overhead rate beside its labor
  rate, and both apply to setup time and to run time.

## Rules that must always hold
1. We never start too few. At the stated yields, the whole numbers started at every operation
   deliver the order, and every assembly gets all the parts that it needs.
2. We never start more than that takes.
3. A part is priced at the break for its combined quantity, wherever it's used.
4. Every cent of material, labor and overhead reaches the product's cost, once, and under its own
   heading. That includes setup, and what was spent on units that were scrapped.
5. The breakdown adds up. In each column, an assembly's line is the sum of the lines under it.
6. An assembly that contains itself is never costed. It's refused, and the loop is shown.
7. A bill that's unclear, or a number that's too large, is refused and never guessed at.
