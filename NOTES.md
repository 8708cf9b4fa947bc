# Notes

## Open questions
SPEC.md is silent on these. Each has the answer that the program gives today.

- **Is a yield rounded at each operation, or once for the whole assembly?** At each, since part of a
  good unit doesn't count. So any yield below 1 loses at least one unit, which can multiply a small
  order's cost: 1 good unit through ten yields of 0.999 starts 11. Rounding once would start 2.
- **How should a bill say "six to a sheet"?** It can't exactly, since a quantity has six decimal
  places and is taken as written. At 0.166667 each, six units need 1.000002 sheets, and 2 are
  bought. Writing 0.166666 buys 1. The alternative is to let a quantity be a fraction.
- **Is an assembly that's used in several places made in one batch?** Yes. It's set up once, its
  yield is applied to the combined quantity, and its uses share the cost by quantity.
- **What if the order needs fewer than the supplier's smallest break?** That break is taken as a
  minimum order. The minimum is bought, and this batch pays for all of it.
- **Should it buy extra when the next break would make the whole purchase cheaper?** It doesn't.
  SPEC.md gives a part the break for its combined quantity. So a larger order can cost less: 123 of
  the example's carts cost less in all than 122.
- **What is overhead charged on?** Hours. Each work center has an overhead rate beside its labor
  rate, and both apply to setup time and to run time.

## Rules that must always hold
1. We never start too few. At the stated yields, the whole numbers started at every operation
   deliver the order, and every assembly gets all the parts that it needs.
2. We never start more than that takes.
3. A part is priced at the break for its combined quantity, wherever it's used.
4. Every cent of material, labor and overhead reaches the product's cost, once, and under its own
   heading. That includes setup, and what was spent on units that were scrapped.
5. The breakdown adds up. In each column, an assembly's line is the sum of the lines under it.
6. An assembly that contains itself is never costed. It's refused, and the loop is shown.
7. A bill that's unclear, or a number that's too large, is refused and never guessed at.

## Other rules
- Nothing is in stock, and nothing left over has a value. The order pays for every whole unit that's
  bought or made, and scrap is neither reworked nor sold.
- A yield is taken as exact. Nothing is added for the chance of a bad run.
- A unit that's scrapped at an operation has used that operation's full run time and components.
- Money has two decimal places and one currency. Half a cent rounds up. Labor and overhead are each
  rounded once for a setup and once for a run. The cost of each is rounded up to four places.
- Any part can be ordered, including a purchased one. The quantity is a whole number, at least 1.
- The whole bill is checked, so a loop or a mistake refuses it even if the product doesn't use that
  part. Only the first problem is reported.
- These are refused: an unknown field, a name that's blank or not defined, two parts or two work
  centers of one name, two prices from one quantity, and an assembly with no components and no
  operations. Names are compared exactly, including their case.
- In the tables, a name that begins with a space or an invisible character is put in quotes, so that
  a line's indent always shows its level.
- An assembly may list a part twice, which counts as two uses. Its operations may share a name,
  unless a component is added at that name.
- A part's combined quantity, and the minutes of a setup or of a whole run, can be up to about 9
  trillion, and the units started at an operation a million times that. A batch can cost up to about
  92 quadrillion, and one unit a hundredth of that. More is refused as too large, and less never is.
