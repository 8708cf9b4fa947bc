# Notes

## Open questions
None.

## Rules that must always hold
1. We never start too few. The whole number started at any operation, multiplied exactly by its
   yield and those of all later operations in its assembly, is at least the good units needed. So
   part of a good unit counts between the operations of one assembly. Of what's made, only whole
   units count between assemblies, and every assembly that's made gets all the parts that it needs.
2. We never start more than an operation's requirement (below), rounded up to a whole number. So no
   operation starts more than it would if only whole good units left each one.
3. A part is priced at the break for its *shortfall*, which is its combined quantity, wherever it's
   used, less what's taken from stock.
4. Every cent of material, labor and overhead reaches the product's cost, once, and under its own
   heading. That includes setup, and what was spent on units that were scrapped. Every unit started
   at an operation gets its components and its run time. Under each heading, the product's cost is
   exactly the purchases, setups and runs, plus the value taken from stock, less the value added.
5. The breakdown adds up. In every money column, Each included, an assembly's line is the sum of
   the lines under it.
6. An assembly that contains itself is never costed. It's refused, and the loop is shown.
7. A bill that's unclear, or a number that's too large, is refused and never guessed at.
8. Stock is never counted twice or passed over. No lot gives more than it holds, no part is made or
   bought while any of its lots has something left, and what's taken, made and bought covers all its
   uses.
9. A bill with no `stock` and no `keep_surplus` is costed from empty shelves, and pays for all that
   it buys. Its report has no `from stock` line and no table of stock.
10. Costing never alters the bill.
11. The product's Each is the Cost of each.
12. Asking for the Each column changes no other figure, and no refusal or exit code.
13. If buying more of a part would cost less, the report says so.
14. If the order pays for part of a made unit that it doesn't use, the report says so.

## Other rules
The owner has settled these:
- An assembly's shortfall is rounded up to whole good units. Working back from the last
  operation, each one's *requirement* is that of the next (for the last, the good units) divided by
  its own yield, and rounded up to six decimal places. It starts its requirement rounded up to a
  whole number, but it's the requirement that's carried back.
- On an operation's line, Needed is the number started at the next operation, or the good units for
  the last. It may equal Started although the yield is below 1.
- A shared assembly is made in one batch. It's set up once, its yields are applied to the combined
  shortfall, and its uses share the cost by quantity, stock and new together.
- The smallest break is a minimum order. The minimum is bought, and this batch pays for all of it,
  unless the part has `keep_surplus`. Then it pays the shortfall times the price, to the nearest
  cent, and the rest of the quantity and the cost is added to stock.
- A part's combined quantity, even the product's own, comes first from its lots, in the order
  listed, fractions included. Each lot's charge is rounded to the cent under each heading.
- With no shortfall, nothing is bought or made: no minimum order, setup or components. An assembly
  that isn't made uses nothing, so it doesn't make another "(shared)".
- A lot of an undefined part is refused, and so is a purchased part's lot with labor or overhead.
- Nothing extra is bought to reach a cheaper break. So a larger order can cost less in all.
- "Cheaper to buy" lists a part if exactly a higher break's `from` costs less, in whole cents, than
  the supplier is paid, with or without `keep_surplus`. It gives the break that costs least, or the
  smallest on a tie.
- "Made, not used" lists each assembly whose shortfall isn't whole, once. Left over is its good
  units less the shortfall. Value is its cost less its own `from stock` line, times Left over,
  divided by Made, to the nearest cent. The table of stock doesn't count it.
- Overhead is charged by the hour, at the work center's rate, on setup time and on run time.
- A quantity has six decimal places and is taken as written. At 0.166667 of a sheet each, six units
  buy 2 sheets, and at 0.166666 they buy 1.
- A line's Each is its Total divided by the quantity of the product that was ordered, even in a
  shared batch, and rounded up to four places. Where the lines one level under an assembly come to
  more than its own Each, a `rounding` line ends them, with the difference as its only figure.

These were chosen where SPEC.md is silent:
- The order pays for every whole unit that's made, and what's left of one isn't added to stock.
  Scrap is neither reworked nor sold.
- A yield is taken as exact. Nothing is added for the chance of a bad run.
- A unit that's scrapped at an operation has used that operation's full run time and components.
- Money has two decimal places and one currency. Half a cent rounds up. Labor and overhead are each
  rounded once for a setup and once for a run. The cost of each is rounded up to four places.
- Any part can be ordered, including a purchased one. The quantity is a whole number, at least 1.
- The whole bill is checked, so a loop or a mistake refuses it even if the product doesn't use that
  part, or stock covers it. Only the first problem is reported.
- These are refused: an unknown field, a name that's blank or not defined, two parts or two work
  centers of one name, two prices from one quantity, and an assembly with no components and no
  operations. Names are compared exactly, including their case.
- In the tables, a name that begins with a space or an invisible character is put in quotes, so that
  a line's indent always shows its level.
- "Ends with a space", for which a part's name is quoted, means the ordinary space, U+0020.
- An assembly may list a part twice, which counts as two uses. Its operations may share a name,
  unless a component is added at that name.
- A part's combined quantity, and the minutes of a setup or of a whole run, can be up to about 9
  trillion, and the units started at an operation a million times that. A batch can cost up to about
  92 quadrillion, and one unit a hundredth of that. More is refused as too large, and less never is.
- The limit on a quantity also applies to On hand, Added and Left, and the limit on a batch to what
  a supplier is paid, even if most of that is added to stock. A figure that isn't shown has no
  limit, such as the value left in a lot, the stock of a part that this order doesn't need, or the
  cost of a break that saves nothing.
