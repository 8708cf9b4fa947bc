# Notes

## Open questions
None.

## Rules that must always hold
README.md says what a *requirement* and a *shortfall* are.

1. We never start too few. The whole number started at any operation, multiplied exactly by its
   yield and those of all later operations in its assembly, is at least the good units needed. So
   part of a good unit counts between the operations of one assembly. Of what's made, only whole
   units count between assemblies, and every assembly that's made gets all the parts that it needs.
2. We never start more than an operation's requirement, rounded up to a whole number. So no
   operation starts more than it would if only whole good units left each one.
3. Stock is never counted twice or passed over. No lot gives more than it holds, and no part is made
   or bought while any of its lots has something left. What's taken, made and bought covers all of a
   part's uses, and a purchase is priced at the break for the shortfall of all those uses together.
4. Every cent of material, labor and overhead reaches the product's cost, once, and under its own
   heading. That includes setup, and the full run time and components of every unit that's started
   at an operation, even if it's scrapped there. Under each heading, the product's cost is exactly
   the purchases, setups and runs, plus the value taken from stock, less the value added.
5. The breakdown adds up. In every money column, Each included, an assembly's line is the sum of
   the lines under it. The product's Each is the Cost of each, and asking for that column changes no
   other figure, refusal or exit code.
6. If buying more of a part would cost less, or the order pays for part of a made unit that it
   doesn't use, the report says so.
7. A bill that's unclear, an assembly that contains itself, or a number that's too large is refused,
   and never costed or guessed at. A loop is shown.
8. Costing never alters the bill.

## Other rules
The owner has settled these:
- An assembly that isn't made uses nothing, so it doesn't make another "(shared)".
- "Cheaper to buy" tries exactly each higher break's `from`, and compares costs in whole cents.

These were chosen where SPEC.md is silent:
- Scrap is neither reworked nor sold.
- A yield is taken as exact. Nothing is added for the chance of a bad run.
- Money has two decimal places and one currency. Half a cent rounds up.
- A name can't be blank. Names are compared exactly, including their case.
- An assembly needs a component or an operation. It may list a part twice, which counts as two uses.
  Its operations may share a name, unless a component is added at that name.
- If a bill has several problems, only the first is reported.
- A part's combined quantity, and the minutes of a setup or of a whole run, can be up to about 9
  trillion, and the units started at an operation a million times that. A batch can cost up to about
  92 quadrillion, and one unit a hundredth of that. More is refused as too large, and less never is.
- The limit on a quantity also applies to On hand, Added and Left, and the limit on a batch to what
  a supplier is paid, even if most of that is added to stock. A figure that isn't shown has no
  limit, such as the value left in a lot, the stock of a part that this order doesn't need, or the
  cost of a break that saves nothing.
