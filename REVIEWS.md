# Reviews

## 2027-01-07, at 1a193bd
**No bug found.**

### What was tried
- The 22 given cases, and 20,000 random bills with stock, shared batches and yields against a model
  in exact fractions, written from NOTES.md. The printed costs, purchases, stock and Each all
  matched, each breakdown added up, and `--each` changed nothing else.
- Odd JSON: exponents, seven places, huge numbers, nulls, repeated or misspelled fields, other
  encodings, two bills in one file, and a bill cut at every byte. Each was read rightly or refused.
- Odd names (control characters, wide and right-to-left text, ones that look like options), odd
  arguments, a link, a slow pipe, a full disk, and the report piped back in.
- Loops of one, of 100,000, and away from the product. The largest Each, from both sides.
- Bills of up to 40 MB: wide, dense, shared at each of 100,000 levels, or with 100,000 breaks, uses
  and lots of one part. Each took under a second.
- The library from another project, for every order from 1 to 5,000.

### For the owner to decide
These follow README.md and NOTES.md, so they aren't bugs, but each could hurt a user. The first two
matter most.

1. **A little stock can raise a quote, with no warning.** Bolts cost 0.12, or 0.085 from 1,500. An
   order for 1,500 costs 127.50. With one bolt in stock at 0.085, it costs 179.97, since the other
   1,499 miss the break. Should the report point out a break that would cost less in all?
2. **What's left of a made unit is charged to the order, and isn't shown.** A `mix` costs 500.00,
   and each product takes 0.01 of one. One product costs 500.00. A hundred need one mix, but cost
   750.00 if half a mix is in stock: that half is taken, a whole one is still made, and Left shows 0
   although half remains. Should an assembly be able to keep its surplus, as a purchase can?
3. **A small order can rely on part of a good unit.** One good unit through yields of 0.6 and 0.6
   starts 3 and then 2, though 3 starts give only 1.8. Should such an order be flagged?
4. **Less than half a cent is free.** One part at 0.004 has a Cost of each, and an Each, of 0.0000,
   since both are worked out from whole cents.
5. **`unit_cost_of` takes a line of another estimate.** Given the first line of an order for 700,
   whose Each is 11.6708, the estimate for 7 answers 1167.0715. If the answer is too large to hold,
   it panics.
6. **Some names mislead in the tables.** `"bolt"` and `"bolt "` can both be defined, and print
   alike. A part named `from stock` looks like that line. A name that begins with the blank Braille
   pattern, U+2800, isn't put in quotes, so it can look indented.
7. **A very deep report takes a lot of memory.** A chain of 10,000 assemblies with an operation each
   printed 400 MB and used 0.8 GB. One of 20,000 printed 1.6 GB and used 3 GB, in 5 seconds.
