# Reviews

## 2027-01-07, at 1a193bd
**No bug found.**

### What was tried
- The 22 given cases, and 20,000 random bills with stock, shared batches and yields against a model
  in exact fractions, written from NOTES.md. The printed costs, purchases, stock and Each all
  matched, each breakdown added up, and `--each` changed nothing else.
- Odd JSON: exponents, seven places, huge numbers, nulls, repeated or misspelled fields, other
  encodings, two bills in one file, and a bill cut at every byte. Each was read rightly or refused.
- Odd names (control characters, wide and right-to-left text, ones that look like options), odd
  arguments, a link, a slow pipe, a full disk, and the report piped back in.
- Loops of one, of 100,000, and away from the product. The largest Each, from both sides.
- Bills of up to 40 MB: wide, dense, shared at each of 100,000 levels, or with 100,000 breaks, uses
  and lots of one part. Each took under a second.
- The library from another project, for every order from 1 to 5,000.

### For the owner to decide
These follow README.md and NOTES.md, so they aren't bugs, but each could hurt a user. The first two
matter most.

1. **A little stock can raise a quote, with no warning.** Bolts cost 0.12, or 0.085 from 1,500. An
   order for 1,500 costs 127.50. With one bolt in stock at 0.085, it costs 179.97, since the other
   1,499 miss the break. Should the report point out a break that would cost less in all?
2. **What's left of a made unit is charged to the order, and isn't shown.** A `mix` costs 500.00,
   and each product takes 0.01 of one. One product costs 500.00. A hundred need one mix, but cost
   750.00 if half a mix is in stock: that half is taken, a whole one is still made, and Left shows 0
   although half remains. Should an assembly be able to keep its surplus, as a purchase can?
3. **A small order can rely on part of a good unit.** One good unit through yields of 0.6 and 0.6
   starts 3 and then 2, though 3 starts give only 1.8. Should such an order be flagged?
4. **Less than half a cent is free.** One part at 0.004 has a Cost of each, and an Each, of 0.0000,
   since both are worked out from whole cents.
5. **`unit_cost_of` takes a line of another estimate.** Given the first line of an order for 700,
   whose Each is 11.6708, the estimate for 7 answers 1167.0715. If the answer is too large to hold,
   it panics.
6. **Some names mislead in the tables.** `"bolt"` and `"bolt "` can both be defined, and print
   alike. A part named `from stock` looks like that line. A name that begins with the blank Braille
   pattern, U+2800, isn't put in quotes, so it can look indented.
7. **A very deep report takes a lot of memory.** A chain of 10,000 assemblies with an operation each
   printed 400 MB and used 0.8 GB. One of 20,000 printed 1.6 GB and used 3 GB, in 5 seconds.

## 2027-01-07, second review, at c63e720
**One very small bug, in an exit code. No wrong figure was found.**

### The bug
**Help that can't be written exits with 101, not 3.**
- Input: `tmp/main --help > /dev/full`.
- The right answer: exit code 3, since README.md gives "3 if output was lost". A report that's sent
  to the same place does exit with 3.
- What it did: it printed "The program couldn't write its standard output." and exited with 101,
  which README.md doesn't list. The build from `stet release` does the same.

### What was tried
This review looked where the one above didn't.
- 30,000 random bills with figures from a millionth up to the limits, against a new model in exact
  fractions. The 8,308 that it found too large were just the ones refused. For the rest, the
  product's line and the tables of purchases and stock matched.
- The same bills with their parts, work centers and breaks shuffled, with links added at random,
  and with bytes damaged. All 22,534 loops were refused, and each one shown was real and had no part
  twice. Nothing panicked. Shuffling never changed the product's cost, though it can change which
  use of a part pays an odd cent.
- The build from `stet release`, on 5,000 more such bills, and for the output and exit codes of the
  22 given cases.
- Numbers in quotes or of 20 million digits, quantities such as `1,000`, `1.000` and `0x10`, and
  other spellings of `--each`. Each was read rightly or refused.
- Odd file names, a path through a linked folder, closed and non-blocking streams, and a limit on
  the output file's size.
- Inputs that could be slow: a mistake at the end of 45 MB, 300,000 names that are nearly alike, a
  name with a million accents, a loop with very many ways round, and a million levels under a part
  that's in stock. Each took under two seconds.
- The library: a caller that passes `rollup.report` as a function prints the same before and after
  the Each ticket, and a `Bill` that's written as JSON reads back the same.

### For the owner to decide
These follow README.md and NOTES.md too, and are numbered on from the list above.

8. **Rounding a quantity down can buy too few, with no warning.** README.md's advice is right for a
   sheet that's only cut six ways, but a reader may apply it elsewhere. At 1,500 to a sheet, written
   `0.000666`, an order for 1,501 buys one sheet and needs two. If a unit takes `0.166666` and `0.2`
   of the same sheet, an order for 50,021 buys 18,341 and needs 18,342. Should README.md say so?
9. **A caller that reads a bill with `json.decode` loses the check for misspelled fields.** `Bill`
   can be read that way, alone or inside the caller's own request. With `"yeild": 0.5`, an order
   that should cost 2,000.00 is quoted at 1,000.00. `Bill.from_json` and the command refuse it.
   Should README.md tell callers to use only `Bill.from_json` or `json.decode_strict`?
