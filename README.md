# Product Cost Rollup

This program tells a manufacturer what a batch of a product will cost, before they name a price. You
give it a *bill of materials*, which says what goes into each assembly, what work is done on it,
what suppliers charge and what's in stock. It works out how many units must be started to allow for
scrap, and what must be bought. It then adds up the material, labor and overhead, and keeps those
three separate at every level.

It's a library written in Stet, with a small command that drives it. The costing is proved, while
reading the bill and printing the report are only tested. The last section of this page says just
what that covers.

## Costing an order
First write a bill. This one is [examples/stool.json](examples/stool.json). A stool is a seat and
three legs, and each leg is turned from half a dowel. One leg in ten is spoiled.

```json
{
  "work_centers": [{"name": "bench", "labor_rate": 30, "overhead_rate": 15}],
  "purchased": [
    {"name": "dowel", "prices": [{"from": 1, "price": 2.50}, {"from": 10, "price": 2}]},
    {"name": "seat", "prices": [{"from": 1, "price": 8}]}
  ],
  "assemblies": [
    {
      "name": "stool",
      "components": [{"part": "seat", "quantity": 1}, {"part": "leg", "quantity": 3}],
      "operations": [{"name": "glue", "work_center": "bench", "run_minutes": 6}]
    },
    {
      "name": "leg",
      "components": [{"part": "dowel", "quantity": 0.5}],
      "operations": [
        {"name": "turn", "work_center": "bench", "setup_minutes": 20, "run_minutes": 2,
         "yield": 0.9}
      ]
    }
  ]
}
```

Then build the command with `stet build -o tmp/rollup`, and give it the bill, the product and the
number of good units that you want:

```console
$ tmp/rollup examples/stool.json stool 10
Item                     Needed  Started  Material  Labor  Overhead   Total
stool                        10       10    114.00  74.00     37.00  225.00
  seat                       10              80.00   0.00      0.00   80.00
  leg                        30       34     34.00  44.00     22.00  100.00
    dowel                    17              34.00   0.00      0.00   34.00
    turn: setup, 20 min                       0.00  10.00      5.00   15.00
    turn: 2 min each         30       34      0.00  34.00     17.00   51.00
  glue: 6 min each           10       10      0.00  30.00     15.00   45.00

Purchased part  Needed  Bought  Break  Price   Cost
dowel               17      17    10+   2.00  34.00
seat                10      10     1+   8.00  80.00

Cost of 10     225.00
Cost of each  22.5000
```

Ten stools need 30 good legs, so 34 are started. Those take 17 dowels, which is enough to earn the
lower price. Each assembly's line is the sum of the lines one level under it, and the whole batch
costs 225.00, or 22.50 for each stool.

The product can be any part in the bill, even a purchased one. The quantity is a whole number, and
at least 1. To read the bill from standard input, write `-` in place of its file.

## Writing a bill
A bill is JSON. It has four lists, whose entries refer to each other by name. Numbers may have up to
six decimal places.

| Entry | Fields |
|-|-|
| `work_centers` | `name`, and a `labor_rate` and an `overhead_rate` for each hour of setup or running |
| `purchased` | `name` and `prices`. Each has a whole quantity `from`, and the `price` of every unit when at least that many are bought. The smallest `from` is the minimum order. Optionally `keep_surplus` (default false) |
| `assemblies` | `name`, `components`, and `operations` in the order that they're done |
| a component | `part`, the `quantity` for each unit, and optionally the `operation` that adds it, which is otherwise the first |
| an operation | `name`, `work_center`, `setup_minutes` for the batch (default 0), `run_minutes` for each unit started (default 0), and `yield`, the fraction that comes out good (default 1) |
| `stock` | Optional. Each lot has a `part`, a `quantity` above 0, and the cost of one unit: `material`, and for an assembly `labor` and `overhead` (default 0) |

A quantity is taken as written, so a fraction such as "six to a sheet" has to be rounded. At
`0.166667`, six units would buy two sheets. At `0.166666`, the right number of sheets is bought for
up to 250,000 units, counting those that are started and then scrapped.

**Rounding a quantity down can buy too few,** and the report won't warn you. At 1,500 to a sheet,
written `0.000666`, an order for 1,501 buys one sheet and needs two.

## Parts that are used in several places
[examples/cart.json](examples/cart.json) uses its wheel and its bolt in two places each.

```console
$ tmp/rollup examples/cart.json cart 100
Item                           Needed  Started  Material     Labor  Overhead     Total
cart                              100      103  3,631.92  1,559.95  1,706.08  6,897.95
  frame                           103      109  1,914.94    763.22  1,104.66  3,782.82
    steel tube                  81.75           1,189.00      0.00      0.00  1,189.00
    wheel (shared)                109             725.94    113.42    164.16  1,003.52
    weld: setup, 45 min                             0.00     28.50     41.25     69.75
    weld: 9 min each              103      109      0.00    621.30    899.25  1,520.55
  wheel (shared)                  206           1,371.94    214.33    310.22  1,896.49
  bolt                            824              70.04      0.00      0.00     70.04
  carton                          100             275.00      0.00      0.00    275.00
  assemble: setup, 20 min                           0.00      8.00      4.00     12.00
  assemble: 12 min each           100      103      0.00    494.40    247.20    741.60
  pack: 2 min each                100      100      0.00     80.00     40.00    120.00

Shared batch, included above:
wheel                             315      325  2,097.88    327.75    474.38  2,900.01
  tire                            325           2,015.00      0.00      0.00  2,015.00
  bolt                            975              82.88      0.00      0.00     82.88
  press: setup, 30 min                              0.00     19.00     27.50     46.50
  press: 1.5 min each             315      325      0.00    308.75    446.88    755.63

Purchased part  Needed  Bought   Break  Price      Cost
bolt             1,799   1,799  1,500+  0.085    152.92
carton             100     250    250+   1.10    275.00
steel tube       81.75      82      1+  14.50  1,189.00
tire               325     325     50+   6.20  2,015.00

Cost of 100   6,897.95
Cost of each   68.9795
```

An assembly with several uses, like the wheel, is made in one batch. It's set up once, its yields
apply to the whole batch, and its uses share the cost by quantity. Each use shows its share, and the
batch is broken down once, below the product.

A purchased part is bought once for all of its uses. Neither use of the bolt reaches 1,500, but
together they earn that break. Only 100 cartons are needed, but the supplier's minimum is 250, and
this order pays for them all.

## How many units are started
What's to be made of an assembly is rounded up to whole good units. Working back from those, each
operation's *requirement* is the next one's divided by its own yield, and rounded up to six places.
It starts its requirement rounded up to a whole number. So 3 good units through yields of 0.75 and
then 0.8 require 3.75 at the second operation, which starts 4, and 5 at the first, which starts 5.
An operation's Needed is the number started at the next, or the good units for the last, so it may
equal Started although the yield is below 1.

## Stock
A part's combined quantity, even the product's own, comes first from its lots, in the order listed
and including any fractions. What they don't cover is the *shortfall*. Only that is made or bought,
so rounding up, yields, the minimum order and the price break all apply to it. With no shortfall
there's no minimum order, no setup and no components.

[examples/leg.json](examples/leg.json) turns a leg from half a dowel, and has these lines:

```json
"purchased": [{"name": "dowel", "prices": [{"from": 50, "price": 2}], "keep_surplus": true}],
"stock": [
  {"part": "leg", "quantity": 10, "material": 1.10, "labor": 1, "overhead": 1.50},
  {"part": "dowel", "quantity": 4.5, "material": 1.80}
]
```

```console
$ tmp/rollup examples/leg.json leg 40
Item                Needed  Started  Material  Labor  Overhead   Total
leg                     40       34     44.10  44.00     66.00  154.10
  from stock            10              11.00  10.00     15.00   36.00
  dowel                 17              33.10   0.00      0.00   33.10
  turn: 2 min each      30       34      0.00  34.00     51.00   85.00

Purchased part  Needed  Bought  Break  Price    Cost
dowel             12.5      50    50+   2.00  100.00

Stock  On hand  Taken  Added  Left  Value taken  Value added
dowel      4.5    4.5   37.5  37.5         8.10        75.00
leg         10     10      0     0        36.00         0.00

Cost of 40    154.10
Cost of each  3.8525
```

Ten legs are on the shelf, so 30 are made, which takes 34 starts and 17 dowels. Stock gives 4.5 of
those, for 8.10. The other 12.5 mean buying the minimum of 50, and the supplier is paid 100.00. With
`keep_surplus`, this order pays 25.00 of that, and 37.5 dowels worth 75.00 are added to stock.
Without it, the order would pay it all.

The table of stock lists each part that the order needs and that has a lot or keeps its surplus.
Costing never alters the bill, so update its lots yourself when a job goes ahead.

## What a quote would hide
Nothing extra is bought to reach a price break, but the report says where that would cost less. Say
that bolts cost 0.12, or 0.085 from 1,500. With one in stock, an order for 1,500 buys the other
1,499 for 179.88, and has this table before its closing costs:

    Cheaper to buy    Buy  Price    Cost  Saving
    bolt            1,500  0.085  127.50   52.38

It gives the higher break that costs least, or the smallest on a tie. Saving is how much less the
supplier would be paid, with or without `keep_surplus`.

An assembly is made in whole units, and the order pays for them all. If its shortfall isn't whole, a
second table shows what's left. Say that 100 tiles need one mix, which costs 500.00 to make. With
half a mix in stock, a whole one is still made:

    Made, not used  Made  Left over   Value
    mix                1        0.5  250.00

Made is the good units. Value is the left-over part's share of what they cost, which is the
assembly's line less its own `from stock` line. It isn't added to stock. Both tables are in order of
name, and an empty one is left out.

## What each line adds to one unit
With `--each`, before or after the other arguments, the breakdown gets one more column, which shows
what each line adds to the cost of one unit. `tmp/rollup --each examples/cart.json cart 100` begins:

    Item                           Needed  Started  Material     Labor  Overhead     Total     Each
    cart                              100      103  3,631.92  1,559.95  1,706.08  6,897.95  68.9795
      frame                           103      109  1,914.94    763.22  1,104.66  3,782.82  37.8282
        steel tube                  81.75           1,189.00      0.00      0.00  1,189.00  11.8900

A line's Each is its Total divided by the quantity ordered, and not by its own Needed or Started,
even in a shared batch. Like the Cost of each, it's rounded up to four places. Every line is rounded
by itself, so the lines under an assembly can come to a little more than its own Each. They then end
with a `rounding` line, which makes the column add up, as it does for 3 carts:

      pack: 2 min each                  3        3      0.00    2.40      1.20    3.60    1.2000
      rounding                                                                           -0.0001

## Names in quotes
In every table, a name is put in quotes if it begins with a space, an invisible character or the
blank Braille pattern, U+2800. So is a part's name that ends with an ordinary space, or is exactly
`from stock` or `rounding`. Other look-alikes aren't caught, such as a no-break space at the end of
a name, or the same letter from another alphabet.

## Refusals and exit codes
The whole bill is checked, even the parts that the product doesn't use. It's refused if an assembly
contains itself, or if its meaning is unclear, as with an unknown field or a name that isn't
defined. An order is refused if its figures are too large to hold. The message says what's wrong,
and shows any loop:

    rollup: an assembly contains itself: "frame" -> "wheel" -> "frame"

The exit code is 1 if the bill or the order is refused, 2 for a wrong command line or a file that
can't be read, and 3 if output was lost.

## The library
The library is the folder src/rollup, and [rollup.stet](src/rollup/rollup.stet) lists all that it
offers. It reads no files. To use it from another project, with this one beside it as `costing`, add
it like this:

    stet add ../costing/src/rollup shop/rollup

This program then costs 40 legs:

```stet
import shop/rollup { Assembly, Bill, Component, Operation, PriceBreak, PurchasedPart, WorkCenter }

fn main() {
  bill = Bill {  // or Bill.from_json(bytes)
    work_centers: [WorkCenter { name: "lathe", labor_rate: 30, overhead_rate: 45 }],
    purchased: [PurchasedPart { name: "dowel", prices: [PriceBreak { from: 1, price: 2 }] }],
    assemblies: [
      Assembly {
        name: "leg",
        components: [Component { part: "dowel", quantity: 0.5 }],
        operations: [Operation { name: "turn", work_center: "lathe", run_minutes: 2, yield: 0.9 }],
      },
    ],
  }

  estimate = rollup.estimate(bill, "leg", 40)  // or fails with a rollup.Problem
  for line in estimate.breakdown {
    Console.print("{"  ".repeat(line.depth)}{line.name}: {line.cost.total()}")
  }

  Console.print(rollup.report(estimate))  // the tables that the command prints
}
```

**Read a bill by `Bill.from_json` or `json.decode_strict`,** even where it's part of a request of
your own. Plain `json.decode` skips a field that it doesn't know. A misspelled `yield` is then taken
to be 1, and the quote comes out too low.

For stock, give the `Bill` a `stock` of `Lot`s. `estimate.stocked_parts` has the rows of that table,
with the value taken under each heading, and a `from stock` line has the kind `:from_stock`.
`estimate.cheaper_to_buy` and `estimate.made_not_used` have the rows of those two tables.

`estimate.unit_cost_of(line)` is the Each of any line in that estimate's `breakdown` or
`shared_assemblies`, and `rollup.report(estimate, with_each: true)` has the column.
`estimate.each_column(lines)` gives that column for one whole breakdown, as rows with a `depth`, a
`line` and an `each`. A row whose `line` is none is a rounding.

## What's proved, and what's only tested
In short, the figures in an estimate are proved. Enough units are started, no stock is counted
twice, every cent reaches the product once, and the breakdown adds up. It's also proved that a bill
with a loop or an undefined name is never costed, and that a sound order is never refused unless
it's too large to hold.

Reading the JSON, printing the tables and the command itself are only tested. So are how large an
order can be and how fast it's costed.

The proofs run from the `Bill` that `estimate` is given to the `Estimate` or the refusal that it
returns, for every bill and order. The main claims are in [rollup.stet](src/rollup/rollup.stet) and
[costings.stet](src/rollup/costings.stet), and `stet prove --list-claims -v` shows the terms that
they use. Below, the *headings* are material, labor and overhead.

### Proved of the quantities
- An estimate uses just the product and the parts that go into it, exactly as the bill describes
  them.
- The number started at each operation is its requirement, as described above, rounded up. Each unit
  that's started at an operation gets its run time, and the components that are added there.
- No operation starts too few. Its number, times its own yield and the later ones in its assembly,
  is at least the good units needed. That counts part of a good unit between operations, so one may
  start 4 where the one before gives 3.75.
- No operation starts more than it would need if only whole good units passed from each to the next.
- Each part's lots give as much as they can of the sum of all its uses, in the order listed. None
  gives more than it holds, and nothing is made, set up or bought while one has something left.
  What's taken, made and bought covers all the uses. An assembly that isn't made uses nothing.
- Each part is made or bought for its shortfall, rounded up to a whole number. More is bought only
  to meet the supplier's minimum, and the price is that of the highest break reached.

### Proved of the costs
- Each purchase, setup and run, and what's taken from each lot, is charged to the nearest cent under
  each heading. Scrapped units are paid for in full.
- With `keep_surplus`, the order pays the shortfall times the price, to the nearest cent, and the
  rest of the purchase is added to stock. Without it, nothing is added.
- The product's material, labor and overhead are each exactly the purchases, setups and runs, plus
  the value taken from stock, less the value added to it.
- Each use of a part pays its share by quantity, to within a cent under each heading, and together
  its uses pay exactly its whole charge, stock and new together.
- The cost of each is the batch's cost divided by the quantity, and rounded up to four places.

### Proved of the breakdown and the lists
- The breakdowns and the lists of purchased and stocked parts have these same figures. Each list has
  its parts once, in order of name. In the stock, Left is On hand, less Taken, plus Added.
- `cheaper_to_buy` has each part that would cost less at a higher break, once and in order of name,
  and nothing else, with the break, cost and saving described above. If any larger quantity at all
  would cost less than the supplier is paid, its part is there with one that's at least as cheap.
- `made_not_used` has each assembly of which more is made than is used, once and in order of name,
  and nothing else. What's taken and made is exactly its uses plus Left over, and Value is as
  described above, to the nearest cent.
- The breakdown begins with the product's cost. In it and in each shared batch, an assembly's line
  is, in Material, Labor, Overhead and Total, the sum of the lines one level under it.
- A line's Each, as `unit_cost_of` gives it, is its Total divided by the quantity ordered, and
  rounded up to four places. The product's is the cost of each. That's for the estimate's own lines:
  given another's, `unit_cost_of` still divides by this order's quantity, and may panic.
- `each_column` gives just a breakdown's lines, in order, with those Eaches, and its roundings. Each
  assembly's Each is the sum of the rows one level under it. A rounding is always negative, and is
  the last row at its level. It's never too large to hold.
- No line of a breakdown costs more than the product, even in a shared batch, so no Each is too
  large to hold.

### Proved of refusals
- A bill never gets an estimate if it has a loop, two parts or two work centers of one name, a name
  that isn't defined, two prices from one quantity, an empty assembly, a component whose operation
  is unclear, or a purchased part's lot with labor or overhead. That's so even where the product
  doesn't use the part, or stock covers it.
- If it's refused for a name, a price, a lot or an empty assembly, it has the very mistake that's
  reported. A product is only called unknown if it isn't in the bill.
- An order is only refused as too large if one of its quantities, times or costs really is more than
  the library can hold. That it holds as much as [NOTES.md](NOTES.md) says is only tested.
- A sound order that it can hold is never refused.

It's **checked on every call** that a loop is real before it's shown: each assembly in it lists the
next. Stet's `graph` library finds the loop, and a false one would end in a panic. The proofs take
that library's own claims about sorting as given.

### Proved of crashes and hangs
It's proved that `estimate` always ends, and that no index, sum or contract in this project's code
can fail, apart from counters that would have to pass 2^63. That leaves the `panic` calls that
`stet check -v` lists, such as the one for a bill with over 2^30 parts or uses. Nothing is proved
about panics inside Stet's libraries, or about time and memory.

### Only tested
Tests cover these, and no proof does:
- Reading the JSON, which includes its defaults and what it refuses, and the warning about
  `json.decode`.
- The printed tables, which are read back and compared with the estimate on random bills.
- That the printed Each column shows every line's figure, adds up, and changes no other figure.
- Which names are put in quotes.
- The command's arguments, messages and exit codes.
- Each limit in NOTES.md, from both sides, and which part is named when an order is too large.
- That 0.166666 buys the right number of sheets, for the smallest orders and the last up to 250,000.
- That very large bills are costed quickly. The printed tables are only tested to 1,000 levels deep,
  since every row is as wide as the deepest indent: 10,000 levels print 200 MB.
- That a bill with neither `stock` nor `keep_surplus` has no `from stock` line or table of stock.
- The whole reports that are shown above, and adding the library to another project.

Costs, quantities and stock are also compared with a plain model on random bills, in case a claim is
wrong.

[NOTES.md](NOTES.md) has the rules that must always hold, the limits, and the smaller rules that
this page leaves out.
