#!/bin/sh
# Adds the library to a new project, and runs the example there, both just as README.md shows. A
# package has stricter rules for what it exports than a folder has, so nothing else would notice if
# one were broken.
set -eu

project=$(cd "$(dirname "$0")/.." && pwd)
mkdir -p costing/src
cp -R "$project/src/rollup" costing/src/
stet new shop tool empty
cd shop

add_command=$(grep '^    stet add ' "$project/README.md")
$add_command
awk '/^```/ { is_example = ($0 == "```stet"); next } is_example' "$project/README.md" > src/main.stet
stet run src/main.stet > ../out

# Forty legs take 45 starts, which is 23 dowels and an hour and a half at the lathe.
diff - ../out <<'END'
leg: 158.50
  dowel: 46.00
  turn: 112.50
Item                Needed  Started  Material  Labor  Overhead   Total
leg                     40       45     46.00  45.00     67.50  158.50
  dowel               22.5              46.00   0.00      0.00   46.00
  turn: 2 min each      40       45      0.00  45.00     67.50  112.50

Purchased part  Needed  Bought  Break  Price   Cost
dowel             22.5      23     1+   2.00  46.00

Cost of 40    158.50
Cost of each  3.9625

END

# The same caller can ask for each line's Each, and for the report with that column.
sed -e 's/line.cost.total()/estimate.unit_cost_of(line)/' \
  -e 's/report(estimate)/report(estimate, with_each: true)/' src/main.stet > ../each.stet
mv ../each.stet src/main.stet
stet run src/main.stet > ../out
head -n 5 ../out > ../start
diff - ../start <<'END'
leg: 3.9625
  dowel: 1.1500
  turn: 2.8125
Item                Needed  Started  Material  Labor  Overhead   Total    Each
leg                     40       45     46.00  45.00     67.50  158.50  3.9625
END

# It can also get each rounding, and the figures of the tables of what a quote would hide.
cat > src/tiles.json <<'END'
{"purchased": [{"name": "resin", "prices": [{"from": 1, "price": 10}, {"from": 3, "price": 5}]}],
 "assemblies": [
   {"name": "tile",
    "components": [{"part": "mix", "quantity": 0.25}, {"part": "resin", "quantity": 0.25}]},
   {"name": "mix", "components": [{"part": "resin", "quantity": 0.75}]}]}
END
cat > src/main.stet <<'END'
import shop/rollup { Bill, CheaperBuy, EachRow, Leftover }

const source: [u8] = embed "tiles.json"

fn main() {
  estimate = rollup.estimate(Bill.from_json(source), "tile", 3)
  rows: List<EachRow> = estimate.each_column(estimate.breakdown)
  for row in rows { Console.print("{row.depth} {row.line?.name else "rounding"} {row.each}") }

  buy: CheaperBuy = estimate.cheaper_to_buy[0]
  Console.print("{buy.name} {buy.purchase.quantity} {buy.purchase.cost} {buy.saving}")

  leftover: Leftover = estimate.made_not_used[0]
  Console.print("{leftover.name} {leftover.made} {leftover.left_over} {leftover.value}")
}
END
stet run src/main.stet > ../out
diff - ../out <<'END'
0 tile 6.6667
1 mix 3.3334
2 resin 3.3334
1 resin 3.3334
1 rounding -0.0001
resin 3 15.00 5.00
mix 1 0.250000 2.50
END
