#!/bin/sh
# Runs very wide and very deep bills through the built program, $PROGRAM.
set -eu

# Prints a bill of $1 assemblies, a0 and so on. Each takes a bolt, a minute's work, and $2 of the
# assemblies after it, as in a heap. If $3 is 1, the last one also takes a0.
bill() {
  awk -v count="$1" -v width="$2" -v looped="$3" 'BEGIN {
    print "{\"work_centers\": [{\"name\": \"bench\", \"labor_rate\": 60, \"overhead_rate\": 30}],"
    print "\"purchased\": [{\"name\": \"bolt\", \"prices\":"
    print "  [{\"from\": 1, \"price\": 1}, {\"from\": " count ", \"price\": 0.25}]}],"
    print "\"assemblies\": ["
    for (i = 0; i < count; i++) {
      printf "%s{\"name\": \"a%d\", \"components\": [{\"part\": \"bolt\", \"quantity\": 1}", i ? "," : "", i
      for (j = i * width + 1; j <= i * width + width && j < count; j++)
        printf ", {\"part\": \"a%d\", \"quantity\": 1}", j
      if (looped && i == count - 1) printf ", {\"part\": \"a0\", \"quantity\": 1}"
      print "], \"operations\": [{\"name\": \"fit\", \"work_center\": \"bench\", \"run_minutes\": 1}]}"
    }
    print "]}"
  }'
}

# With the bolts at their break, each assembly costs 1.75.
expect_total() {
  bill "$1" "$2" 0 | "$PROGRAM" - a0 1 > out
  grep -q "^Cost of 1  *$3\$" out || { echo "expected $3, but got: $(tail -n 2 out)"; exit 1; }
}

expect_total 100000 10 175,000.00
expect_total 100000 100000 175,000.00
expect_total 1000 1 1,750.00

code=0
bill 100000 1 1 | "$PROGRAM" - a0 1 > out 2> err || code=$?
[ "$code" = 1 ] || { echo "a long loop: expected exit code 1, but got $code"; exit 1; }
grep -qF '"a99999" -> "a0"' err || { echo "a long loop wasn't shown to its end"; exit 1; }

# Costs one of "top" from the bill in long.json, and expects the total $2. That takes a second or
# two, or minutes if some step searches one long list for each entry of another.
expect_quick_total() {
  timeout 30 "$PROGRAM" long.json top 1 > out || { echo "$1: exit code $? (124 is too slow)"; exit 1; }
  grep -q "^Cost of 1  *$2\$" out || { echo "$1: expected $2, but got: $(tail -n 2 out)"; exit 1; }
}

# Each operation takes a minute, and adds a bolt.
awk -v count=200000 'BEGIN {
  print "{\"work_centers\": [{\"name\": \"bench\", \"labor_rate\": 60, \"overhead_rate\": 30}],"
  print "\"purchased\": [{\"name\": \"bolt\", \"prices\": [{\"from\": 1, \"price\": 1}]}],"
  print "\"assemblies\": [{\"name\": \"top\", \"components\": ["
  for (i = 0; i < count; i++)
    printf "%s{\"part\": \"bolt\", \"quantity\": 1, \"operation\": \"fit %d\"}\n", i ? "," : "", i
  print "], \"operations\": ["
  for (i = 0; i < count; i++)
    printf "%s{\"name\": \"fit %d\", \"work_center\": \"bench\", \"run_minutes\": 1}\n", i ? "," : "", i
  print "]}]}"
}' > long.json
expect_quick_total "a component at each operation" 500,000.00

# With these yields, each operation adds two millionths to the requirement, so they all start 2.
sed 's/"run_minutes": 1/&, "yield": 0.999999/' long.json > lossy.json
mv lossy.json long.json
expect_quick_total "a yield at each operation" 1,000,000.00

# Every list that a bill has is long here, and every kind of name is looked up as often. The top
# takes one kit in many small uses. Each of the kit's operations adds a bolt, at its last break, and
# an assembly with a part and a work center of its own, which all comes to 4.25.
awk -v count=200000 '
  # Prints an entry for each number, with that number in place of # and " in place of `.
  function list(entry,    pieces, size, i, at, text) {
    gsub(/`/, "\"", entry)
    size = split(entry, pieces, "#")
    for (i = 1; i <= count; i++) {
      text = pieces[1]
      for (at = 2; at <= size; at++) text = text i pieces[at]
      print text (i < count ? "," : "")
    }
  }

  BEGIN {
    print "{\"work_centers\": ["
    list("{`name`: `c#`, `labor_rate`: 60, `overhead_rate`: 30}")
    print "], \"purchased\": [{\"name\": \"bolt\", \"prices\": ["
    list("{`from`: #, `price`: 0.25}")
    print "]},"
    list("{`name`: `p#`, `prices`: [{`from`: 1, `price`: 1}]}")
    print "], \"assemblies\": [{\"name\": \"top\", \"components\": ["
    list("{`part`: `kit`, `quantity`: 0.000005}")
    print "]}, {\"name\": \"kit\", \"components\": ["
    list("{`part`: `bolt`, `quantity`: 1}, {`part`: `a#`, `quantity`: 1, `operation`: `fit #`}")
    print "], \"operations\": ["
    list("{`name`: `fit #`, `work_center`: `c#`, `run_minutes`: 1}")
    print "]},"
    list("{`name`: `a#`, `components`: [{`part`: `p#`, `quantity`: 1}], " \
      "`operations`: [{`name`: `fit`, `work_center`: `c#`, `run_minutes`: 1}]}")
    print "]}"
  }' > long.json
expect_quick_total "every list long" 850,000.00

# Every line of that breakdown gets an Each, which for one unit is its Total. There's the top, its
# 200,000 uses of the kit, the kit's batch, and five lines for each of the kit's operations.
timeout 30 "$PROGRAM" --each long.json top 1 > out || { echo "--each: exit code $?"; exit 1; }
count=$(awk 'NF > 1 && $NF == $(NF - 1) "00" && $NF ~ /\.....$/ { count++ } END { print count }' out)
[ "$count" = 1200002 ] || { echo "--each: expected 1200002 lines with it, but got $count"; exit 1; }

# The top takes two of each of many parts, and as many bolts. Each part has one in stock at 0.50, and
# keeps nine of the ten that are bought at 1.00. Each bolt is a lot of its own, at 0.25.
awk -v count=200000 'BEGIN {
  printf "{\"purchased\": [{\"name\": \"bolt\", \"prices\": [{\"from\": 1, \"price\": 1}]}"
  for (i = 0; i < count; i++)
    printf ",{\"name\": \"p%d\", \"prices\": [{\"from\": 10, \"price\": 1}], \"keep_surplus\": true}\n", i
  print "], \"assemblies\": [{\"name\": \"top\", \"components\": ["
  for (i = 0; i < count; i++)
    printf "%s{\"part\": \"p%d\", \"quantity\": 2}, {\"part\": \"bolt\", \"quantity\": 1}\n", i ? "," : "", i
  print "]}], \"stock\": ["
  for (i = 0; i < count; i++) {
    printf "%s{\"part\": \"p%d\", \"quantity\": 1, \"material\": 0.5},", i ? "," : "", i
    print "{\"part\": \"bolt\", \"quantity\": 1, \"material\": 0.25}"
  }
  print "]}"
}' > long.json
expect_quick_total "many lots" 350,000.00

# The top takes half of each of many assemblies. Each is made of two parts that cost 1.00 for one, or
# 0.50 for two. For three of the top, every assembly has a rounding and half a unit left over.
awk -v count=100000 'BEGIN {
  prices = "[{\"from\": 1, \"price\": 1}, {\"from\": 2, \"price\": 0.25}]"
  print "{\"purchased\": ["
  for (i = 0; i < 2 * count; i++)
    printf "%s{\"name\": \"p%d\", \"prices\": %s}\n", i ? "," : "", i, prices
  print "], \"assemblies\": [{\"name\": \"top\", \"components\": ["
  for (i = 0; i < count; i++) printf "%s{\"part\": \"a%d\", \"quantity\": 0.5}\n", i ? "," : "", i
  print "]}"
  for (i = 0; i < count; i++) {
    printf ",{\"name\": \"a%d\", \"components\": [{\"part\": \"p%d\", \"quantity\": 0.5},", i, i
    printf "{\"part\": \"p%d\", \"quantity\": 0.5}]}\n", count + i
  }
  print "]}"
}' > long.json
timeout 30 "$PROGRAM" --each long.json top 3 > out || { echo "many rows: exit code $?"; exit 1; }

expect_rows() {
  count=$(grep -c "$2" out) || true
  [ "$count" = "$1" ] || { echo "expected $1 rows like '$2', but got $count"; exit 1; }
}

expect_rows 100000 '^    rounding  *-0.0001$'
expect_rows 1 '^  rounding  *-3.3333$'
expect_rows 200000 '^p[0-9]*  *2  *0.25  *0.50  *0.50$'
expect_rows 100000 '^a[0-9]*  *2  *0.5  *0.50$'
