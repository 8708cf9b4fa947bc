#!/bin/sh
# Runs each command that README.md shows in a console block, and expects the output that's shown.
set -eu

project=$(cd "$(dirname "$0")/.." && pwd)
cp -R "$project/examples" .

# Prints what's inside README.md's blocks of the kind $1.
blocks() {
  awk -v fence="\`\`\`$1" '/^```/ { is_wanted = ($0 == fence); next } is_wanted' "$project/README.md"
}

blocks console > shown
grep '^\$ tmp/rollup ' shown > commands
while read -r prompt command arguments; do
  echo "$prompt $command $arguments"
  "$PROGRAM" $arguments
done < commands > printed
diff shown printed

# The first bill is shown whole.
blocks json | head -n "$(wc -l < examples/stool.json)" | diff examples/stool.json -
