#!/bin/sh
# Runs the built program, $PROGRAM, on homes that are far too large for the model in the tests.
set -eu

# Prints a home with $1 services of 100 MB on each machine, and one more of $2 MB on a. Machines b
# and c have $3 MB each. The small services also have any fields in $4.
crowded_home() {
  printf '{"machines": [{"name": "a", "memory_mb": %d},' $(($1 * 100 + $2))
  printf '{"name": "b", "memory_mb": %d}, {"name": "c", "memory_mb": %d}], "services": [' "$3" "$3"
  for machine in a b c; do
    for number in $(seq "$1"); do
      printf '{"name": "%s", "memory_mb": 100, "data_mb": 10, %s "on": ["%s"]},' \
        "$machine$number" "${4:-}" "$machine"
    done
  done
  printf '{"name": "large", "memory_mb": %d, "data_mb": 1000, "on": ["a"]}]}' "$2"
}

# Empties a, and checks the exit code and what the search reports.
expect_search() {
  code=0
  "$PROGRAM" home.json a > out || code=$?
  if [ "$code" != "$1" ] || ! grep -qxF "Search:     $2" out || grep -q 'its limit' out; then
    echo "expected exit code $1 and '$2', but got $code:"
    cat out
    exit 1
  fi
}

# Everything only just fits, and five services have to step aside for the large one.
crowded_home 20 3000 4500 > home.json
expect_search 0 '26 moves, copying 1,250 MB'

# With 1 MB less, it doesn't.
crowded_home 20 3000 4499 > home.json
expect_search 1 "couldn't place large"

# Then b and c each have room for one service less, so two have to stop.
crowded_home 20 3000 4499 '"stop_cost": 7,' > home.json
expect_search 0 '2 stops, costing 14, and 25 moves, copying 1,240 MB'

crowded_home 333 100 50000 > home.json
expect_search 0 '334 moves, copying 4,330 MB'

crowded_home 333 100 37500 '"stop_cost": 4294967295,' > home.json
expect_search 0 '250 stops, costing 1,073,741,823,750, and 84 moves, copying 1,830 MB'

# With --late-stops, that plan has the same stops and the same order of moves, but a move is first.
"$PROGRAM" --late-stops home.json a > late
for file in out late; do
  sed 's/^ *[0-9]*\.  //' "$file" > rows
  { grep -v 'stop on' rows; grep 'stop on' rows | sort; } > "$file.rows"
done
diff out.rows late.rows
grep -q '^ *1\. .* -> ' late || { echo "expected a move first, but got:"; cat late; exit 1; }
