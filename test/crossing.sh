#!/bin/sh
# A few hundred holes that cross each other take under half a minute.
set -eu

{
  echo 'add 1510 1510 20 at 0 0 0'
  for n in $(seq 10 10 1500); do
    echo "drill 6 from left at $n 10 through"
    echo "drill 6 from front at $n 10 through"
  done
} > plate.part

timeout 30 "$PROGRAM" plate.part --levels --section -o plate.txt
printf 'X: 0 1510\nY: 0 1510\nZ: 0 20\nCUT 10 FROM BOTTOM\n' | cmp - plate.txt

timeout 30 "$PROGRAM" plate.part -o plate.svg
test "$(grep -c '<text class="tag"' plate.svg)" = 300
