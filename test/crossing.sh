#!/bin/sh
# A few hundred holes that cross each other take under half a minute.
set -eu

{
  echo 'add 1510 1510 20 at 0 0 0'
  for n in $(seq 10 10 1500); do
    echo "drill 6 from left at $n 10 through"
    echo "drill 6 from front at $n 10 through"
  done
} > plate.part

timeout 30 "$PROGRAM" plate.part --levels --section -o plate.txt
printf 'X: 0 1510\nY: 0 1510\nZ: 0 20\nCUT 10 FROM BOTTOM\n' | cmp - plate.txt

timeout 30 "$PROGRAM" plate.part -o plate.svg
test "$(grep -c '<text class="tag"' plate.svg)" = 300

# So do any two rows of holes that all cross, whichever way they run, and whether or not they're the
# same size, meet at their axes or go through.
python3 - <<'PYTHON'
import os, random, subprocess

pick = random.Random(1).randint
count, pitch, thickness = 100, 12, 20
length = pitch * (count + 1)
for flat in range(3):
    lines = ["add {} {} {} at 0 0 0".format(*(thickness if a == flat else length for a in range(3)))]
    for along in {0, 1, 2} - {flat}:
        for i in range(1, count + 1):
            at = [pick(9, 11) if a == flat else pitch * i for a in range(3) if a != along]
            end = "through" if pick(0, 3) else f"depth {length - pick(1, 99)}"
            side = ("left", "front", "top")[along]
            lines.append(f"drill {pick(5, 8)} from {side} at {at[0]} {at[1]} {end}")

    sheet = subprocess.run(
        [os.environ["PROGRAM"]], input="\n".join(lines), capture_output=True, text=True,
        check=True, timeout=30,
    ).stdout
    assert sheet.count('<text class="tag"') == 2 * count
PYTHON
