#!/bin/sh
# Draws a part with far more blocks and holes than a real one, many of which cross.
set -eu

python3 - > large.part <<'PYTHON'
import random

pick = random.Random(1).randint
print("add 1000 900 800 at 0 0 0")
for _ in range(100):
    print("cut", *(pick(1, 150) for _ in range(3)), "at", *(pick(1, 640) for _ in range(3)))
for i in range(300):
    side = ("top", "left", "front")[i % 3]
    print("drill", pick(10, 40), "from", side, "at", 50 + i // 30 * 70, 50 + i % 30 * 23, "through")
PYTHON

"$PROGRAM" large.part --paper a0 -o large.svg
"$PROGRAM" large.part --levels --section -o large.txt

python3 - <<'PYTHON'
import xml.etree.ElementTree as tree

texts = list(tree.parse("large.svg").iter("{http://www.w3.org/2000/svg}text"))
assert [text.text for text in texts if text.get("class") == "dimension"] == ["1000", "800", "900"]
assert sum(text.get("class") == "tag" for text in texts) == 300

*levels, cut = open("large.txt").read().splitlines()
assert len(levels) == 3 and [text.text for text in texts if text.get("class") == "cut"] == [cut]

# Each inner level is on the sheet once, as a figure or in a list.
inner = [level for line in levels for level in line.split()[2:-1]]
given = [text.text for text in texts if text.get("class") in ("ordinate", "listed")]
assert len(inner) > 300 and sorted(inner) == sorted(level for level in given if level != "0")
assert "NaN" not in open("large.svg", encoding="utf-8").read()
PYTHON
