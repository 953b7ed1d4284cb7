#!/bin/sh
# Runs the built program, and checks that what it saves is well-formed XML.
set -eu

printf 'add 60 40 10 at 0 0 0\ncut 20 20 5 at 20 10 5\n' > plate.part
"$PROGRAM" plate.part -o plate.svg
"$PROGRAM" < plate.part | cmp - plate.svg
python3 -c 'import sys, xml.dom.minidom as dom; dom.parse(sys.argv[1])' plate.svg

if echo weld | "$PROGRAM" > out 2> err; then exit 1; fi
test ! -s out
grep -q 'line 1' err
