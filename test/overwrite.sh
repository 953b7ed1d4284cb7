#!/bin/sh
# However the description is passed in, and whatever name the output has for it, it's kept.
set -eu

printf 'add 60 40 10 at 0 0 0\n' > original
cp original plate.part
ln -s plate.part symbolic
ln plate.part hard
names='plate.part ./plate.part symbolic hard'

is_refused() {
  status=0
  "$PROGRAM" "$@" 2> err || status=$?
  test "$status" = 2
  grep -q 'would overwrite' err
  for name in $names; do cmp original "$name"; done
}

for input in $names; do
  for output in $names; do
    is_refused "$input" -o "$output"
    is_refused -o "$output" < "$input"
    is_refused /dev/stdin -o "$output" < "$input"
    cat "$input" | is_refused -o "$output"
    cat "$input" | is_refused /dev/stdin -o "$output"
  done
done

# Any other file is replaced, even one of the same size, and a named pipe is only written to.
"$PROGRAM" plate.part > expected.svg
tr 6 7 < original > other
"$PROGRAM" -o other < plate.part
cmp expected.svg other

mkfifo pipe
timeout 20 cat pipe > piped.svg &
timeout 20 "$PROGRAM" -o pipe < plate.part
wait
cmp expected.svg piped.svg
