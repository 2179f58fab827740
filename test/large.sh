#!/bin/sh
# Runs chapters that are long, deep and varied through each command. A join that compared every pair
# of entries would take hours here.
set -eu

expect_equal() {
  [ "$1" = "$2" ] || { echo "expected '$2', but got '$1'"; exit 1; }
}

count() { "$PROGRAM" query book "$1" --count; }

{
  echo '<chapter>'
  yes '<section><p>Text.</p><section><table><note/></table></section></section>' | head -n 500000
  echo '</chapter>'
} | "$PROGRAM" load book long -

{ yes '<s>' | head -n 1000000; yes '</s>' | head -n 1000000; } | "$PROGRAM" load book deep -
{ echo '<names>'; seq 200000 | sed 's|.*|<n&/>|'; echo '</names>'; } | "$PROGRAM" load book varied -

expect_equal "$("$PROGRAM" list book | cut -f 3 | tr '\n' ' ')" '1000000 2500001 200001 '
expect_equal "$(count section//table/note)" 500000
expect_equal "$(count /chapter/section/table)" 0
expect_equal "$(count s//s//s)" 999998
expect_equal "$(count s/s/s)" 999998
expect_equal "$(count names/n123456)" 1

# Every note has two sections around it, and still comes once and in order.
"$PROGRAM" query book section//note > notes
expect_equal "$(wc -l < notes | tr -d ' ')" 500000
cut -f 2 notes | sort -c -n -u

# A reader that stops early ends the query as it would any other tool.
{ "$PROGRAM" query book note || echo $? > code; } | head -n 1 > /dev/null
expect_equal "$(cat code)" 141

"$PROGRAM" delete book deep
expect_equal "$(count s)" 0

# Names are numbers about as long as an argument can be, and only their last digits differ.
long=$(yes 9 | head -n 100000 | tr -d '\n')
for ending in $(seq 24 | sort); do
  echo '<s/>' | "$PROGRAM" load numbered "$long$ending" - > /dev/null
done
expect_equal "$("$PROGRAM" list numbered | cut -f 1 | cut -c 100001-)" "$(seq 24)"
expect_equal "$("$PROGRAM" query numbered s | cut -f 1 | cut -c 100001-)" "$(seq 24)"
