#!/bin/sh
# Runs chapters that are long, deep and varied through each command. A join that compared every pair
# of entries would take hours here.
set -eu

expect_equal() {
  [ "$1" = "$2" ] || { echo "expected '$2', but got '$1'"; exit 1; }
}

count() { "$PROGRAM" query book "$1" --count; }

{
  echo '<chapter>'
  yes '<section><p>Text.</p><section><table><note/></table></section></section>' | head -n 500000
  echo '</chapter>'
} | "$PROGRAM" load book long -

{ yes '<s>' | head -n 1000000; yes '</s>' | head -n 1000000; } | "$PROGRAM" load book deep -
{ echo '<names>'; seq 200000 | sed 's|.*|<n&/>|'; echo '</names>'; } | "$PROGRAM" load book varied -

expect_equal "$("$PROGRAM" list book | cut -f 3 | tr '\n' ' ')" '1000000 2500001 200001 '
expect_equal "$(count section//table/note)" 500000
expect_equal "$(count /chapter/section/table)" 0
expect_equal "$(count s//s//s)" 999998
expect_equal "$(count s/s/s)" 999998
expect_equal "$(count names/n123456)" 1

expect_equal "$(count '*')" 3700002
expect_equal "$(count 'names/*[not(*)]')" 200000
expect_equal "$(count 'section[not(p)][table/note]')" 500000
expect_equal "$(count 's[.//s//s]')" 999998
expect_equal "$(count 's[not(.//*[*/s])]')" 3

# The deepest path that's allowed, in 100,000 elements that nest.
{ seq 100000 | sed 's|.*|<s id="&">|'; yes '</s>' | head -n 100000; } | "$PROGRAM" load ids deep -
deepest="$(yes '*[.//' | head -n 99 | tr -d '\n')s[@id='100000']$(yes ']' | head -n 99 | tr -d '\n')"
expect_equal "$("$PROGRAM" query ids "$deepest" --count)" 99901

# A million different values, and one tag with a great many attributes and a long value.
{
  echo '<notes'
  seq 200000 | sed 's|.*|a&="&"|'
  echo "long='$(yes '&#00&amp;&' | head -n 500000)'>"
  seq 1000000 | sed 's|.*|<note id="&"/>|'
  echo '</notes>'
} | "$PROGRAM" load ids wide -
expect_equal "$("$PROGRAM" query ids '*[@id="77777"]' --count)" 2
expect_equal "$("$PROGRAM" query ids '*[@a123456="123456"][@long]/*[not(@id="7")]' --count)" 999999

# A million matches, each with its own value, and then with none, or with one that's long.
"$PROGRAM" query ids note --show id > shown
expect_equal "$(cut -f 5 shown | cksum)" "$(seq 1000000 | cksum)"
expect_equal "$(cut -f 1-4 shown | cksum)" "$("$PROGRAM" query ids note | cksum)"
expect_equal "$("$PROGRAM" query ids note --show long | cut -f 5 | sort -u)" ''
expect_equal "$("$PROGRAM" query ids notes --show long | cut -f 5 | cksum)" \
  "$(yes '&#00&&' | head -n 500000 | paste -s -d ' ' - | cksum)"
expect_equal "$("$PROGRAM" query ids s --show id | cut -f 5 | cksum)" "$(seq 100000 | cksum)"

# Every note has two sections around it, and still comes once and in order.
"$PROGRAM" query book section//note > notes
expect_equal "$(wc -l < notes | tr -d ' ')" 500000
cut -f 2 notes | sort -c -n -u

# A reader that stops early ends the query as it would any other tool.
{ "$PROGRAM" query book note || echo $? > code; } | head -n 1 > /dev/null
expect_equal "$(cat code)" 141

"$PROGRAM" delete book deep
expect_equal "$(count s)" 0

# Names are numbers about as long as an argument can be, and only their last digits differ.
long=$(yes 9 | head -n 100000 | tr -d '\n')
for ending in $(seq 24 | sort); do
  echo '<s/>' | "$PROGRAM" load numbered "$long$ending" - > /dev/null
done
expect_equal "$("$PROGRAM" list numbered | cut -f 1 | cut -c 100001-)" "$(seq 24)"
expect_equal "$("$PROGRAM" query numbered s | cut -f 1 | cut -c 100001-)" "$(seq 24)"
