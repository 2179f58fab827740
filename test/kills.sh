#!/bin/sh
# Kills real loads at moments spread over their run, while the chapter alternates between two drafts.
set -eu

# Writes a chapter with this many notes, each inside the given element, which its attribute names.
draft() {
  echo '<chapter>'
  yes "<$2><note in='$2'/></$2>" | head -n "$1"
  echo '</chapter>'
}

state() {
  tables=$("$PROGRAM" query book chapter/table/note --count)
  lists=$("$PROGRAM" query book chapter/list/note --count)
  in_tables=$("$PROGRAM" query book 'note[@in="table"]' --count)
  in_lists=$("$PROGRAM" query book 'note[@in="list"]' --count)
  echo "$tables $lists $in_tables $in_lists"
}

draft 300000 table > 0.xml
draft 200000 list > 1.xml
state_0='300000 0 300000 0'
state_1='0 200000 0 200000'
"$PROGRAM" load book one 0.xml > /dev/null

for round in $(seq 60); do
  before=$(state)
  if [ "$before" = "$state_0" ]; then next=1 after=$state_1; else next=0 after=$state_0; fi

  "$PROGRAM" load book one $next.xml > report &
  sleep "$(printf '0.%03d' $((round * 3)))"
  kill -KILL $! 2> /dev/null || true  # It may have finished.
  wait $! 2> /dev/null || true

  now=$(state)
  if [ "$now" != "$after" ] && { [ -s report ] || [ "$now" != "$before" ]; }; then
    echo "round $round: had '$before', loaded '$after', was told '$(cat report)', and found '$now'"
    exit 1
  fi
  rm -f report
done

# The next load clears away what the kills left.
"$PROGRAM" load book one 0.xml > /dev/null
test "$(ls -A book | wc -l)" -eq 2
