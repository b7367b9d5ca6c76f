#!/bin/sh
# Checks the edits and the counts for a list of 1,000 rules and an inventory of FILES files, which
# is 200,000 unless it's set. It doesn't time the runs.
set -e
count=${FILES:-200000}

awk -v count="$count" 'BEGIN {
  for (i = 0; i < count; i++) printf "home/p%d/d%d/file%d.e%d\n", i % 100, i % 37, i, i % 997
}' > files
awk 'BEGIN {
  print "/home/"
  for (i = 0; i < 333; i++) printf "*.e%d\n/home/*/d%d/cache%d*\n!keep%d.*\n", i, i % 37, i, i
}' > original

cp original list
"$PROGRAM" list files --sync home/p7/d7/file7.e7 > out
test "$(grep -c '^  added' out)" = 6
grep -qxF '  added line 1000: /home/*' out  # It's below the last of the exceptions.

cp original list
"$PROGRAM" list files --sync home > out
tr -d , < out | grep -qF "home/ now syncs ($count of $count files changed)"
test "$(grep -c '^  added' out)" = 333

# Each of those rules is a group of its own, and gets every line of a note.
cp original list
"$PROGRAM" list files --sync home --note "$(seq 100)" > out
test "$(grep -c '^  added' out)" = $((333 * 101))
test "$(grep -c '^# ' list)" = $((333 * 100))

# Restoring from under a blanket rule repeats every other rule that could match in the folder.
{ cat original; echo '*'; } > list
"$PROGRAM" list files --restore home > out
excluded=$(awk -F '[.]e' '$2 < 333' files | wc -l)
tr -d , < out | grep -qF "home/ is now restored ($((count - excluded)) of $count files changed)"
test "$(grep -c '^  added' out)" = 1001
test "$(tr -d , < out | awk '/ excluded by line / { sum += $1 } END { print sum }')" -eq $excluded
