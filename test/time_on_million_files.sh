#!/bin/sh
# Edits lists whose rules all have to be tried on each of a million files. Each run should take 15
# seconds at most, which LIMIT=15 checks. By default it gets longer, since the other scripts are
# using the same cores.
set -e
run() { timeout "${LIMIT:-45}" "$PROGRAM" list files "$@" > out; }

seq 1000000 | awk '{print "proj/p" $1%1000 "/src/f" $1 ".js"}' > files
seq -f '/proj/p%g/build/*' 100 > list
run --exclude proj/p1 --dry-run
grep -qxF 'proj/p1/ is now excluded (1,000 of 1,000 files changed)' out

seq 1000000 | awk '{print "home/p" $1%100 "/src/main/java/com/acme/m" $1%7 "/F" $1 ".java"}' > files
{ seq -f '**/name%g/**' 50; echo '*'; } > list
{ cat list; printf '!/home/\n!/home/**\n'; seq -f '/home/**/name%g/**' 50; } > expected
run --restore home
grep -qxF 'home/ is now restored (1,000,000 of 1,000,000 files changed)' out
diff expected list

run --exclude home/p1
grep -qxF 'home/p1/ is now excluded (10,000 of 10,000 files changed)' out
