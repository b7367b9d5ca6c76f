#!/bin/sh
# Runs the built program, $PROGRAM, on real files. It starts in an empty folder.
set -e

mkdir -p tree/archive/2019 tree/archive/2020 config
touch tree/archive/2019/tax.pdf tree/archive/2020/tax.pdf
printf '/archive/\n' > config/list
chmod 600 config/list
ln -s config/list link

# The inventory can come from find, and a linked list keeps its link and its permissions.
(cd tree && find . -print0) | "$PROGRAM" link - --sync archive/2019 > out
printf '/archive/*\n!/archive/2019/\n' | diff - config/list
grep -qF 'decided by line 2: !/archive/2019/' out
test -L link
test -n "$(find config/list -perm 600)"

# A satisfied request doesn't even replace the file.
touch -t 200001010000 config/list
before=$(ls -li config/list)
(cd tree && find .) | "$PROGRAM" config/list - --sync archive/2019 > out
grep -qF 'The list needs no change.' out
test "$before" = "$(ls -li config/list)"
test "$(ls -A config)" = list

# A request that isn't UTF-8 is refused.
printf 'notes.txt\n' > files
code=0
"$PROGRAM" config/list files --allow-missing --exclude "$(printf 'caf\351')" 2> err || code=$?
test $code = 1
grep -qF "a requested path isn't UTF-8" err
test "$before" = "$(ls -li config/list)"

# So is such a note, which would make the list unreadable.
code=0
"$PROGRAM" config/list files --exclude notes.txt --note "$(printf 'caf\351')" 2> err || code=$?
test $code = 2
grep -qF -e "--note isn't UTF-8" err
test "$before" = "$(ls -li config/list)"

# A report that can't be printed isn't a success, though the list has been saved by then.
code=0
"$PROGRAM" config/list files --exclude notes.txt >&- 2> err || code=$?
test $code = 101
grep -qxF /notes.txt config/list

# An empty folder is missing from the README's find, so a guess is noted. Plain find lists it as it
# would a file, which is the limit that README.md gives.
mkdir tree/empty
(cd tree && find . ! -type d -print0) | "$PROGRAM" config/list - -s empty --allow-missing > out
test "$(tail -n 1 out)" = "  taken as a file; if it's a folder, ask for empty/ instead"
(cd tree && find .) | "$PROGRAM" config/list - -s empty --allow-missing > out
test "$(tail -n 1 out)" = "  no rule matches it, so it syncs by default"
