# Notes

## Open questions
- Is it right that an exception moves a reopened folder's rule even if a later rule cancels it, as
  under `/a/`, `!*.md`, `*.md`? It could match in the folder, so for now it does. The same files
  sync either way.

## Rules that must always hold
1. Every path that I ask for ends up as I asked.
2. Every other file in my inventory syncs, or doesn't, just as it did before.
3. None of my rules is deleted just because it matches nothing today. Nor is one that could match
   anything but a requested path, what's in it, or one folder above it. The rest keep their order.
4. If what I ask for is already so, my list isn't touched.
5. My list is never left half written, and a dry run or a refused request doesn't change it.
6. The report is true of the saved list: its edits, and the rule that decides each requested path.
7. Whenever the program had to guess that a path I asked for is a file, because the inventory
   doesn't have it, the report tells me so, and it says that of no other path.
8. Restoring a folder never lets a file in it sync that my ordinary rules exclude, whether it exists
   now or is made later, unless that comes of another request inside the folder.
9. Every other inventoried file in a restored folder syncs, unless I exclude it in that run. So do
   the later ones, once restoring has edited the list.
10. When I give a note, every group of rules that the run adds or narrows has it directly above.
11. A note only adds comments. Whatever is in it, the run makes the same rules in the same places.
12. Reopening a parent never lets anything in it sync that I didn't ask for, apart from the folders
    on the way, whether it's inventoried, left out of the inventory or made later.
13. Inside two restored folders, the inner one's ordinary rules decide, for later files too once
    restoring it has edited the list.

## Other rules
- The list is one gitignore file at the top of the synced folder, with the syntax that git's manual
  gives. Case matters, and so does how an accent is encoded. `/a**/b` is read as `/a*/b`, and
  `**\/b` as `**/b`. Git 2.39 lets the first one's stars match slashes, and needs a folder before
  the second one's `b`, so there it can disagree on what syncs.
- A name with no slash and nothing inside it is a file.
- Syncing or excluding a folder covers all that's in it. Syncing `docs/` also syncs an inventoried
  `docs/a.tmp` that `*.tmp` excluded, unless `--exclude docs/a.tmp` is given too.
- A folder that's given to `--sync` is wanted whole, and only existing files are protected. So an
  earlier `*.key` needn't keep out a key that's put there later. README.md has to warn of this.
- One run can't exclude a folder and sync something inside it. Two runs do it: exclude, then sync.
- A folder is excluded only by a rule that excludes it or a folder above it. That all its files are
  excluded isn't enough, since a new one could sync.
- If one request is refused, none is carried out. Their order only affects the report.
- `--exclude` wins inside a folder that's given to `--sync`.
- A path can't be absolute or have `..` in it. A request can't be `.`, or have a newline in it.
- With `--allow-missing`, a missing path is treated as if it existed. It's a file unless it ends in
  a slash, is given to `--restore`, or another request shows that it's a folder. The line that says
  it was taken as a file comes last in its part of the report, even if a folder would have fared the
  same.
- LIST has to exist, though it may be empty. It, the inventory and the requests have to be UTF-8.
  A list with a NUL byte in it is refused.
- An inventory's paths all end in LF, in CR LF or in NUL. A mix of LF and CR LF is refused, and so
  are lines after the last NUL. So a name that ends in a carriage return, as a Mac's `Icon` does,
  needs `find -print0`. So does a name with a newline in it, which would be read as two.
- Comments, blank lines, malformed patterns and line endings are kept. So is the comment above a
  rule that's removed.
- A new rule that has nothing to override goes below the last rule that names the most folders in
  its path, or else at the end.
- A reopened folder gets a rule such as `/a/*`, unless one such as `*` already serves. Either has to
  be below every exception that could match something else directly in the folder. An exception
  doesn't count if its last name has no wildcard, and is that of a path to sync or restore there, or
  of a folder on the way to one.
- Syncing a folder only overrides the rules that exclude something in it today. Each exception also
  covers the later files that it matches. An empty folder that's requested and starts to sync also
  overrides a rule such as `*`, which would keep everything out of it.
- A restore edits the list only if it would, by itself, start to sync the folder or something
  inventoried in it that the requests inside it don't keep out.
- A restore removes each blanket rule that's only about its folder, unless the folder is empty, so
  that the rule matches nothing today. One override, `!/a/b/**`, goes below the last blanket rule
  that stays, and serves for all of them. A restore inside another shares the outer one's, unless
  one of its own blanket rules, or a repeat of one that could match in it, is below that.
- An ordinary rule may take several lines to repeat. For `a/b`, `**/b/x` becomes `/a/b/**/b/x` and
  `/a/b/x`.
- `**/a/*` is a blanket rule of `a`, but still applies in `a/b` if both are restored.
- A request inside a restored folder doesn't list as reopened the parents that restoring syncs.
- A note of several lines becomes a comment for each, so that none is read as a rule. LF, CR LF and
  a lone CR all end a line. A break at the very end adds no line, and an empty line is `# `. Spaces
  are kept as they're given.
- A note of only tabs, line breaks or other whitespace counts as all spaces. One that isn't UTF-8 is
  a bad command line too, since the next run couldn't read the list.
- The report shows a tab, another control character or a direction mark as U+FFFD, in a note as in a
  rule or a path, so that it can't control the terminal. The list gets the character itself.
- A save replaces LIST's file, even a read-only one. Its permissions and symbolic links to it are
  kept, but another hard link keeps the old text.
