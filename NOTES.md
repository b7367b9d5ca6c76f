# Notes

## Rules that must always hold
1. Every path that I ask for ends up as I asked.
2. Every other file in my inventory syncs, or doesn't, just as it did before. Reopening a parent
   never lets anything in it sync that I didn't ask for, apart from the folders on the way, even if
   it's left out of the inventory or made later.
3. None of my rules is deleted just because it matches nothing today. Nor is one that could match
   anything but a requested path, what's in it, or one folder above it. The rest keep their order.
4. If what I ask for is already so, my list isn't touched.
5. My list is never left half written, and a dry run or a refused request doesn't change it.
6. The report is true of the saved list: its edits, and the rule that decides each requested path.
7. Whenever the program had to guess that a path I asked for is a file, because the inventory
   doesn't have it, the report tells me so, and it says that of no other path.
8. In a restored folder, my ordinary rules for the innermost such folder decide, except where
   another request inside it does. A file that they exclude never syncs, whether it exists now or is
   made later. Every other inventoried file syncs, and so do the later ones, once restoring that
   folder has edited the list.
9. When I give a note, every group of rules that the run adds or narrows has it directly above. It
   only adds comments: whatever is in it, the run makes the same rules in the same places.

## Other rules

### The list
- The list is one gitignore file at the top of the synced folder, with the syntax that git's manual
  gives. Case matters, and so does how an accent is encoded.
- LIST has to exist, though it may be empty. A list with a NUL byte in it is refused.
- The list, the inventory, the requests and the note have to be UTF-8. A note that isn't is a bad
  command line, since the next run couldn't read the list.
- Blank lines, malformed patterns and line endings are kept. So is every comment, even one above a
  rule that's removed.
- A save replaces LIST's file, even a read-only one. Its permissions and symbolic links to it are
  kept, but another hard link keeps the old text.

### The inventory and the requests
- An inventory's paths all end in LF, in CR LF or in NUL. A mix of LF and CR LF is refused, and so
  are lines after the last NUL. So a name that ends in a carriage return, as a Mac's `Icon` does,
  needs `find -print0`. So does a name with a newline in it, which would be read as two.
- A path can't be absolute or have `..` in it. A request can't be `.`, or have a newline in it.
- With `--allow-missing`, a missing path is treated as if it existed.
- `--exclude` wins inside a folder that's given to `--sync`, but one run can't exclude a folder and
  sync something inside it. Two runs do it: exclude, then sync.
- If one request is refused, none is carried out. Their order only affects the report.

### Syncing and excluding
- A folder is excluded only by a rule that excludes it or a folder above it. That all its files are
  excluded isn't enough, since a new one could sync.
- Syncing a folder only overrides the rules that exclude something in it today. Each exception also
  covers the later files that it matches, so README.md has to warn about keys. An empty folder
  that's requested and starts to sync also overrides a rule such as `*`, which would keep everything
  out of it.
- A new rule that has nothing to override goes below the last rule that names the most folders in
  its path, or else at the end.
- A reopened folder gets no rule such as `/a/*` if one such as `*` already stands below the
  exceptions that could match in it. An exception counts, and so moves the folder's rule, even if a
  later rule cancels it, as under `/a/`, `!*.md`, `*.md`. It doesn't count if its last name has no
  wildcard, and is that of a path to sync or restore there, or of a folder on the way to one.

### Restoring
- A restore edits the list only if it would, by itself, start to sync the folder or something
  inventoried in it that the requests inside it don't keep out.
- A restore removes each blanket rule that's only about its folder, unless the folder is empty, so
  that the rule matches nothing today. One override, `!/a/b/**`, goes below the last blanket rule
  that stays, and serves for all of them. A restore inside another shares the outer one's, unless
  one of its own blanket rules, or a repeat of one that could match in it, is below that.
- An ordinary rule may take several lines to repeat. For `a/b`, `**/b/x` becomes `/a/b/**/b/x` and
  `/a/b/x`.
- `**/a/*` is a blanket rule of `a`, but still applies in `a/b` if both are restored.

### Notes and the report
- In a note, LF, CR LF and a lone CR all end a line. A break at the very end adds no line, and an
  empty line is `# `. Spaces are kept as they're given. A note of only tabs, line breaks or other
  whitespace counts as all spaces.
- A request inside a restored folder doesn't list as reopened the parents that restoring syncs.
- The report shows a tab, another control character or a direction mark as U+FFFD, in a note as in a
  rule or a path, so that it can't control the terminal. The list gets the character itself.
