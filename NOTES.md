# Notes

## Open questions
- **Which pattern syntax?** The spec names none. Its two rules of precedence are gitignore's, so
  the list is read as one gitignore file at the top of the synced folder. Case matters, and so does
  how an accent is encoded. In `/a**/b` and `**\/b`, the `**` is read as `*`, as git's manual has it
  for stars that aren't between slashes. Git 2.39 lets them match slashes, so there it can disagree
  on what syncs. The alternative is to refuse a list with such a rule.
- **Should `*.key` keep out a key that's later put in a folder that I synced?** It does, unless the
  folder's new exception comes below `*.key` and matches the key too. With `*.key` above `/a/**`,
  syncing `a/b` adds `!/a/b/**`, and later keys there sync. The spec only protects existing files.
  The alternative is to repeat every earlier exclusion below such an exception.
- **Is a name with no slash, and nothing inside it, a file?** Taken as yes. So under `build/`,
  `--sync build` says "already syncs" if `build` is missing and allowed to be, or is an empty folder
  that plain `find .` listed. The alternative is to refuse where file or folder changes the answer.
- **Does a request for a folder cover what's in it?** Taken as yes: syncing `docs/` also syncs an
  inventoried `docs/a.tmp` that `*.tmp` excluded. Add `--exclude docs/a.tmp` to keep that one out.
- **May one run exclude a folder and sync something inside it?** Taken as no: an excluded folder
  hides everything, so both can't end up as requested. Two runs do it: exclude, and then sync.
- **Is a folder excluded once all its files are?** Taken as no, since a new file in it could sync.
  It's excluded when a rule excludes the folder itself, or one above it.

## Rules that must always hold
1. Every path that I ask for ends up as I asked.
2. Every other file in my inventory syncs, or doesn't, just as it did before.
3. None of my rules is deleted just because it matches nothing today. Nor is one that could match
   anything but a requested path, what's in it, or one folder above it. The rest keep their order.
4. If what I ask for is already so, my list isn't touched.
5. My list is never left half written, and a dry run or a refused request doesn't change it.
6. The report is true of the saved list: its edits, and the rule that decides each requested path.

## Other rules
- If one request is refused, none is carried out. Their order only affects the report.
- `--exclude` wins inside a folder that's given to `--sync`.
- A path can't be absolute or have `..` in it. A request can't be `.`, or have a newline in it.
- With `--allow-missing`, a missing path is treated as if it existed. It's a file unless it ends in
  a slash.
- LIST has to exist, though it may be empty. It, the inventory and the requests have to be UTF-8.
  A list with a NUL byte in it is refused.
- An inventory's paths all end in LF, in CR LF or in NUL. A mix of LF and CR LF is refused, and so
  are lines after the last NUL. So a name that ends in a carriage return, as a Mac's `Icon` does,
  needs `find -print0`. So does a name with a newline in it, which would be read as two.
- Comments, blank lines, malformed patterns and line endings are kept. So is the comment above a
  rule that's removed.
- A new rule that has nothing to override goes below the last rule that names the most folders in
  its path, or else at the end.
- A reopened folder gets a rule such as `/a/*`, so files that are made there later stay excluded,
  unless one of the user's exceptions further down matches them. If such an exception would sync an
  inventoried file, the rule goes below it.
- Syncing a folder only overrides the rules that exclude something in it today. Each exception also
  covers the later files that it matches. An empty folder that's requested and starts to sync also
  overrides a rule such as `*`, which would keep everything out of it.
- A save replaces LIST's file, even a read-only one. Its permissions and symbolic links to it are
  kept, but another hard link keeps the old text.
