# Notes

## Open questions
- **Which pattern syntax?** The spec names none. Its two rules of precedence are gitignore's, so
  the list is read as one gitignore file at the top of the synced folder. Case matters.
- **Does a request for a folder cover what's in it?** Taken as yes: syncing `docs/` also syncs an
  inventoried `docs/a.tmp` that `*.tmp` excluded. Add `--exclude docs/a.tmp` to keep that one out.
- **May one run exclude a folder and sync something inside it?** Taken as no: an excluded folder
  hides everything, so both can't end up as requested. Two runs do it: exclude, and then sync.
- **Is a folder excluded once all its files are?** Taken as no, since a new file in it could sync.
  It's excluded when a rule excludes the folder itself, or one above it.

## Rules that must always hold
1. Every path that I ask for ends up as I asked.
2. Every other file in my inventory syncs, or doesn't, just as it did before.
3. None of my rules is deleted just because it matches nothing today.
4. If what I ask for is already so, my list isn't touched.
5. My list is never left half written, and a dry run or a refused request doesn't change it.
