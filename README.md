# syncedit

Edits an ordered list of exclusion patterns so that chosen paths start or stop syncing, without
changing what happens to any other existing file. The list has gitignore's syntax: the last matching
rule wins, `!` begins an exception, and an excluded folder hides everything inside it.

Build it with `stet build -o tmp/syncedit`, and put that file on your PATH.

    syncedit LIST INVENTORY [--sync PATH]... [--exclude PATH]... [--dry-run] [--allow-missing]

- **LIST** is edited in place. `--dry-run` only shows what would change.
- **INVENTORY** lists the files that exist, including the excluded ones, or is `-` for standard
  input. Run `find . ! -type d` in the synced folder to make one, with `-print0` if you like. To list
  an empty folder, end it with a slash.
- **PATH** is a file, or a folder with all that's in it, relative to the synced folder. It isn't a
  pattern. It has to be in the inventory, unless you pass `--allow-missing`.

## Example

    $ printf '%s\n' /archive/ '*.tmp' '*.iso' > list
    $ printf '%s\n' archive/2019/tax.pdf archive/2019/draft.tmp archive/2020/tax.pdf a.tmp > files
    $ syncedit list files --sync archive/2019
    Changed the list:
      narrowed line 1: /archive/* (was /archive/)
      added line 2: !/archive/2019/
      added line 4: !/archive/2019/**/*.tmp

    archive/2019/ now syncs (2 of 2 files changed)
      decided by line 2: !/archive/2019/
      reopened its parent archive/

A rule that's in the way is **removed** if it could never match anything outside the request, and
**narrowed** if it names just a parent that has to be reopened. Otherwise it stays, and a rule that
overrides it is **inserted** below it.

The exit code is 0 on success, 1 for a refused request, 2 for a bad command line or a file that
can't be read or saved, and 3 if the edit failed the check below, which would be a bug.

A million files under 1,000 rules take 1 to 15 seconds, and about 200 MB. The time grows with files
times rules, so hundreds of requests at once against that many files take minutes.

## What you can rely on

- **Checked on every run:** each requested path ends up as requested, and every other inventoried
  file keeps its state. It's proved that no edit is accepted otherwise, as judged by the library's
  gitignore reader. That an acceptable edit is always found is only tested, on thousands of random
  cases and against git itself.
- **Proved:** if all the requests are already satisfied, the list's text stays the same.
- **Proved:** planning an edit keeps every line that doesn't match a requested path, something
  inventoried inside one, or a folder above one. So a rule that matches nothing stays.
- **Proved:** a dry run writes no file, and any other run writes only through one atomic update.
- **Only tested:** reading the inventory and the requests, finding a path's parents and contents,
  turning lines into rules and back, keeping their order, where new rules go, the explanations, and
  that the accepted edit is what's saved, even through a crash or beside another run.
