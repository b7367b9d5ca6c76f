# syncedit

syncedit is for when you want a folder to sync, but it's buried under years of exclusion rules. You
give it your list of rules, an inventory of your files, and the paths that should start or stop
syncing. It edits the list so that they do, and every other file in the inventory stays as it was.

The list has gitignore's syntax. The last matching rule wins, `!` begins an exception, and an
excluded folder hides everything inside it.

## Getting started

Build the program with `stet build -o tmp/syncedit`, and put that file on your PATH. Then try this
in an empty folder. It makes a list and an inventory, and asks for `archive/2019` to sync.

    $ printf '%s\n' /archive/ '*.tmp' '*.iso' > list
    $ printf '%s\n' archive/2019/tax.pdf archive/2019/draft.tmp archive/2020/tax.pdf a.tmp > files
    $ syncedit list files --sync archive/2019
    Changed the list:
      narrowed line 1: /archive/* (was /archive/)
      added line 2: !/archive/2019/
      added line 4: !/archive/2019/**/*.tmp

    archive/2019/ now syncs (2 of 2 files changed)
      decided by line 2: !/archive/2019/
      reopened its parent archive/

The report shows what changed in the file `list`, and which rule now decides the path. The rest of
`archive` is still excluded, and so is `a.tmp`. To stop a path from syncing, use `--exclude`.

To make an inventory of your own files, run `find . ! -type d -print0` in the synced folder. The
list is edited in place, so add `--dry-run` if you want to see the edit first.

## Warning: syncing a folder syncs the keys and other secrets in it

`--sync` asks for the whole folder, so keys that are already there sync too, even if your list has
`*.key`. Nor can you count on that rule to keep out a key that's put there later. **Use `--restore`
instead,** which keeps out both. If you do need `--sync`, give a key that exists to `--exclude` in
the same run. To keep out later ones too, add `*.key` again at the end of the list afterward, before
anything syncs.

**`--restore` doesn't undo an earlier `--sync`.** Under `*.key` and `/a/`, running `--sync a`,
`--exclude a` and then `--restore a` syncs `a/k.key`, because the first run wrote `!/a/**/*.key`.
Delete such a line before you restore.

## Restoring a folder

`--restore FOLDER` treats a folder as if it had never been buried. The folder starts to sync,
and its parents are reopened as for `--sync`. Inside it, your list decides as usual, but without the
folder's **blanket rules**. A blanket rule is an exclusion that ends in a name of only stars, with
no slash after it, and matches all that's directly in the folder: for `a/b`, such as `/a/b/*`,
`/a/**` or `*`. All other rules are **ordinary**, including exceptions and rules for a subfolder. So
restoring `site/build` from under `build/` leaves `site/build/x/build` excluded.

    $ printf '%s\n' '*.key' '/a/**' > list
    $ printf '%s\n' a/b/app.js a/b/deploy.key a/c.txt > files
    $ syncedit list files --restore a/b
    Changed the list:
      added line 3: !/a/b/
      added line 4: !/a/b/**
      added line 5: /a/b/**/*.key

    a/b/ is now restored (1 of 2 files changed)
      decided by line 3: !/a/b/
      1 file excluded by line 5: /a/b/**/*.key

A blanket rule, or one that excludes the folder or a parent, is removed or narrowed where "How the
list is edited" allows. A blanket rule that has to stay is overridden just below it. The ordinary
rules above it that could match in the folder are then repeated for that folder, even if they match
nothing today, so they hold for later files too.

The report's first count is of the files in the folder that start to sync, for whichever request.
Its last lines count each inventoried file in the folder that's now excluded, under the rule that
decides it or hides its subfolder.

A `--sync`, an `--exclude` or another `--restore` inside the folder wins for its own path. Restoring
is refused for a file, and for a folder that's given to `--sync` or `--exclude` or lies inside one.

## Saying why

`--note TEXT` saves `# ` and your text directly above each group of lines that the run adds or
narrows. A group is as many such lines as stand together in the new list, whichever requests they're
for, so a run that only removes lines writes no note. The rules and their places are the same as
without it. Here is the first example again, with a note.

    $ printf '%s\n' /archive/ '*.tmp' '*.iso' > list
    $ printf '%s\n' archive/2019/tax.pdf archive/2019/draft.tmp archive/2020/tax.pdf a.tmp > files
    $ syncedit list files --sync archive/2019 --note "Tax audit"
    Changed the list:
      added line 1: # Tax audit
      narrowed line 2: /archive/* (was /archive/)
      added line 3: !/archive/2019/
      added line 5: # Tax audit
      added line 6: !/archive/2019/**/*.tmp

    archive/2019/ now syncs (2 of 2 files changed)
      decided by line 3: !/archive/2019/
      reopened its parent archive/

You can paste a message of several lines, and each gets its own `# `. In a script, write
`--note="$reason"`, since a text that looks like an option has to be joined to the name. A note
that's empty or all spaces, or a second `--note`, is a bad command line.

Once saved, a note is a comment like your others. It stays if its rules are removed, and a later run
writes its own, even if the same one is just above.

## The command line

    syncedit LIST INVENTORY [--sync PATH]... [--exclude PATH]... [--restore FOLDER]...
             [--note TEXT] [--dry-run] [--allow-missing]

- **LIST** is edited in place. `--dry-run` only shows what would change.
- **INVENTORY** lists the files that exist, including the excluded ones, or is `-` for standard
  input. Run `find . ! -type d -print0` in the synced folder to make one. A path on each line will
  do too, if no name has a line break. To list an empty folder, end it with a slash.
- **PATH** is a file, or a folder with all that's in it, relative to the synced folder. It isn't a
  pattern. It has to be in the inventory, unless you pass `--allow-missing`.
- **FOLDER** is a PATH that's always a folder, with or without a slash.
- **TEXT** says why, in a comment above the new rules.

**A missing PATH is a file unless it ends in a slash,** or another request lies inside it. The
`find` above leaves out empty folders, so ask for one as `--sync site/build/ --allow-missing`.
Whenever a missing path is taken as a file, its part of the report ends by saying so:

    site/build already syncs
      no rule matches it, so it syncs by default
      taken as a file; if it's a folder, ask for site/build/ instead

The exit code is 0 on success, 1 for a refused request, 2 for a bad command line or a file that
can't be read or saved, and 3 if the edit failed the check below, which would be a bug. If the
report can't be printed, it's 101, or 141 for a closed pipe, and the list has already been saved.

## How the list is edited

A rule that's in the way is **removed** if it could never match anything outside the request. One
that names just a parent that has to be reopened is **narrowed** to that folder's contents. (It's
listed as removed if the rule for the contents is on another line.) Any other stays, and a rule that
overrides it is **inserted** below it.

**The rest of a reopened parent stays private,** including files that are made later or that the
inventory leaves out. So the rule for its contents goes below any exception that could match
something else directly in it. Under `/private/` and `!*.md`, `--sync private/a.txt` saves `!*.md`,
`/private/*` and `!/private/a.txt`.

## Limits

- **Rules that earlier runs wrote can count as ordinary.** A restore can't tell them from your own,
  which is how the key gets out in the warning above. Likewise, the `/a/b/*` from `--sync a/b/x`
  outlasts `--restore a`, so the rest of `a/b` stays excluded.
- **A rule that you add later can miss a restored folder.** Once a restore has written `!/a/b/**`, a
  new rule such as `*.pem` has to go below that line to hold in `a/b`.
- **A folder can stay shut to later files.** If a folder and all that's inventoried in it already
  are as you ask, that request edits nothing, even if a blanket rule would keep out later files. So
  under `/a/*`, neither `--sync` nor `--restore` of an empty `a/` changes anything. A folder can
  also stay shut if other requests cover all that it holds. Under `*`, with just `a/k.key` in `a`,
  `--sync a --exclude a/k.key` adds only `!/a/`. Ask again once it has a file that should sync.
- **An inventory that's made from outside the synced folder isn't noticed,** and gives rules that
  miss. If `tree` is the synced folder and the inventory comes from `find tree`, then
  `--exclude tree/p` adds `/tree/p/`, and `p` goes on syncing.
- **An empty folder that's listed with no slash is taken as a file,** without notice. Plain `find .`
  lists one that way. Asking for it with a slash is then refused, so add the slash in the inventory.
- **Git reads two kinds of pattern differently.** syncedit reads `/a**/b` as `/a*/b`, and `**\/b` as
  `**/b`. Git 2.39 lets the first one's stars match slashes, and needs a folder before the second
  one's `b`, so there it can disagree on what syncs.

### How long it takes

A million files under 1,000 rules take 1 to 15 seconds on four cores, and up to 250 MB, whether you
sync, exclude or restore.

**Some shapes of rule take longer.** Most rules are passed over by a name's first or last character,
but one that ends in a star, or in the extension that all the files have, may be tried on every
file. The checks below do that twice, for the old list and the new. A hundred such rules take 3 to 4
seconds, and 1,000 took these times, on a million files like `proj/p1/src/f1.js`:

| 1,000 rules like | `--exclude proj/p1` |
|-|-|
| `*.e1` or `/proj/p1/build/` | 1 s |
| `/proj/p1/src/f1.js` | 7 s |
| `**/name1/*` | 14 s |
| `**/name1/**` | 17 s |
| `*name1*` | 19 s |
| `*.e1.*` | 22 s |
| `/proj/p1/x/**` | 24 s |
| `/proj/p1/*.js` | 28 s |
| `/proj/p1/build/*` | 33 s |

Under `*` and 1,000 rules like `*name1*`, syncing all of `proj` took 25 seconds, and restoring it
took 28. A `**` costs more on a deeper path. With each file seven folders down, 1,000 rules like
`**/name1/**` took 42 seconds for an exclusion, and 51 for a restore. On one core, expect three or
four times as long.

The rules that a run adds count too: syncing 2,000 of a million files, each in its own excluded
folder, takes about 10 seconds. Each restore that overrides a blanket rule may repeat all 1,000
rules, so 30 of those at once take 3 seconds, and 100 about 25.

## What is proved and what is only tested

What's proved about syncing covers only the paths that you request or inventory, and the folders
above them. A file that's made later, or that the inventory leaves out, isn't covered. The proofs
trust Stet's library to read the command line, match gitignore patterns, and read and save files.

**Checked on every run.** It's proved that an edit is saved only if it passes these four checks.
It isn't proved that such an edit is always found. If it isn't, the run exits with 3 and saves
nothing.

- Each path to sync or exclude ends up as requested, with all that's inside it. An exclusion wins
  inside a folder to sync.
- A restored folder syncs. What's in it syncs just when its ordinary rules let it, apart from the
  requests inside it and the folders on the way to them. Telling ordinary rules from blanket ones is
  only tested.
- Every other file keeps its state. So does every other folder, unless it's on the way to a path to
  sync or restore.
- Your lines are still there, in their order and with their repeats, except for rules that may be
  removed or narrowed. A line that matches nothing today, such as a comment, is never one of those.
  It's only tested that the others are picked as they should be: a rule has to go against a request,
  and name only a path within it, or a reopened parent whose contents another rule then excludes.
  So an ordinary rule for something in a restored folder stays, unless it goes against another
  request.

**These are proved.**

- The checks cover every `--sync`, `--exclude` and `--restore` that you give, and no other request.
  Without `--allow-missing`, each has to be in the inventory.
- They cover every path in the inventory. A carriage return is only dropped from a line's end if no
  path ends in a bare LF.
- What's saved is the text that passed the checks, against what LIST held at the time. Saving LIST
  is the only write. A real run can't exit with 0 without it, and a dry run never writes.
- If all the requests are already satisfied, the list's text stays the same.
- The rule that's found to decide a path is the last one that matches the outermost excluded folder
  above it. With no such folder, it's the last one that matches the path.
- A request's explanation ends with the "taken as a file" line if it's taken as a file and isn't in
  the inventory, and no other has such a line. Which missing paths are taken as folders is only
  tested.
- If you give a note, each group of added or narrowed rules has a new copy of it directly above.
  Each line of the note starts with `# `, so none can become a rule. That the note spells your text,
  and that the rules are the same as without it, are only tested.

**These are only tested.**

- The steps on either side of those proofs are right. They split the list into lines and rules, join
  them into text again, tidy a spelling such as `./a//b`, and read the inventory without making up a
  path.
- The printed report is true. On thousands of random cases, replaying its edits has to give the new
  list, and its deciding rules, line numbers, counts, reopened parents and guesses have to match a
  separate model.
- Git agrees on which files sync, and on which line decides, apart from the two kinds of pattern
  under "Limits".
- Valid requests are accepted, and line endings are kept. New rules are placed, and files that are
  made later are treated, as this page and NOTES.md say.
- Later files in a restored folder follow its ordinary rules. That's compared with a separate model
  and with git on random lists, and repeating a rule is tried on some 100,000 short lines. That the
  innermost of several restored folders decides is compared with the model too.
- Reopening a parent lets out nothing that's made later or left out of the inventory. That's tried
  on random lists, with the model and with git.
- A rule that's removed couldn't have matched anything but a requested path, what's in it, or one
  folder above it. That's tried on some 66,000 short lines.
- A note goes nowhere else. On random cases, the list has to be the one from a run without the note,
  with just those comments added.
- A restore with nothing to do edits nothing when another request in the run does.
- The save is all or nothing through a crash, and takes turns with another run.

## Working on the code

SPEC.md is the brief, and NOTES.md has the rules that must always hold and the finer ones. A change
has to pass `stet prove --thorough` and `stet test --thorough --scripts`.

Start with `edit_list` in src/editor.stet. It has planner.stet propose an edit, and accepts that
only if it passes the four checks. The planner reads the list with rule.stet and rule_list.stet. The
checks read it another way, with survey.stet, ordinary.stet and kept_lines.stet, so don't merge the
two where they look alike.

Each module's tests are beside it, and those of the whole command are in src/main.tests and
src/command/. The scripts in test/ try the built program on real files, against git and for speed.
