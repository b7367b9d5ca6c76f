# Reviews

Each review describes the program as it was then. Bugs 1 to 4 and gap 1 have since been mended,
though README.md lists the shapes of rule that are still slow by the thousand.

## 2027-01-08, at 99625f3

I found two bugs, both in `--restore`. Neither lost data or let an excluded file sync.

**What I tried,** all on the built program:
- 260,000 random runs against a model of my own, with up to four mixed requests, notes, and later
  runs on the saved list. It judged each inventoried path, later files in restored folders, and the
  report's edits and line numbers. It found bug 2.
- 41,000 runs against git 2.39 with odd names, escapes, brackets, mixed line endings, byte order
  marks and notes of several lines. They found nothing.
- By hand: 40 runs at once on one list, a list piped in as its own inventory, a report piped in,
  a cut inventory, a pipe or a device as LIST, and notes and paths that look like options.
- Times for up to a million files, 20,000 rules or 100 requests, and several shapes of rule. They
  found bug 1.

### Bug 1. One restore takes minutes, and so do later runs on its list

    seq 1000000 |
      awk '{print "home/p" $1%100 "/src/main/java/com/acme/m" $1%7 "/F" $1 ".java"}' > files
    { seq -f '**/name%g/**' 50; echo '*'; } > list
    syncedit list files --restore home
    syncedit list files --exclude home/p1 --dry-run

The rules have the common shape of `**/node_modules/**`.

**The right answer** takes seconds. README.md says "Restoring a folder of a million files takes 1 to
5 seconds", and warns only of many restores at once. The restore's ticket says that it "should take
about as long as `--sync` on the same folder".

**What it did:**

| Rules above `*` | Files | `--sync home` | `--restore home` | The `--exclude` after restoring |
|-|-|-|-|-|
| 50 like `**/name1/**` | 1,000,000 | 2.1 s | 81 s | 82 s |
| 1,000 like `**/name1/**` | 1,000,000 | 2.1 s | stopped at 560 s | not run |
| 200 like `**/name1/**` | the first 200,000 | 0.4 s | 62 s | 64 s (0.5 s after `--sync`) |
| 200 like `**/name1/*` | the first 200,000 | 0.4 s | 26 s | 26 s |
| 200 like `*.e1`, or like `name1/` | the first 200,000 | 0.4 s | 0.5 s | 0.4 s |

It can happen with no `**` in the user's list too. Take the 500 rules `.n0*` to `.n499*` above `*`,
and 50,000 files like `home/p1/node_modules/pkg1/node_modules/sub1/lib/src/util/file1.js`. Restoring
`home` took 20 s, and syncing it 0.7 s.

### Bug 2. A restore inside another can exit with 3, or silently keep later files out

    printf '%s\n' '**/app/cache/*' '*' > list
    printf '%s\n' app/main.js app/cache/x app/cache/old/app/cache/y > files
    syncedit list files --restore app --restore app/cache

**The right answer** is exit 0, with all three files syncing. Both lines are blanket rules of
`app/cache`. README.md says that an inner restore "wins for its own path", and NOTES.md that "the
inner one says which rules are ordinary".

**What it did:** it printed `syncedit: bug: the planned edit was wrong, so nothing was saved`, and
exited with 3. It does the same with `**/*/cache/*` and the file `app/cache/old/cache/y`.

Leave the third file out of the inventory, and it exits with 0 and says that both folders are
restored. But it adds `!/app/`, `!/app/**` and `/app/**/app/cache/*`, so that file doesn't sync when
it's made later, as git confirms. That breaks rule 9 of NOTES.md.

### For the owner to decide

These follow from the written rules, so I don't count them as bugs. I saw each, and each could hurt.

1. **Reopening a parent can let its later files out.** Under `/private/` and `!*.md`,
   `--sync private/a.txt` saves `/private/*`, `!/private/a.txt`, `!*.md`. A later `private/diary.md`
   then syncs, and the report doesn't warn of it. So does one that exists but isn't inventoried: an
   inventory that's cut short in the middle of a name is accepted, even one from `find -print0`.
2. **A restore doesn't keep keys out after an earlier `--sync`.** Under `/a/` and `*.key`, run
   `--sync a`, then `--exclude a`, then `--restore a`. Now `a/k.key` syncs, since the first run's
   `!/a/**/*.key` is an ordinary rule. README.md's warning only says that `--restore` keeps keys out.
   Nor does the first run's report say that it let a key out, beyond showing that rule.
3. **An empty folder can be called done when nothing put in it would sync.** Under `/a/*`, with `a/`
   empty, `--restore a` says "already restored", and `--sync a` says "already syncs". README.md gives
   this limit for restoring alone.
4. **An empty folder from plain `find .` passes for a file.** Under `*`, `!*/` and `!*.md`,
   `--exclude private` says "already excluded", though a later `private/diary.md` would sync.
5. **Git reads `/a**/b` differently.** Under `*.key` and `!/a**/b.key`, `--exclude ax/y/b.key` says
   "already excluded", but git 2.39 doesn't exclude it.
6. **Many restores swell the list.** Restoring 100 folders under 300 rules and `/home/**` added
   30,000 lines or so, and took 17 s on 200,000 files.

## 2027-01-08, a second review, at 235067a

I found two more bugs, and neither needs `--restore`. The first lets private files sync. The numbers
go on from the review above, whose bugs are still open.

**What I tried,** all on the built program:
- 190,000 random cases with up to ten requests, missing paths, and up to four runs on one list. I
  shuffled the requests, repeated each run, and asked a model of my own about files made later,
  inside the requests and outside them. That found bug 3. The order never changed the list, a repeat
  never edited it, and no run failed.
- Saving: a list that's appended to, replaced, deleted or relinked during a run, SIGTERM, SIGKILL, a
  write that fails partway, its owner, ACL and extended attributes, odd links, and a name that's 255
  bytes long or isn't UTF-8. Also rare Unicode in notes and paths. They found nothing.
- Times with no restore, for some 20 shapes of rule, and for up to 5,000 requests. They found bug 4.
  A path 100 folders deep took 0.4 s. One 400 deep took over 40 s, which I don't count as realistic.

### Bug 3. Syncing one file deletes its folder's rule, and the folder's later files then sync

    printf '%s\n' '*' '!*/' '!*.md' /private/ > list
    printf '%s\n' private/share.md private/id.key > files
    syncedit list files --sync private/share.md

This is the usual way to say "only Markdown, and nothing from `private`".

**The right answer** narrows the last line to `/private/*`, and adds `!/private/share.md`. NOTES.md
says that a reopened folder gets such a rule, "so files that are made there later stay excluded,
unless one of the user's exceptions further down matches them". Here the folder's rule is the last
line, and overrides both exceptions, so this isn't gap 1 above. The program gives that right answer
if line 1 is `*.key`, or if the inventory also has `private/old.md`.

**What it did:** it exited with 0, and its only edit was `removed old line 4: /private/`. Nothing in
the list mentions the folder any more. A later `private/diary.md` or `private/new/x.md` now syncs,
as git confirms, and the report doesn't warn of it. README.md tells the user that a parent's rule is
"listed as removed if the rule for the contents is on another line", but that line is `*`, which the
exceptions override.

The same files get out:
- with `private/` as the last line, where it adds just `!/private/`;
- with `--restore private/pub`, and the files `private/pub/a.txt` and `private/id.key`;
- by the two runs that the program recommends for keeping only one file of a folder. Under `*`,
  `!*.md` and `!*/`, run `--exclude private`, and then `--sync private/share.md`. The second run
  just undoes the first.

### Bug 4. One `--exclude` takes minutes under rules like `/a/b/*`

    seq 1000000 | awk '{print "proj/p" $1%1000 "/src/f" $1 ".js"}' > files
    seq -f '/proj/p%g/build/*' 1000 > list
    syncedit list files --exclude proj/p1 --dry-run

The program itself writes a rule of this shape when it reopens a parent.

**The right answer** takes seconds. README.md says "A million files under 1,000 rules take 1 to 15
seconds". This is one request, and no rule matches any file. Unlike bug 1, it involves no restore,
and no `**` in the list before or after.

**What it did:**

| Rules | Files | `--exclude proj/p1` | `git check-ignore` on every file |
|-|-|-|-|
| 1,000 like `/proj/p1/build/*` | 1,000,000 | stopped at 540 s | 22 s |
| 1,000 like `/proj/p1/build/*` | the first 100,000 | 67 s | not run |
| 100 like `/proj/p1/build/*` | 1,000,000 | 79 s | not run |
| 1,000 like `*name1*` | the first 100,000 | 46 s | not run |
| 1,000 like `/proj/p1/src/f1.js`, made by `--exclude` | 1,000,000 | 44 s | 20 s |
| 1,000 like `/proj/p1/build/`, or like `*.e1` | 1,000,000 | 1.6 s | not run |

With 1,000 rules like `*.e1.*`, `**/name1/*` or `/home/p1/x/**`, just 10,000 of bug 1's files took 9
to 19 s.

### More for the owner to decide

These follow from the written rules too. I saw each.

7. **A rule that's added after a restore can miss that folder.** Run README.md's example of
   restoring, and then put `*.pem` at the top, beside `*.key`. A new `a/b/k.pem` syncs, because of
   `!/a/b/**`. Restoring again, with that file inventoried, says "already restored" and leaves it
   syncing. README.md doesn't say that such a rule has to go at the end.
8. **An earlier `--sync` keeps part of a restored folder buried.** Under `/a/`, run `--sync a/b/x`,
   and then `--restore a`. `a/b/y` stays excluded by `/a/b/*`, which the program wrote to stand in
   for `/a/`. The report does count it.
9. **A request inside a folder can leave the folder shut to later files, though it's called done.**
   Under `*`, `--sync a/ --allow-missing` adds `!/a/**`. With `--exclude a/k.key` too, it says
   "a/ now syncs", but adds only `!/a/`, so nothing that's put there syncs. And under `/b/*` and
   `*.key`, with the one file `b/k.key`, `--restore b --sync b/k.key` says "b/ is now restored", but
   leaves `/b/*` in force.
10. **An inventory that's made from the wrong folder isn't noticed.** If it has `tree/p/y`, as from
    `find tree`, then `--exclude tree/p` adds `/tree/p/` and says "now excluded". But if `tree` is the
    synced folder, that rule doesn't match its `p`.
