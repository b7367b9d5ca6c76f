# Reviews

## 2027-01-08, at 99625f3

I found two bugs, both in `--restore`. Neither lost data or let an excluded file sync.

**What I tried,** all on the built program:
- 260,000 random runs against a model of my own, with up to four mixed requests, notes, and later
  runs on the saved list. It judged each inventoried path, later files in restored folders, and the
  report's edits and line numbers. It found bug 2.
- 41,000 runs against git 2.39 with odd names, escapes, brackets, mixed line endings, byte order
  marks and notes of several lines. They found nothing.
- By hand: 40 runs at once on one list, a list piped in as its own inventory, a report piped in,
  a cut inventory, a pipe or a device as LIST, and notes and paths that look like options.
- Times for up to a million files, 20,000 rules or 100 requests, and several shapes of rule. They
  found bug 1.

### Bug 1. One restore takes minutes, and so do later runs on its list

    seq 1000000 |
      awk '{print "home/p" $1%100 "/src/main/java/com/acme/m" $1%7 "/F" $1 ".java"}' > files
    { seq -f '**/name%g/**' 50; echo '*'; } > list
    syncedit list files --restore home
    syncedit list files --exclude home/p1 --dry-run

The rules have the common shape of `**/node_modules/**`.

**The right answer** takes seconds. README.md says "Restoring a folder of a million files takes 1 to
5 seconds", and warns only of many restores at once. The restore's ticket says that it "should take
about as long as `--sync` on the same folder".

**What it did:**

| Rules above `*` | Files | `--sync home` | `--restore home` | The `--exclude` after restoring |
|-|-|-|-|-|
| 50 like `**/name1/**` | 1,000,000 | 2.1 s | 81 s | 82 s |
| 1,000 like `**/name1/**` | 1,000,000 | 2.1 s | stopped at 560 s | not run |
| 200 like `**/name1/**` | the first 200,000 | 0.4 s | 62 s | 64 s (0.5 s after `--sync`) |
| 200 like `**/name1/*` | the first 200,000 | 0.4 s | 26 s | 26 s |
| 200 like `*.e1`, or like `name1/` | the first 200,000 | 0.4 s | 0.5 s | 0.4 s |

It can happen with no `**` in the user's list too. Take the 500 rules `.n0*` to `.n499*` above `*`,
and 50,000 files like `home/p1/node_modules/pkg1/node_modules/sub1/lib/src/util/file1.js`. Restoring
`home` took 20 s, and syncing it 0.7 s.

### Bug 2. A restore inside another can exit with 3, or silently keep later files out

    printf '%s\n' '**/app/cache/*' '*' > list
    printf '%s\n' app/main.js app/cache/x app/cache/old/app/cache/y > files
    syncedit list files --restore app --restore app/cache

**The right answer** is exit 0, with all three files syncing. Both lines are blanket rules of
`app/cache`. README.md says that an inner restore "wins for its own path", and NOTES.md that "the
inner one says which rules are ordinary".

**What it did:** it printed `syncedit: bug: the planned edit was wrong, so nothing was saved`, and
exited with 3. It does the same with `**/*/cache/*` and the file `app/cache/old/cache/y`.

Leave the third file out of the inventory, and it exits with 0 and says that both folders are
restored. But it adds `!/app/`, `!/app/**` and `/app/**/app/cache/*`, so that file doesn't sync when
it's made later, as git confirms. That breaks rule 9 of NOTES.md.

### For the owner to decide

These follow from the written rules, so I don't count them as bugs. I saw each, and each could hurt.

1. **Reopening a parent can let its later files out.** Under `/private/` and `!*.md`,
   `--sync private/a.txt` saves `/private/*`, `!/private/a.txt`, `!*.md`. A later `private/diary.md`
   then syncs, and the report doesn't warn of it. So does one that exists but isn't inventoried: an
   inventory that's cut short in the middle of a name is accepted, even one from `find -print0`.
2. **A restore doesn't keep keys out after an earlier `--sync`.** Under `/a/` and `*.key`, run
   `--sync a`, then `--exclude a`, then `--restore a`. Now `a/k.key` syncs, since the first run's
   `!/a/**/*.key` is an ordinary rule. README.md's warning only says that `--restore` keeps keys out.
   Nor does the first run's report say that it let a key out, beyond showing that rule.
3. **An empty folder can be called done when nothing put in it would sync.** Under `/a/*`, with `a/`
   empty, `--restore a` says "already restored", and `--sync a` says "already syncs". README.md gives
   this limit for restoring alone.
4. **An empty folder from plain `find .` passes for a file.** Under `*`, `!*/` and `!*.md`,
   `--exclude private` says "already excluded", though a later `private/diary.md` would sync.
5. **Git reads `/a**/b` differently.** Under `*.key` and `!/a**/b.key`, `--exclude ax/y/b.key` says
   "already excluded", but git 2.39 doesn't exclude it.
6. **Many restores swell the list.** Restoring 100 folders under 300 rules and `/home/**` added
   30,000 lines or so, and took 17 s on 200,000 files.
