// These tests run the real main on a simulated machine.
import random
import server/scenarios {
  CommandResult, check_all_or_nothing, check_concurrent, read_file, run_command, write_file,
}
import shlex
import ./cases { Case, random_case }
import ./report_model { expect_true_report }

const old_list = "# Old work\n/archive/\n*.tmp\n"
const files = "archive/2019/tax.pdf\narchive/2020/tax.pdf\nnotes.txt\n"

const not_listed = "isn't in the inventory (if it's an empty folder or doesn't exist yet, pass "
  + "--allow-missing, and end a folder with a slash)"

fn with_tool(scene: fn()) {
  scenarios.run(main, autostart: false, files: [("list", old_list), ("files", files)], scene)
}

fn error(exit_code: u8, message: Str) -> CommandResult {
  CommandResult { exit_code, stderr: "syncedit: {message}\n" }
}

test "the list is edited in place, and each request is explained in order" with scenarios {
  with_tool(() => {
    stdout = """
      Changed the list:
        narrowed line 2: /archive/* (was /archive/)
        added line 3: !/archive/2019/
        added line 5: /notes.txt

      notes.txt is now excluded
        decided by line 5: /notes.txt

      archive/2019/ now syncs (1 of 1 file changed)
        decided by line 3: !/archive/2019/
        reopened its parent archive/

      """
    expect run_command("list files -x notes.txt --sync archive/2019") == CommandResult { stdout }
    expect read_file("list") == "# Old work\n/archive/*\n!/archive/2019/\n*.tmp\n/notes.txt\n"
  })
}

test "a dry run saves nothing" with scenarios {
  with_tool(() => {
    result = run_command("list - -n --sync archive", input: files)
    expect result.exit_code == 0 and result.stdout.starts_with("Would change the list")
    expect read_file("list") == old_list
  })
}

test "a path that doesn't exist yet can be excluded" with scenarios {
  with_tool(() => {
    expect run_command("list files --allow-missing --exclude cache/").exit_code == 0
    expect read_file("list") == old_list + "/cache/\n"
  })
}

test "a missing path is said to be taken as a file, and a slash makes it a folder" with scenarios {
  with_tool(() => {
    list = "# junk\n*.tmp\nbuild/\n"
    write_file("list", list)
    write_file("files", "site/index.html\n")
    expect run_command("list files --sync site/build") == error(1, "site/build {not_listed}")

    as_file = """
      The list needs no change.

      site/build already syncs
        no rule matches it, so it syncs by default
        taken as a file; if it's a folder, ask for site/build/ instead

      """
    expect run_command("list files --sync site/build --allow-missing")
      == CommandResult { stdout: as_file }
    expect read_file("list") == list

    as_folder = """
      Changed the list:
        added line 4: !/site/build/

      site/build/ now syncs (0 of 0 files changed)
        decided by line 4: !/site/build/

      """
    expect run_command("list files --sync site/build/ --allow-missing")
      == CommandResult { stdout: as_folder }
    expect read_file("list") == list + "!/site/build/\n"
  })
}

test "a missing path to exclude is said to be taken as a file too" with scenarios {
  with_tool(() => {
    list = "*\n!*/\n!*.md\n"
    write_file("list", list)
    write_file("files", "a.md\n")
    stdout = """
      The list needs no change.

      private is already excluded
        decided by line 1: *
        taken as a file; if it's a folder, ask for private/ instead

      """
    expect run_command("list files --exclude private --allow-missing") == CommandResult { stdout }
    expect read_file("list") == list

    expect run_command("list files --exclude private/ --allow-missing").exit_code == 0
    expect read_file("list") == "*\n!*/\n/private/\n!*.md\n"
  })
}

test "a dry run says what's taken as a file, last and in the summary's spelling" with scenarios {
  with_tool(() => {
    write_file("list", "/site/\n*.log\n")
    stdout = """
      Would change the list (dry run, nothing is saved):
        narrowed line 1: /site/* (was /site/)
        added line 2: !/site/new.txt

      site/new.txt now syncs
        decided by line 2: !/site/new.txt
        reopened its parent site/
        taken as a file; if it's a folder, ask for site/new.txt/ instead

      a.log is already excluded
        decided by line 3: *.log

      """
    arguments = "list - --sync ./site//new.txt --exclude a.log --allow-missing --dry-run"
    expect run_command(arguments, input: "site/index.html\na.log\n") == CommandResult { stdout }
  })
}

test "a missing path with another request inside it isn't taken as a file" with scenarios {
  with_tool(() => {
    write_file("list", "build/\n")
    write_file("files", "x\n")
    stdout = """
      Changed the list:
        added line 2: !/build/

      build/ now syncs (1 of 1 file changed)
        decided by line 2: !/build/

      build/a now syncs
        no rule matches it, so it syncs by default
        taken as a file; if it's a folder, ask for build/a/ instead

      """
    expect run_command("list files --sync build --sync build/a --allow-missing")
      == CommandResult { stdout }
  })
}

test "a path that's in the inventory is no guess, even with --allow-missing" with scenarios {
  with_tool(() => {
    write_file("list", "build/\n")
    write_file("files", "build\ndocs/a.md\n")
    stdout = """
      Changed the list:
        added line 2: /docs/

      build already syncs
        no rule matches it, so it syncs by default

      docs/ is now excluded (1 of 1 file changed)
        decided by line 2: /docs/

      """
    expect run_command("list files --sync build --exclude docs --allow-missing")
      == CommandResult { stdout }
  })
}

test "the help says how a missing path is taken" with scenarios {
  with_tool(() => {
    help = run_command("--help").stdout.replace("\n", " ")
    expect help.contains("isn't in INVENTORY is taken as a file unless it ends in a slash")
  })
}

test "a buried project is restored without what the ordinary rules exclude" with scenarios {
  with_tool(() => {
    ordinary = "# junk\n.DS_Store\nnode_modules/\n.env\n*.key\n!public.key\n"
    write_file("list", ordinary + "/Projects/\n")
    write_file(
      "files",
      """
        Projects/site/index.html
        Projects/site/src/app.js
        Projects/site/.env
        Projects/site/deploy.key
        Projects/site/public.key
        Projects/site/node_modules/a/i.js
        Projects/site/node_modules/b/i.key
        Projects/old/notes.txt
        notes.txt
        """,
    )
    first = """
      Changed the list:
        narrowed line 7: /Projects/* (was /Projects/)
        added line 8: !/Projects/site/

      Projects/site/ is now restored (3 of 7 files changed)
        decided by line 8: !/Projects/site/
        reopened its parent Projects/
        2 files excluded by line 3: node_modules/
        1 file excluded by line 4: .env
        1 file excluded by line 5: *.key

      """
    expect run_command("list files --restore Projects/site") == CommandResult { stdout: first }

    again = """
      The list needs no change.

      Projects/site/ is already restored
        decided by line 8: !/Projects/site/
        2 files excluded by line 3: node_modules/
        1 file excluded by line 4: .env
        1 file excluded by line 5: *.key

      """
    expect run_command("list files -r Projects/site/") == CommandResult { stdout: again }
    expect read_file("list") == ordinary + "/Projects/*\n!/Projects/site/\n"
  })
}

test "repeated rules keep a later key out of a restored folder" with scenarios {
  with_tool(() => {
    write_file("list", "*.key\n!public.key\n/other/*.log\n/a/**\n*.tmp\n")
    write_file("files", "a/b/x.txt\na/b/y.tmp\na/c.txt\n")
    first = """
      Changed the list:
        added line 5: !/a/b/
        added line 6: !/a/b/**
        added line 7: /a/b/**/*.key
        added line 8: !/a/b/**/public.key

      a/b/ is now restored (1 of 2 files changed)
        decided by line 5: !/a/b/
        1 file excluded by line 9: *.tmp

      """
    expect run_command("list files --restore a/b") == CommandResult { stdout: first }

    input = "a/b/x.txt\na/b/new.key\na/b/d/new.key\na/b/d/public.key\na/b/d/new.txt\na/c.txt\n"
    later = """
      The list needs no change.

      a/b/ is already restored
        decided by line 5: !/a/b/
        2 files excluded by line 7: /a/b/**/*.key

      """
    expect run_command("list - --restore a/b", input: input) == CommandResult { stdout: later }
  })
}

test "a request inside a restored folder wins, and is in its counts" with scenarios {
  with_tool(() => {
    list = "*.key\n.env\n/site/*\n!/site/index.html\n"
    write_file("list", list)
    write_file("files", "site/index.html\nsite/.env\nsite/a.key\nsite/app.js\nsite/big.iso\n")
    stdout = """
      Would change the list (dry run, nothing is saved):
        removed old line 3: /site/*
        added line 3: !/site/.env
        added line 5: /site/big.iso

      site/ is now restored (2 of 5 files changed)
        no rule matches it, so it syncs by default
        1 file excluded by line 1: *.key
        1 file excluded by line 5: /site/big.iso

      site/.env now syncs
        decided by line 3: !/site/.env

      site/big.iso is already excluded
        decided by line 5: /site/big.iso

      """
    arguments = "list files --restore site --sync site/.env --exclude site/big.iso --dry-run"
    expect run_command(arguments) == CommandResult { stdout }
    expect read_file("list") == list
  })
}

test "an inner restore does without a rule that the outer one repeats" with scenarios {
  with_tool(() => {
    write_file("list", "**/app/cache/*\n*\n")
    write_file("files", "app/main.js\napp/cache/x\napp/cache/old/app/cache/y\n")
    stdout = """
      Changed the list:
        added line 3: !/app/
        added line 4: !/app/**
        added line 5: /app/**/app/cache/*
        added line 6: !/app/cache/**

      app/ is now restored (3 of 3 files changed)
        decided by line 3: !/app/

      app/cache/ is now restored (2 of 2 files changed)
        decided by line 4: !/app/**

      """
    expect run_command("list files --restore app --restore app/cache") == CommandResult { stdout }
    expect read_file("list")
      == "**/app/cache/*\n*\n!/app/\n!/app/**\n/app/**/app/cache/*\n!/app/cache/**\n"
  })
}

test "a missing path to restore is a folder, and no guess" with scenarios {
  with_tool(() => {
    write_file("list", "*.key\nbuild/\n")
    write_file("files", "site/index.html\n")
    expect run_command("list files --restore site/build") == error(1, "site/build/ {not_listed}")

    stdout = """
      Changed the list:
        added line 3: !/site/build/

      site/build/ is now restored (0 of 0 files changed)
        decided by line 3: !/site/build/

      """
    expect run_command("list files --restore site/build --allow-missing")
      == CommandResult { stdout }
  })
}

test "a restore is refused for a file, or under another kind of request" with scenarios {
  with_tool(() => {
    expect run_command("list files --restore notes.txt")
      == error(1, "notes.txt is a file in the inventory, and not a folder")
    expect run_command("list files --sync archive --restore archive/2019")
      == error(1, "archive/2019/ can't be restored while archive/ is given to --sync")
    expect run_command("list files -r archive -x archive")
      == error(1, "archive/ can't be restored while archive/ is given to --exclude")
    expect read_file("list") == old_list
  })
}

test "the help explains restoring" with scenarios {
  with_tool(() => {
    help = run_command("--help").stdout.replace("\n", " ")
    expect help.contains("-r, --restore FOLDER") and help.contains("without the blanket rules")
  })
}

test "a note goes above each group of new rules, and a later run writes its own" with scenarios {
  with_tool(() => {
    write_file("list", "/archive/\n*.tmp\n*.iso\n")
    write_file(
      "files",
      "archive/2019/tax.pdf\narchive/2019/draft.tmp\narchive/2020/tax.pdf\na.tmp\ndisk.iso\n",
    )
    first = """
      Changed the list:
        added line 1: # Tax audit
        narrowed line 2: /archive/* (was /archive/)
        added line 3: !/archive/2019/
        added line 5: # Tax audit
        added line 6: !/archive/2019/**/*.tmp

      archive/2019/ now syncs (2 of 2 files changed)
        decided by line 3: !/archive/2019/
        reopened its parent archive/

      """
    expect run_command("list files --sync archive/2019 --note 'Tax audit'")
      == CommandResult { stdout: first }
    top = "# Tax audit\n/archive/*\n"
    rest = "!/archive/2019/\n*.tmp\n# Tax audit\n!/archive/2019/**/*.tmp\n*.iso\n"
    expect read_file("list") == top + rest

    later = """
      Changed the list:
        added line 3: # Tax audit
        added line 4: !/archive/2020/

      archive/2020/ now syncs (1 of 1 file changed)
        decided by line 4: !/archive/2020/

      disk.iso is already excluded
        decided by line 9: *.iso

      """
    expect run_command("list files --sync archive/2020 --exclude disk.iso --note 'Tax audit'")
      == CommandResult { stdout: later }
    expect read_file("list") == top + "# Tax audit\n!/archive/2020/\n" + rest
  })
}

test "a restore's line numbers count the note" with scenarios {
  with_tool(() => {
    write_file("list", "# secrets\n*.key\n/a/**\n*.log\n")
    write_file("files", "a/b/app.js\na/b/deploy.key\na/b/run.log\na/c.txt\n")
    stdout = """
      Changed the list:
        added line 4: # Back in use, 2027
        added line 5: !/a/b/
        added line 6: !/a/b/**
        added line 7: /a/b/**/*.key

      a/b/ is now restored (1 of 3 files changed)
        decided by line 5: !/a/b/
        1 file excluded by line 7: /a/b/**/*.key
        1 file excluded by line 8: *.log

      """
    expect run_command("list files --note 'Back in use, 2027' --restore a/b")
      == CommandResult { stdout }
  })
}

test "two requests' rules share a note, which a dry run shows" with scenarios {
  with_tool(() => {
    write_file("list", "*.tmp")
    write_file("files", "Music/a.mp3\nVideos/b.mp4\nc.txt\n")
    note = "Zoë's laptop is full: see #12, *not* urgent!"
    stdout = """
      Would change the list (dry run, nothing is saved):
        added line 2: # {note}
        added line 3: /Music/
        added line 4: /Videos/

      Music/ is now excluded (1 of 1 file changed)
        decided by line 3: /Music/

      Videos/ is now excluded (1 of 1 file changed)
        decided by line 4: /Videos/

      """
    expect run_command("list files --exclude Music --exclude Videos --dry-run --note \"{note}\"")
      == CommandResult { stdout }
    expect read_file("list") == "*.tmp"
  })
}

test "a run that only removes lines, or changes nothing, writes no note" with scenarios {
  with_tool(() => {
    write_file("list", "# Put away in 2019\n/old/\n*.tmp\n")
    write_file("files", "old/x.txt\na.tmp\n")
    stdout = """
      Changed the list:
        removed old line 2: /old/

      old/ now syncs (1 of 1 file changed)
        no rule matches it, so it syncs by default

      a.tmp is already excluded
        decided by line 2: *.tmp

      """
    arguments = "list files --sync old --exclude a.tmp --note 'Needed again'"
    expect run_command(arguments) == CommandResult { stdout }
    expect run_command(arguments).stdout.starts_with("The list needs no change.")
    expect read_file("list") == "# Put away in 2019\n*.tmp\n"
  })
}

test "no line of a pasted note becomes a rule" with scenarios {
  with_tool(() => {
    stdout = """
      Changed the list:
        added line 4: # Ann wrote:
        added line 5: # *.pdf
        added line 6: #  !*.key
        added line 7: /notes.txt

      notes.txt is now excluded
        decided by line 7: /notes.txt

      """
    expect run_command("list files -x notes.txt --note 'Ann wrote:\r\n*.pdf\n !*.key\n'")
      == CommandResult { stdout }
    expect read_file("list") == old_list + "# Ann wrote:\n# *.pdf\n#  !*.key\n/notes.txt\n"
  })
}

test "a note is saved as it's given, but can't control the terminal" with scenarios {
  with_tool(() => {
    result = run_command("list files -x notes.txt '--note=-\u{1B}[2J '")
    expect result.stdout.contains("  added line 4: # -\u{FFFD}[2J \n")
    expect read_file("list") == old_list + "# -\u{1B}[2J \n/notes.txt\n"
  })
}

test "a blank note, a missing one or a second one is a bad command line" with scenarios {
  note = each("''", "'  '", "'\t\r\n'", "", "--dry-run", "one --note two", "one --note one")
  with_tool(() => {
    result = run_command("list files --exclude notes.txt --note {note}")
    expect result.exit_code == 2 and result.stdout == "" and result.stderr.contains("--note")
    expect read_file("list") == old_list
  })
}

test "a flag can still be given twice" with scenarios {
  with_tool(() => {
    expect run_command("list files -s archive -n -n --allow-missing --allow-missing").exit_code == 0
  })
}

test "the help explains notes" with scenarios {
  with_tool(() => {
    help = run_command("--help").stdout
    expect help.contains("--note TEXT") and help.contains("above each group of rules")
  })
}

test "a reopened folder's later files stay out, under exceptions above its rule" with scenarios {
  with_tool(() => {
    write_file("list", "*\n!*/\n!*.md\n/private/\n")
    write_file("files", "private/share.md\nprivate/id.key\n")
    stdout = """
      Changed the list:
        narrowed line 4: /private/* (was /private/)
        added line 5: !/private/share.md

      private/share.md now syncs
        decided by line 5: !/private/share.md
        reopened its parent private/

      """
    expect run_command("list files --sync private/share.md") == CommandResult { stdout }
    expect read_file("list") == "*\n!*/\n!*.md\n/private/*\n!/private/share.md\n"

    later = """
      The list needs no change.

      private/diary.md is already excluded
        decided by line 4: /private/*
        taken as a file; if it's a folder, ask for private/diary.md/ instead

      private/new/ is already excluded
        decided by line 4: /private/*

      """
    expect run_command(
      "list files --exclude private/diary.md --exclude private/new/ --allow-missing"
    ) == CommandResult { stdout: later }
  })
}

test "a folder that's reopened for a restore gets a rule for its contents" with scenarios {
  with_tool(() => {
    write_file("list", "*\n!*/\n!*.md\nprivate/\n")
    write_file("files", "private/pub/a.txt\nprivate/id.key\n")
    stdout = """
      Changed the list:
        added line 2: !/private/pub/**
        added line 6: !/private/
        added line 7: /private/*
        added line 8: !/private/pub/

      private/pub/ is now restored (1 of 1 file changed)
        decided by line 8: !/private/pub/
        reopened its parent private/

      """
    expect run_command("list files --restore private/pub") == CommandResult { stdout }
    expect read_file("list")
      == "*\n!/private/pub/**\n!*/\n!*.md\nprivate/\n!/private/\n/private/*\n!/private/pub/\n"
  })
}

test "a reopened folder's rule goes below an exception for later files" with scenarios {
  with_tool(() => {
    write_file("list", "/private/\n!*.md\n!/docs/*.pdf\n*.tmp\n")
    write_file("files", "private/a.txt\nprivate/b.txt\n")
    stdout = """
      Changed the list:
        removed old line 1: /private/
        added line 2: /private/*
        added line 3: !/private/a.txt

      private/a.txt now syncs
        decided by line 3: !/private/a.txt
        reopened its parent private/

      """
    expect run_command("list files --sync private/a.txt") == CommandResult { stdout }
    expect read_file("list") == "!*.md\n/private/*\n!/private/a.txt\n!/docs/*.pdf\n*.tmp\n"
  })
}

test "an exception for nothing else in a reopened folder moves nothing" with scenarios {
  with_tool(() => {
    write_file("list", "/private/\n!/private/a.txt\n!/private/old/x.md\n!/docs/*.md\n")
    write_file("files", "private/a.txt\nprivate/b.txt\n")
    stdout = """
      Changed the list:
        narrowed line 1: /private/* (was /private/)

      private/a.txt now syncs
        decided by line 2: !/private/a.txt
        reopened its parent private/

      """
    expect run_command("list files --sync private/a.txt") == CommandResult { stdout }
    expect read_file("list") == "/private/*\n!/private/a.txt\n!/private/old/x.md\n!/docs/*.md\n"
  })
}

test "a reopened folder's rule gets its own note below an exception" with scenarios {
  with_tool(() => {
    write_file("list", "/a/**\n!*.md\n")
    write_file("files", "a/b/x.txt\na/b/y.txt\na/top.md\n")
    stdout = """
      Changed the list:
        added line 2: # For the audit
        added line 3: !/a/b/
        added line 5: # For the audit
        added line 6: /a/b/*
        added line 7: !/a/b/x.txt

      a/b/x.txt now syncs
        decided by line 7: !/a/b/x.txt
        reopened its parent a/b/

      """
    expect run_command("list files --sync a/b/x.txt --note 'For the audit'")
      == CommandResult { stdout }
    expect read_file("list")
      == "/a/**\n# For the audit\n!/a/b/\n!*.md\n# For the audit\n/a/b/*\n!/a/b/x.txt\n"
  })
}

test "a folder that's reopened inside a restored one stays private too" with scenarios {
  with_tool(() => {
    write_file("list", "secrets/\n!*.md\n/site/\n")
    write_file("files", "site/app.js\nsite/secrets/public.pem\nsite/secrets/id.key\n")
    stdout = """
      Changed the list:
        removed old line 3: /site/
        added line 2: !/site/secrets/
        added line 4: /site/secrets/*
        added line 5: !/site/secrets/public.pem

      site/ is now restored (2 of 3 files changed)
        no rule matches it, so it syncs by default
        1 file excluded by line 4: /site/secrets/*

      site/secrets/public.pem now syncs
        decided by line 5: !/site/secrets/public.pem
        reopened its parent site/secrets/

      """
    expect run_command("list files --restore site --sync site/secrets/public.pem")
      == CommandResult { stdout }
    expect read_file("list")
      == "secrets/\n!/site/secrets/\n!*.md\n/site/secrets/*\n!/site/secrets/public.pem\n"
  })
}

test "one refused request stops them all" with scenarios {
  with_tool(() => {
    expect run_command("list files -s archive -x note.txt") == error(1, "note.txt {not_listed}")
    expect run_command("list files -s archive -x archive")
      == error(1, "archive/ can't both sync and be excluded")
    expect read_file("list") == old_list
  })
}

test "each refusal says what's wrong" with scenarios {
  with_tool(() => {
    expect run_command("list files -s ../a") == error(1, "../a: the path can't have .. in it")
    expect run_command("list files --allow-missing -x notes.txt/a")
      == error(1, "notes.txt is a file in the inventory, and not a folder")

    conflict = run_command("list files -x archive -s archive/2019")
    expect conflict.exit_code == 1
    expect conflict.stderr.contains("archive/2019/ can't sync while archive/ is excluded")

    broken = run_command("list files --allow-missing -x 'a\nb'")
    expect broken.exit_code == 1 and broken.stderr.contains("a path that has a line break")
    expect read_file("list") == old_list
  })
}

test "input that can't be used is reported" with scenarios {
  with_tool(() => {
    write_file("latin1", concat(["a\n", [0xE9]]))
    expect run_command("latin1 files -s archive") == error(2, "line 2 of the list isn't UTF-8")
    expect run_command("list latin1 -s a") == error(2, "line 2 of the inventory isn't UTF-8")
    expect run_command("list - -s a", input: "a\n../b\n")
      == error(2, "line 2 of the inventory: the path can't have .. in it")
    expect run_command("files ./files -x archive")
      == error(2, "the list and the inventory are the same file")
    for arguments in ["typo files", "typo files -n", "list typo"] {
      expect run_command("{arguments} -x notes.txt") == error(2, "\"typo\": no such file or folder")
    }

    expect run_command("list files").exit_code == 2
    expect read_file("list") == old_list and read_file("typo") is none
  })
}

test "an inventory that mixes its endings is refused, and not misread" with scenarios {
  // In each, a file in a/ would start to sync if its name were misread.
  (listing, message) = each(
    (
      "a/x\na/Icon\r\n",
      "a carriage return could be part of the name or of the line's ending (use find -print0, or "
        + "end every line alike)",
    ),
    ("a/x\0a/private.md\n", "the paths before it end in NUL bytes, so this one has to as well"),
  )
  with_tool(() => {
    list = "/a/\n!Icon?\n!*.md\n"
    write_file("list", list)
    expect run_command("list - --sync a/x", input: listing)
      == error(2, "line 2 of the inventory: {message}")
    expect read_file("list") == list
  })
}

test "a list with a line of UTF-16 is refused" with scenarios {
  with_tool(() => {
    list = old_list + "*\0.\0o\0\r\0\n\0"  // As Windows PowerShell's >> adds *.o to it.
    write_file("list", list)
    for requests in ["-s notes.txt", "-s archive", "-n -s archive"] {
      expect run_command("list files {requests}")
        == error(2, "line 4 of the list has a NUL byte (was it saved as UTF-16?)")
    }

    expect read_file("list") == list
  })
}

fn command_line(case: Case) -> Text {
  var words: List<Text> = ["list", "files"]
  for (path, aim) in case.arguments {
    words.push(match aim {
      :synced => "--sync"
      :excluded => "--exclude"
      :restored => "--restore"
    })

    words.push(path)
  }

  if case.allow_missing { words.push("--allow-missing") }
  shlex.join(words)
}

test "random commands save what was asked, and report what was saved" with scenarios {
  set_time_limit(120s)
  seed = each(0..4)
  may_restore = each(false, true)
  with_tool(() => {
    var rng = random.new(seed)
    for _ in 0..100 {
      case = random_case(edit rng, may_restore) else continue
      write_file("list", case.list)
      write_file("files", case.inventory)
      preview = run_command("{command_line(case)} --dry-run")
      expect preview.exit_code == 0 and read_file("list") == case.list

      result = run_command(command_line(case))
      saved = read_file("list") else panic("the list is gone")
      expect result.exit_code == 0 and result.stderr == ""
      expect case.excluded_by(saved) == case.to_exclude()
      expect case.lost_lines(saved) == []
      expect (saved == case.list) == (case.excluded_by(case.list) == case.to_exclude())
      expect_true_report(result.stdout, case, saved)
      expect preview.stdout == result.stdout.replace(
        "Changed the list",
        "Would change the list (dry run, nothing is saved)",
      )
    }
  })
}

test "whatever fails, the list is the old one or the new one" with scenarios {
  with_tool(() => check_all_or_nothing("list files --sync archive/2019"))
}

table Concurrent | arguments: Str {
  sync           | "list files --sync archive/2019"
  exclude        | "list files --exclude notes.txt"
  restore        | "list files --restore archive/2020"
  dry_run        | "list files --dry-run --sync archive/2020"
}

test "two commands at once act as if one ran after the other" (
  first: Concurrent,
  second: Concurrent,
) with scenarios {
  with_tool(() => check_concurrent(first.arguments, second.arguments))
}
