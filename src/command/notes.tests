// The whole command, with --note.
import server/scenarios { CommandResult, read_file, run_command, write_file }
import ../main { old_list, with_tool }

test "a note goes above each group of new rules, and a later run writes its own" with scenarios {
  with_tool(() => {
    write_file("list", "/archive/\n*.tmp\n*.iso\n")
    write_file(
      "files",
      "archive/2019/tax.pdf\narchive/2019/draft.tmp\narchive/2020/tax.pdf\na.tmp\ndisk.iso\n",
    )
    first = """
      Changed the list:
        added line 1: # Tax audit
        narrowed line 2: /archive/* (was /archive/)
        added line 3: !/archive/2019/
        added line 5: # Tax audit
        added line 6: !/archive/2019/**/*.tmp

      archive/2019/ now syncs (2 of 2 files changed)
        decided by line 3: !/archive/2019/
        reopened its parent archive/

      """
    expect run_command("list files --sync archive/2019 --note 'Tax audit'")
      == CommandResult { stdout: first }
    top = "# Tax audit\n/archive/*\n"
    rest = "!/archive/2019/\n*.tmp\n# Tax audit\n!/archive/2019/**/*.tmp\n*.iso\n"
    expect read_file("list") == top + rest

    later = """
      Changed the list:
        added line 3: # Tax audit
        added line 4: !/archive/2020/

      archive/2020/ now syncs (1 of 1 file changed)
        decided by line 4: !/archive/2020/

      disk.iso is already excluded
        decided by line 9: *.iso

      """
    expect run_command("list files --sync archive/2020 --exclude disk.iso --note 'Tax audit'")
      == CommandResult { stdout: later }
    expect read_file("list") == top + "# Tax audit\n!/archive/2020/\n" + rest
  })
}

test "a restore's line numbers count the note" with scenarios {
  with_tool(() => {
    write_file("list", "# secrets\n*.key\n/a/**\n*.log\n")
    write_file("files", "a/b/app.js\na/b/deploy.key\na/b/run.log\na/c.txt\n")
    stdout = """
      Changed the list:
        added line 4: # Back in use, 2027
        added line 5: !/a/b/
        added line 6: !/a/b/**
        added line 7: /a/b/**/*.key

      a/b/ is now restored (1 of 3 files changed)
        decided by line 5: !/a/b/
        1 file excluded by line 7: /a/b/**/*.key
        1 file excluded by line 8: *.log

      """
    expect run_command("list files --note 'Back in use, 2027' --restore a/b")
      == CommandResult { stdout }
  })
}

test "two requests' rules share a note, which a dry run shows" with scenarios {
  with_tool(() => {
    write_file("list", "*.tmp")
    write_file("files", "Music/a.mp3\nVideos/b.mp4\nc.txt\n")
    note = "Zoë's laptop is full: see #12, *not* urgent!"
    stdout = """
      Would change the list (dry run, nothing is saved):
        added line 2: # {note}
        added line 3: /Music/
        added line 4: /Videos/

      Music/ is now excluded (1 of 1 file changed)
        decided by line 3: /Music/

      Videos/ is now excluded (1 of 1 file changed)
        decided by line 4: /Videos/

      """
    expect run_command("list files --exclude Music --exclude Videos --dry-run --note \"{note}\"")
      == CommandResult { stdout }
    expect read_file("list") == "*.tmp"
  })
}

test "a reopened folder's rule gets its own note below an exception" with scenarios {
  with_tool(() => {
    write_file("list", "/a/**\n!*.md\n")
    write_file("files", "a/b/x.txt\na/b/y.txt\na/top.md\n")
    stdout = """
      Changed the list:
        added line 2: # For the audit
        added line 3: !/a/b/
        added line 5: # For the audit
        added line 6: /a/b/*
        added line 7: !/a/b/x.txt

      a/b/x.txt now syncs
        decided by line 7: !/a/b/x.txt
        reopened its parent a/b/

      """
    expect run_command("list files --sync a/b/x.txt --note 'For the audit'")
      == CommandResult { stdout }
    expect read_file("list")
      == "/a/**\n# For the audit\n!/a/b/\n!*.md\n# For the audit\n/a/b/*\n!/a/b/x.txt\n"
  })
}

test "a run that only removes lines, or changes nothing, writes no note" with scenarios {
  with_tool(() => {
    write_file("list", "# Put away in 2019\n/old/\n*.tmp\n")
    write_file("files", "old/x.txt\na.tmp\n")
    stdout = """
      Changed the list:
        removed old line 2: /old/

      old/ now syncs (1 of 1 file changed)
        no rule matches it, so it syncs by default

      a.tmp is already excluded
        decided by line 2: *.tmp

      """
    arguments = "list files --sync old --exclude a.tmp --note 'Needed again'"
    expect run_command(arguments) == CommandResult { stdout }
    expect run_command(arguments).stdout.starts_with("The list needs no change.")
    expect read_file("list") == "# Put away in 2019\n*.tmp\n"
  })
}

test "no line of a pasted note becomes a rule" with scenarios {
  with_tool(() => {
    stdout = """
      Changed the list:
        added line 4: # Ann wrote:
        added line 5: # *.pdf
        added line 6: #  !*.key
        added line 7: /notes.txt

      notes.txt is now excluded
        decided by line 7: /notes.txt

      """
    expect run_command("list files -x notes.txt --note 'Ann wrote:\r\n*.pdf\n !*.key\n'")
      == CommandResult { stdout }
    expect read_file("list") == old_list + "# Ann wrote:\n# *.pdf\n#  !*.key\n/notes.txt\n"
  })
}

test "a note stays with its rule, in the middle of the list" with scenarios {
  with_tool(() => {
    write_file("list", "/photos/*.tmp\n*.iso\n")
    write_file("files", "photos/[raw]*/a.cr2\nphotos/r1/a.jpg\n")
    stdout = """
      Changed the list:
        added line 2: # Too big:
        added line 3: # *.jpg
        added line 4: /photos/\\[raw]\\*/

      photos/[raw]*/ is now excluded (1 of 1 file changed)
        decided by line 4: /photos/\\[raw]\\*/

      """
    expect run_command("list files --exclude 'photos/[raw]*' --note 'Too big:\n*.jpg'")
      == CommandResult { stdout }
    expect read_file("list") == "/photos/*.tmp\n# Too big:\n# *.jpg\n/photos/\\[raw]\\*/\n*.iso\n"
  })
}

test "a note is saved as it's given, but can't control the terminal" with scenarios {
  with_tool(() => {
    result = run_command("list files -x notes.txt '--note=-\u{1B}[2J '")
    expect result.stdout.contains("  added line 4: # -\u{FFFD}[2J \n")
    expect read_file("list") == old_list + "# -\u{1B}[2J \n/notes.txt\n"
  })
}

test "a blank note, a missing one or a second one is a bad command line" with scenarios {
  note = each("''", "'  '", "'\t\r\n'", "", "--dry-run", "one --note two", "one --note one")
  with_tool(() => {
    result = run_command("list files --exclude notes.txt --note {note}")
    expect result.exit_code == 2 and result.stdout == "" and result.stderr.contains("--note")
    expect read_file("list") == old_list
  })
}
