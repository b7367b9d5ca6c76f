// The whole command, on paths whose parents have to be reopened.
import server/scenarios { CommandResult, read_file, run_command, write_file }
import ../main { with_tool }

test "a reopened folder's later files stay out, under exceptions above its rule" with scenarios {
  with_tool(() => {
    write_file("list", "*\n!*/\n!*.md\n/private/\n")
    write_file("files", "private/share.md\nprivate/id.key\n")
    stdout = """
      Changed the list:
        narrowed line 4: /private/* (was /private/)
        added line 5: !/private/share.md

      private/share.md now syncs
        decided by line 5: !/private/share.md
        reopened its parent private/

      """
    expect run_command("list files --sync private/share.md") == CommandResult { stdout }
    expect read_file("list") == "*\n!*/\n!*.md\n/private/*\n!/private/share.md\n"

    later = """
      The list needs no change.

      private/diary.md is already excluded
        decided by line 4: /private/*
        taken as a file; if it's a folder, ask for private/diary.md/ instead

      private/new/ is already excluded
        decided by line 4: /private/*

      """
    expect run_command(
      "list files --exclude private/diary.md --exclude private/new/ --allow-missing"
    ) == CommandResult { stdout: later }
  })
}

test "a folder that's reopened for a restore gets a rule for its contents" with scenarios {
  with_tool(() => {
    write_file("list", "*\n!*/\n!*.md\nprivate/\n")
    write_file("files", "private/pub/a.txt\nprivate/id.key\n")
    stdout = """
      Changed the list:
        added line 2: !/private/pub/**
        added line 6: !/private/
        added line 7: /private/*
        added line 8: !/private/pub/

      private/pub/ is now restored (1 of 1 file changed)
        decided by line 8: !/private/pub/
        reopened its parent private/

      """
    expect run_command("list files --restore private/pub") == CommandResult { stdout }
    expect read_file("list")
      == "*\n!/private/pub/**\n!*/\n!*.md\nprivate/\n!/private/\n/private/*\n!/private/pub/\n"
  })
}

test "a reopened folder's rule goes below an exception for later files" with scenarios {
  with_tool(() => {
    write_file("list", "/private/\n!*.md\n!/docs/*.pdf\n*.tmp\n")
    write_file("files", "private/a.txt\nprivate/b.txt\n")
    stdout = """
      Changed the list:
        removed old line 1: /private/
        added line 2: /private/*
        added line 3: !/private/a.txt

      private/a.txt now syncs
        decided by line 3: !/private/a.txt
        reopened its parent private/

      """
    expect run_command("list files --sync private/a.txt") == CommandResult { stdout }
    expect read_file("list") == "!*.md\n/private/*\n!/private/a.txt\n!/docs/*.pdf\n*.tmp\n"
  })
}

test "an exception moves that rule even if a later rule cancels it" with scenarios {
  with_tool(() => {
    write_file("list", "/a/\n!*.md\n*.md\n")
    write_file("files", "a/x\na/y\n")
    stdout = """
      Changed the list:
        removed old line 1: /a/
        added line 2: /a/*
        added line 3: !/a/x

      a/x now syncs
        decided by line 3: !/a/x
        reopened its parent a/

      """
    expect run_command("list files --sync a/x") == CommandResult { stdout }
    expect read_file("list") == "!*.md\n/a/*\n!/a/x\n*.md\n"
  })
}

test "an exception for nothing else in a reopened folder moves nothing" with scenarios {
  with_tool(() => {
    write_file("list", "/private/\n!/private/a.txt\n!/private/old/x.md\n!/docs/*.md\n")
    write_file("files", "private/a.txt\nprivate/b.txt\n")
    stdout = """
      Changed the list:
        narrowed line 1: /private/* (was /private/)

      private/a.txt now syncs
        decided by line 2: !/private/a.txt
        reopened its parent private/

      """
    expect run_command("list files --sync private/a.txt") == CommandResult { stdout }
    expect read_file("list") == "/private/*\n!/private/a.txt\n!/private/old/x.md\n!/docs/*.md\n"
  })
}

test "a folder that's reopened inside a restored one stays private too" with scenarios {
  with_tool(() => {
    write_file("list", "secrets/\n!*.md\n/site/\n")
    write_file("files", "site/app.js\nsite/secrets/public.pem\nsite/secrets/id.key\n")
    stdout = """
      Changed the list:
        removed old line 3: /site/
        added line 2: !/site/secrets/
        added line 4: /site/secrets/*
        added line 5: !/site/secrets/public.pem

      site/ is now restored (2 of 3 files changed)
        no rule matches it, so it syncs by default
        1 file excluded by line 4: /site/secrets/*

      site/secrets/public.pem now syncs
        decided by line 5: !/site/secrets/public.pem
        reopened its parent site/secrets/

      """
    expect run_command("list files --restore site --sync site/secrets/public.pem")
      == CommandResult { stdout }
    expect read_file("list")
      == "secrets/\n!/site/secrets/\n!*.md\n/site/secrets/*\n!/site/secrets/public.pem\n"
  })
}
