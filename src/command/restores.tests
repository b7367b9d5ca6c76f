// The whole command, with --restore.
import server/scenarios { CommandResult, read_file, run_command, write_file }
import ../main { with_tool }

test "a buried project is restored without what the ordinary rules exclude" with scenarios {
  with_tool(() => {
    ordinary = "# junk\n.DS_Store\nnode_modules/\n.env\n*.key\n!public.key\n"
    write_file("list", ordinary + "/Projects/\n")
    write_file(
      "files",
      """
        Projects/site/index.html
        Projects/site/src/app.js
        Projects/site/.env
        Projects/site/deploy.key
        Projects/site/public.key
        Projects/site/node_modules/a/i.js
        Projects/site/node_modules/b/i.key
        Projects/old/notes.txt
        notes.txt
        """,
    )
    first = """
      Changed the list:
        narrowed line 7: /Projects/* (was /Projects/)
        added line 8: !/Projects/site/

      Projects/site/ is now restored (3 of 7 files changed)
        decided by line 8: !/Projects/site/
        reopened its parent Projects/
        2 files excluded by line 3: node_modules/
        1 file excluded by line 4: .env
        1 file excluded by line 5: *.key

      """
    expect run_command("list files --restore Projects/site") == CommandResult { stdout: first }

    again = """
      The list needs no change.

      Projects/site/ is already restored
        decided by line 8: !/Projects/site/
        2 files excluded by line 3: node_modules/
        1 file excluded by line 4: .env
        1 file excluded by line 5: *.key

      """
    expect run_command("list files -r Projects/site/") == CommandResult { stdout: again }
    expect read_file("list") == ordinary + "/Projects/*\n!/Projects/site/\n"
  })
}

test "repeated rules keep a later key out of a restored folder" with scenarios {
  with_tool(() => {
    write_file("list", "*.key\n!public.key\n/other/*.log\n/a/**\n*.tmp\n")
    write_file("files", "a/b/x.txt\na/b/y.tmp\na/c.txt\n")
    first = """
      Changed the list:
        added line 5: !/a/b/
        added line 6: !/a/b/**
        added line 7: /a/b/**/*.key
        added line 8: !/a/b/**/public.key

      a/b/ is now restored (1 of 2 files changed)
        decided by line 5: !/a/b/
        1 file excluded by line 9: *.tmp

      """
    expect run_command("list files --restore a/b") == CommandResult { stdout: first }

    input = "a/b/x.txt\na/b/new.key\na/b/d/new.key\na/b/d/public.key\na/b/d/new.txt\na/c.txt\n"
    later = """
      The list needs no change.

      a/b/ is already restored
        decided by line 5: !/a/b/
        2 files excluded by line 7: /a/b/**/*.key

      """
    expect run_command("list - --restore a/b", input: input) == CommandResult { stdout: later }
  })
}

test "a rule that takes two lines to repeat has a count for each" with scenarios {
  with_tool(() => {
    write_file("list", "**/b/x\n/a/**\n")
    write_file("files", "a/b/x\na/b/y\na/b/c/b/x\na/z\n")
    stdout = """
      Changed the list:
        added line 3: !/a/b/
        added line 4: !/a/b/**
        added line 5: /a/b/**/b/x
        added line 6: /a/b/x

      a/b/ is now restored (1 of 3 files changed)
        decided by line 3: !/a/b/
        1 file excluded by line 5: /a/b/**/b/x
        1 file excluded by line 6: /a/b/x

      """
    expect run_command("list files --restore a/b") == CommandResult { stdout }
    expect read_file("list") == "**/b/x\n/a/**\n!/a/b/\n!/a/b/**\n/a/b/**/b/x\n/a/b/x\n"
  })
}

test "a request inside a restored folder wins, and is in its counts" with scenarios {
  with_tool(() => {
    list = "*.key\n.env\n/site/*\n!/site/index.html\n"
    write_file("list", list)
    write_file("files", "site/index.html\nsite/.env\nsite/a.key\nsite/app.js\nsite/big.iso\n")
    stdout = """
      Would change the list (dry run, nothing is saved):
        removed old line 3: /site/*
        added line 3: !/site/.env
        added line 5: /site/big.iso

      site/ is now restored (2 of 5 files changed)
        no rule matches it, so it syncs by default
        1 file excluded by line 1: *.key
        1 file excluded by line 5: /site/big.iso

      site/.env now syncs
        decided by line 3: !/site/.env

      site/big.iso is already excluded
        decided by line 5: /site/big.iso

      """
    arguments = "list files --restore site --sync site/.env --exclude site/big.iso --dry-run"
    expect run_command(arguments) == CommandResult { stdout }
    expect read_file("list") == list
  })
}

test "a request in a restored folder only reopens what ordinary rules exclude" with scenarios {
  with_tool(() => {
    write_file("list", "out/\n/a/\n")
    write_file("files", "a/src/m.c\na/src/out/x\na/src/out/y\n")
    stdout = """
      Changed the list:
        removed old line 2: /a/
        added line 2: !/a/src/out/
        added line 3: /a/src/out/*
        added line 4: !/a/src/out/x

      a/ is now restored (2 of 3 files changed)
        no rule matches it, so it syncs by default
        1 file excluded by line 3: /a/src/out/*

      a/src/out/x now syncs
        decided by line 4: !/a/src/out/x
        reopened its parent a/src/out/

      """
    expect run_command("list files --restore a --sync a/src/out/x") == CommandResult { stdout }
    expect read_file("list") == "out/\n!/a/src/out/\n/a/src/out/*\n!/a/src/out/x\n"
  })
}

test "an inner restore does without a rule that the outer one repeats" with scenarios {
  with_tool(() => {
    write_file("list", "**/app/cache/*\n*\n")
    write_file("files", "app/main.js\napp/cache/x\napp/cache/old/app/cache/y\n")
    stdout = """
      Changed the list:
        added line 3: !/app/
        added line 4: !/app/**
        added line 5: /app/**/app/cache/*
        added line 6: !/app/cache/**

      app/ is now restored (3 of 3 files changed)
        decided by line 3: !/app/

      app/cache/ is now restored (2 of 2 files changed)
        decided by line 4: !/app/**

      """
    expect run_command("list files --restore app --restore app/cache") == CommandResult { stdout }
    expect read_file("list")
      == "**/app/cache/*\n*\n!/app/\n!/app/**\n/app/**/app/cache/*\n!/app/cache/**\n"
  })
}

test "the outer folder's blanket rule can be ordinary for an inner restore" with scenarios {
  with_tool(() => {
    write_file("list", "**/a/*\n")
    write_file("files", "a/y\na/b/z\na/b/a/x\n")
    stdout = """
      Changed the list:
        added line 2: !/a/**
        added line 3: /a/b/**/a/*

      a/ is now restored (2 of 3 files changed)
        no rule matches it, so it syncs by default
        1 file excluded by line 3: /a/b/**/a/*

      a/b/ is now restored (1 of 2 files changed)
        decided by line 2: !/a/**
        1 file excluded by line 3: /a/b/**/a/*

      """
    expect run_command("list files --restore a --restore a/b") == CommandResult { stdout }
    expect read_file("list") == "**/a/*\n!/a/**\n/a/b/**/a/*\n"
  })
}
