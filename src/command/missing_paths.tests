// The whole command, on paths that aren't in the inventory.
import server/scenarios { CommandResult, read_file, run_command, write_file }
import ../main { error, not_listed, old_list, with_tool }

test "a path that doesn't exist yet can be excluded" with scenarios {
  with_tool(() => {
    expect run_command("list files --allow-missing --exclude cache/").exit_code == 0
    expect read_file("list") == old_list + "/cache/\n"
  })
}

test "a missing path is said to be taken as a file, and a slash makes it a folder" with scenarios {
  with_tool(() => {
    list = "# junk\n*.tmp\nbuild/\n"
    write_file("list", list)
    write_file("files", "site/index.html\n")
    expect run_command("list files --sync site/build") == error(1, "site/build {not_listed}")

    as_file = """
      The list needs no change.

      site/build already syncs
        no rule matches it, so it syncs by default
        taken as a file; if it's a folder, ask for site/build/ instead

      """
    expect run_command("list files --sync site/build --allow-missing")
      == CommandResult { stdout: as_file }
    expect read_file("list") == list

    as_folder = """
      Changed the list:
        added line 4: !/site/build/

      site/build/ now syncs (0 of 0 files changed)
        decided by line 4: !/site/build/

      """
    expect run_command("list files --sync site/build/ --allow-missing")
      == CommandResult { stdout: as_folder }
    expect read_file("list") == list + "!/site/build/\n"
  })
}

test "a missing path to exclude is said to be taken as a file too" with scenarios {
  with_tool(() => {
    list = "*\n!*/\n!*.md\n"
    write_file("list", list)
    write_file("files", "a.md\n")
    stdout = """
      The list needs no change.

      private is already excluded
        decided by line 1: *
        taken as a file; if it's a folder, ask for private/ instead

      """
    expect run_command("list files --exclude private --allow-missing") == CommandResult { stdout }
    expect read_file("list") == list

    expect run_command("list files --exclude private/ --allow-missing").exit_code == 0
    expect read_file("list") == "*\n!*/\n/private/\n!*.md\n"
  })
}

test "a dry run says what's taken as a file, last and in the summary's spelling" with scenarios {
  with_tool(() => {
    write_file("list", "/site/\n*.log\n")
    stdout = """
      Would change the list (dry run, nothing is saved):
        narrowed line 1: /site/* (was /site/)
        added line 2: !/site/new.txt

      site/new.txt now syncs
        decided by line 2: !/site/new.txt
        reopened its parent site/
        taken as a file; if it's a folder, ask for site/new.txt/ instead

      a.log is already excluded
        decided by line 3: *.log

      """
    arguments = "list - --sync ./site//new.txt --exclude a.log --allow-missing --dry-run"
    expect run_command(arguments, input: "site/index.html\na.log\n") == CommandResult { stdout }
  })
}

test "a missing path with another request inside it isn't taken as a file" with scenarios {
  with_tool(() => {
    write_file("list", "build/\n")
    write_file("files", "x\n")
    stdout = """
      Changed the list:
        added line 2: !/build/

      build/ now syncs (1 of 1 file changed)
        decided by line 2: !/build/

      build/a now syncs
        no rule matches it, so it syncs by default
        taken as a file; if it's a folder, ask for build/a/ instead

      """
    expect run_command("list files --sync build --sync build/a --allow-missing")
      == CommandResult { stdout }
  })
}

test "a path that's in the inventory is no guess, even with --allow-missing" with scenarios {
  with_tool(() => {
    write_file("list", "build/\n")
    write_file("files", "build\ndocs/a.md\n")
    stdout = """
      Changed the list:
        added line 2: /docs/

      build already syncs
        no rule matches it, so it syncs by default

      docs/ is now excluded (1 of 1 file changed)
        decided by line 2: /docs/

      """
    expect run_command("list files --sync build --exclude docs --allow-missing")
      == CommandResult { stdout }
  })
}

test "a missing path to restore is a folder, and no guess" with scenarios {
  with_tool(() => {
    write_file("list", "*.key\nbuild/\n")
    write_file("files", "site/index.html\n")
    expect run_command("list files --restore site/build") == error(1, "site/build/ {not_listed}")

    stdout = """
      Changed the list:
        added line 3: !/site/build/

      site/build/ is now restored (0 of 0 files changed)
        decided by line 3: !/site/build/

      """
    expect run_command("list files --restore site/build --allow-missing")
      == CommandResult { stdout }
  })
}
