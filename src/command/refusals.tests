// The whole command, on requests and files that it refuses.
import server/scenarios { read_file, run_command, write_file }
import ../main { error, not_listed, old_list, with_tool }

test "one refused request stops them all" with scenarios {
  with_tool(() => {
    expect run_command("list files -s archive -x note.txt") == error(1, "note.txt {not_listed}")
    expect run_command("list files -s archive -x archive")
      == error(1, "archive/ can't both sync and be excluded")
    expect read_file("list") == old_list
  })
}

test "each refusal says what's wrong" with scenarios {
  with_tool(() => {
    expect run_command("list files -s ../a") == error(1, "../a: the path can't have .. in it")
    expect run_command("list files --allow-missing -x notes.txt/a")
      == error(1, "notes.txt is a file in the inventory, and not a folder")

    conflict = run_command("list files -x archive -s archive/2019")
    expect conflict.exit_code == 1
    expect conflict.stderr.contains("archive/2019/ can't sync while archive/ is excluded")

    broken = run_command("list files --allow-missing -x 'a\nb'")
    expect broken.exit_code == 1 and broken.stderr.contains("a path that has a line break")
    expect read_file("list") == old_list
  })
}

test "keeping one file of a folder to exclude is said to take a second run" with scenarios {
  with_tool(() => {
    write_file("list", "*.tmp\n")
    write_file("files", "docs/a.md\ndocs/b.md\n")
    message = "docs/a.md can't sync while docs/ is excluded (to keep only that, exclude the folder "
      + "first, and sync it in a second run)"
    expect run_command("list files --exclude docs --sync docs/a.md") == error(1, message)
    expect read_file("list") == "*.tmp\n"
  })
}

test "a restore is refused for a file, or under another kind of request" with scenarios {
  with_tool(() => {
    expect run_command("list files --restore notes.txt")
      == error(1, "notes.txt is a file in the inventory, and not a folder")
    expect run_command("list files --sync archive --restore archive/2019")
      == error(1, "archive/2019/ can't be restored while archive/ is given to --sync")
    expect run_command("list files -r archive -x archive")
      == error(1, "archive/ can't be restored while archive/ is given to --exclude")
    expect read_file("list") == old_list
  })
}

test "input that can't be used is reported" with scenarios {
  with_tool(() => {
    write_file("latin1", concat(["a\n", [0xE9]]))
    expect run_command("latin1 files -s archive") == error(2, "line 2 of the list isn't UTF-8")
    expect run_command("list latin1 -s a") == error(2, "line 2 of the inventory isn't UTF-8")
    expect run_command("list - -s a", input: "a\n../b\n")
      == error(2, "line 2 of the inventory: the path can't have .. in it")
    expect run_command("files ./files -x archive")
      == error(2, "the list and the inventory are the same file")
    for arguments in ["typo files", "typo files -n", "list typo"] {
      expect run_command("{arguments} -x notes.txt") == error(2, "\"typo\": no such file or folder")
    }

    expect run_command("list files").exit_code == 2
    expect read_file("list") == old_list and read_file("typo") is none
  })
}

test "an inventory that mixes its endings is refused, and not misread" with scenarios {
  // In each, a file in a/ would start to sync if its name were misread.
  (listing, message) = each(
    (
      "a/x\na/Icon\r\n",
      "a carriage return could be part of the name or of the line's ending (use find -print0, or "
        + "end every line alike)",
    ),
    ("a/x\0a/private.md\n", "the paths before it end in NUL bytes, so this one has to as well"),
  )
  with_tool(() => {
    list = "/a/\n!Icon?\n!*.md\n"
    write_file("list", list)
    expect run_command("list - --sync a/x", input: listing)
      == error(2, "line 2 of the inventory: {message}")
    expect read_file("list") == list
  })
}

test "a list with a line of UTF-16 is refused" with scenarios {
  with_tool(() => {
    list = old_list + "*\0.\0o\0\r\0\n\0"  // As Windows PowerShell's >> adds *.o to it.
    write_file("list", list)
    for requests in ["-s notes.txt", "-s archive", "-n -s archive"] {
      expect run_command("list files {requests}")
        == error(2, "line 4 of the list has a NUL byte (was it saved as UTF-16?)")
    }

    expect read_file("list") == list
  })
}
