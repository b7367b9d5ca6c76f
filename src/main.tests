// These tests run the real main on a simulated machine. They cover plain runs, the command line
// and saving. Each other subject has a file in command/, which uses the helpers here.
import random
import server/scenarios {
  CommandResult, check_all_or_nothing, check_concurrent, read_file, run_command, write_file,
}
import shlex
import ./cases { Case, random_case }
import ./report_model { expect_true_report }

pub const old_list = "# Old work\n/archive/\n*.tmp\n"
const files = "archive/2019/tax.pdf\narchive/2020/tax.pdf\nnotes.txt\n"

pub const not_listed = "isn't in the inventory (if it's an empty folder or doesn't exist yet, pass "
  + "--allow-missing, and end a folder with a slash)"

pub fn with_tool(scene: fn()) {
  scenarios.run(main, autostart: false, files: [("list", old_list), ("files", files)], scene)
}

pub fn error(exit_code: u8, message: Str) -> CommandResult {
  CommandResult { exit_code, stderr: "syncedit: {message}\n" }
}

test "the list is edited in place, and each request is explained in order" with scenarios {
  with_tool(() => {
    stdout = """
      Changed the list:
        narrowed line 2: /archive/* (was /archive/)
        added line 3: !/archive/2019/
        added line 5: /notes.txt

      notes.txt is now excluded
        decided by line 5: /notes.txt

      archive/2019/ now syncs (1 of 1 file changed)
        decided by line 3: !/archive/2019/
        reopened its parent archive/

      """
    expect run_command("list files -x notes.txt --sync archive/2019") == CommandResult { stdout }
    expect read_file("list") == "# Old work\n/archive/*\n!/archive/2019/\n*.tmp\n/notes.txt\n"
  })
}

test "the inventory can be piped in from find -print0" with scenarios {
  with_tool(() => {
    write_file("list", "*.log\n!/a.log\nold/\n")
    stdout = """
      Changed the list:
        removed old line 2: !/a.log

      a.log is now excluded
        decided by line 1: *.log

      old/x is already excluded
        hidden inside old/, which is excluded by line 2: old/

      """
    expect run_command("list - --exclude a.log --exclude old/x", input: "./a.log\0./old/x\0")
      == CommandResult { stdout }
    expect read_file("list") == "*.log\nold/\n"
  })
}

test "an empty folder that starts to sync is opened to later files" with scenarios {
  with_tool(() => {
    write_file("list", "*\n*.key\n")
    write_file("files", "inbox/\nz\n")
    stdout = """
      Changed the list:
        added line 2: !/inbox/
        added line 3: !/inbox/**

      inbox/ now syncs (0 of 0 files changed)
        decided by line 2: !/inbox/

      """
    expect run_command("list files --sync inbox") == CommandResult { stdout }
    expect read_file("list") == "*\n!/inbox/\n!/inbox/**\n*.key\n"
  })
}

test "a dry run saves nothing" with scenarios {
  with_tool(() => {
    result = run_command("list - -n --sync archive", input: files)
    expect result.exit_code == 0 and result.stdout.starts_with("Would change the list")
    expect read_file("list") == old_list
  })
}

test "a flag can be given twice" with scenarios {
  with_tool(() => {
    expect run_command("list files -s archive -n -n --allow-missing --allow-missing").exit_code == 0
  })
}

test "the help explains missing paths, restoring and notes" with scenarios {
  with_tool(() => {
    help = run_command("--help").stdout
    unwrapped = help.replace("\n", " ")
    expect unwrapped.contains("isn't in INVENTORY is taken as a file unless it ends in a slash")
    expect help.contains("-r, --restore FOLDER") and unwrapped.contains("without the blanket rules")
    expect help.contains("--note TEXT") and help.contains("above each group of rules")
  })
}

fn command_line(case: Case) -> Text {
  var words: List<Text> = ["list", "files"]
  for (path, aim) in case.arguments {
    words.push(match aim {
      :synced => "--sync"
      :excluded => "--exclude"
      :restored => "--restore"
    })

    words.push(path)
  }

  if case.allow_missing { words.push("--allow-missing") }
  shlex.join(words)
}

test "random commands save what was asked, and report what was saved" with scenarios {
  set_time_limit(120s)
  seed = each(0..4)
  may_restore = each(false, true)
  with_tool(() => {
    var rng = random.new(seed)
    for _ in 0..100 {
      case = random_case(edit rng, may_restore) else continue
      write_file("list", case.list)
      write_file("files", case.inventory)
      preview = run_command("{command_line(case)} --dry-run")
      expect preview.exit_code == 0 and read_file("list") == case.list

      result = run_command(command_line(case))
      saved = read_file("list") else panic("the list is gone")
      expect result.exit_code == 0 and result.stderr == ""
      expect case.excluded_by(saved) == case.to_exclude()
      expect case.lost_lines(saved) == []
      expect (saved == case.list) == (case.excluded_by(case.list) == case.to_exclude())
      expect_true_report(result.stdout, case, saved)
      expect preview.stdout == result.stdout.replace(
        "Changed the list",
        "Would change the list (dry run, nothing is saved)",
      )
    }
  })
}

test "whatever fails, the list is the old one or the new one" with scenarios {
  with_tool(() => check_all_or_nothing("list files --sync archive/2019"))
}

table Concurrent | arguments: Str {
  sync           | "list files --sync archive/2019"
  exclude        | "list files --exclude notes.txt"
  restore        | "list files --restore archive/2020"
  dry_run        | "list files --dry-run --sync archive/2020"
}

test "two commands at once act as if one ran after the other" (
  first: Concurrent,
  second: Concurrent,
) with scenarios {
  with_tool(() => check_concurrent(first.arguments, second.arguments))
}
