// The whole command, on the examples under "Limits" in README.md, which these tests keep true.
import glob
import server/scenarios { read_file, run_command, write_file }
import ../helpers { as_lines }
import ../main { with_tool }

// The list after the runs. It and the files have spaces between their lines.
fn after_runs(list: Str, files: Str, runs: [Str]) -> Text {
  write_file("list", as_lines(list))
  write_file("files", as_lines(files))
  for requests in runs { expect run_command("list files {requests}").exit_code == 0 }
  saved = read_file("list") else panic("the list is gone")
  saved.lines().join(" ")
}

fn syncs(list: Str, file: Str) -> Bool {
  not glob.parse_gitignore(as_lines(list)).ignores(file, false)
}

test "rules that earlier runs wrote can count as ordinary" with scenarios {
  with_tool(() => {
    expect syncs(after_runs("*.key /a/", "a/k.key a/x", ["-s a", "-x a", "-r a"]), "a/k.key")
    expect not syncs(after_runs("/a/", "a/b/x a/b/y", ["-s a/b/x", "-r a"]), "a/b/y")
  })
}

test "a new rule only holds in a restored folder if it's below the override" with scenarios {
  with_tool(() => {
    list = after_runs("*.key /a/**", "a/b/x", ["-r a/b"])
    expect syncs("*.pem {list}", "a/b/k.pem") and not syncs("{list} *.pem", "a/b/k.pem")
  })
}

test "a folder can stay shut to later files" with scenarios {
  with_tool(() => {
    expect after_runs("/a/*", "a/", ["-s a", "-r a"]) == "/a/*"
    expect after_runs("*", "a/k.key", ["-s a -x a/k.key"]) == "* !/a/"
    expect not syncs(after_runs("/a/* *.key", "a/k.key", ["-r a -s a/k.key"]), "a/later")
  })
}

test "an inventory from outside the synced folder gives rules that miss" with scenarios {
  with_tool(() => {
    list = after_runs("", "tree/p/y", ["-x tree/p"])
    expect list == "/tree/p/" and syncs(list, "p/y")
  })
}
