import ./helpers { all_texts, goal_of, short_entries, short_lines }

// The lists here have spaces between their lines.
fn keeps_lines(before: Str, after: Str, wishes: Str) -> Bool {
  check(before.words().list(), after.words().list(), goal_of("a/out/x.tmp a/y b", wishes))
}

test "a line that matches nothing today has to stay, even inside a request" {
  line = each("/gone", "*.none", "/a/gone", "/a/*.key", "!/a/gone", "#/a/", "/a/[")
  expect keeps_lines("/a/ {line}", line, "+a")
  expect not keeps_lines("/a/ {line}", "", "+a")
}

test "a wide rule has to stay, though all that it matches today is requested" {
  expect not keeps_lines(each("*.tmp", "out/", "a", "a/", "/a*", "/?/", "/[a]/y", "**/y"), "", "+a")
  expect not keeps_lines(each("/a/out/*.tmp", "/a/**/x.tmp"), "", "+a/out/x.tmp")
  expect not keeps_lines("out/", "/a/out/*", "+a/out/x.tmp")
  expect not keeps_lines(each("!b", "!/b*"), "/b", "-b")
}

test "a rule for just a requested path may go, but only if it's in the way" {
  expect keeps_lines(each("/a", "/a/", "a/y", `/\a/y`, "/a/**/*.tmp"), "", "+a")
  expect keeps_lines("!/b", "", "-b")
  expect not keeps_lines("!/b", "", each("+b", "-a"))
  expect not keeps_lines("/b", "", each("-b", "+a"))
  expect not keeps_lines("/a/y", "", "+a -a/y")
}

test "a parent's rule may only give way to one that excludes all its contents" {
  expect keeps_lines("/a/", each("/a/*", "/a/**", "*"), "+a/y")
  expect not keeps_lines("/a/", each("", "/a/out/", "/a/*/", "/a/a*", "!/a/*", "/b/*"), "+a/y")
  expect not keeps_lines("/a/", "/a/*", each("+b", "-a/y"))
}

test "a restore may only lose its folder's own rule and blanket rules" {
  expect keeps_lines(each("/a/", "/a/*", "a/**", "/a/**/*"), "", "~a")
  expect not keeps_lines(each("a/", "*", "/a/y", "/a/*/", "/a/out/", "/a/out/*", "!/a/*"), "", "~a")
  expect not check(["/a/*"], [], goal_of("a/", "~a"))
}

test "lines keep their order and their repeats" {
  expect keeps_lines("p q p", each("p q p", "new p new q p new", "q p q p"), "+a")
  expect not keeps_lines("p q p", each("p q", "q p", "p p q", "q p p"), "+a")
  expect keeps_lines("/a/ p", "p /a/", "+a")
}

test "no short rule matches outside the path that it spells" {
  entries = short_entries()
  for line in short_lines() {
    top = spelled_path(line) else continue
    rule = read_lines([line])
    for entry in entries.filter(other => verdict(rule, other) is not :unmatched) {
      expect (line, "{entry.path}/".starts_with("{top.bare_path()}/")) == (line, true)
    }
  }
}

test "the check agrees with a plain search on all short lists" {
  lists = all_texts(["p ", "q ", "/a/ "], 4)
  for before in lists {
    for after in lists {
      var missing = before.words().filter(line => line != "/a/")
      for line in after.words() {
        if missing.first() == line { _ = missing.remove(0) }
      }

      expect keeps_lines(before, after, "+a") == missing.is_empty()
    }
  }
}
