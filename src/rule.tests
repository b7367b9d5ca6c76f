import ./helpers { all_texts, rule_of, short_entries, short_lines }

test "a rule is confined to a path only if it can match nothing else" {
  folder = Entry.parse("a/b/")
  expect rule_of(each("a/b", "/a/b/", "!/a/b/*.o", "a/b/**/c", `/a/\b`)).is_confined_to(folder)
  expect not rule_of(each("b", "b/", "/a/b*", "/a/bc", "/a/", "*/b/c", "**/a/b"))
    .is_confined_to(folder)
  expect not rule_of("a").is_confined_to(Entry.parse("a"))
}

test "an exact rule matches its own path, and no other" {
  paths = ["a", "b/a", "*", "?", "[a]", `\a`, `a\`, "a ", "a  ", "a /", "!a", "#a", "**/a", "é"]
  for own in paths {
    exact = Rule.exactly(:excluded, Entry.parse(own))
    expect exact.is_confined_to(Entry.parse(own))
    expect exact.matches(Entry.parse(own))
    for other in paths.map(path => Entry.parse(path)) {
      if exact.matches(other) { expect other.bare_path() == Entry.parse(own).bare_path() }
    }
  }
}

test "no short rule that's confined to a path matches anything outside it" {
  top = Entry.parse(each("a", "a/", "a/a", "a/a/", "*/", "a /"))
  outside =
    short_entries().filter(entry => not top.covers(entry) and entry.bare_path() != top.bare_path())
  confined =
    short_lines().filter_map(line => Rule.parse(line)).filter(short => short.is_confined_to(top))
  expect not confined.is_empty()
  for short in confined {
    expect (short.text, outside.filter(entry => short.matches(entry))) == (short.text, [])
  }
}

test "a short rule can be canceled in any folder, even with an escaped or bracketed slash" {
  set_time_limit(120s)
  entries = short_entries()
  lines = short_lines() + all_texts(["a", "/", `\/`, "*", "**", "[a/]", "[!/]", "[/*]"], 5)
  for short in lines.filter_map(line => Rule.parse(line)) {
    for example in entries.filter(entry => short.matches(entry)) {
      for folder in example.parents() {
        exception = short.exception_within(folder, example)
        is_right = exception.effect is :synced
          and exception.matches(example)
          and exception.is_confined_to(folder)
        expect (short.text, is_right) == (short.text, true)
      }
    }
  }
}

test "a short rule may match in a folder just if some name there matches it" {
  set_time_limit(120s)
  folder = Entry.parse(each("a/", "a/a/", "*/"))
  exempt = each("", "a")
  names = all_texts(["a", " ", "!", "*", "?", "[", "]", `\`], 4).filter(name => name != exempt)
  children = names.map(name => Entry { path: "{folder.path}{name}/" })
  lines = all_texts(["a", "/", `\/`, "*", "**", "?", "[a/]", `\*`, " ", "!"], 4)
    + all_texts(["a/", "*/", "**/", "aa/"], 4)
  for short in lines.filter_map(line => Rule.parse(line)) {
    is_possible = children.any(child => short.matches(child))
    may_match = short.may_match_in(folder, name => name == exempt)

    // Brackets don't spell a name out, even if they only allow the one that's exempt.
    if is_possible or exempt == "" or not short.text.has('[') {
      expect (short.text, may_match) == (short.text, is_possible)
    }
  }
}

fn repeats(text: Str, folder: Str) -> Text {
  rule_of(text).repeated_within(Entry.parse(folder)).map(repeat => repeat.text).join(" ")
}

test "a rule is repeated in a folder with what's left of its pattern" {
  expect repeats(each("*.key", "**/*.key", "/a/**/*.key", "/**/a/**/*.key"), "a/b/")
    == "/a/b/**/*.key"
  expect repeats(each("a/b/x", "/*/b/x", "/?/[b/]/x", `/a\/b\/x`), "a/b/") == "/a/b/x"
  expect repeats("!out/", "a/b/") == "!/a/b/**/out/"
  expect repeats("**/b/x", "a/b/") == "/a/b/**/b/x /a/b/x"
  expect repeats("x", "[a]*/") == `/\[a]\*/**/x`
}

test "a rule that can't match in a folder isn't repeated there" {
  expect repeats(each("/c/*.key", "/a/", "/a/*", "/a/b/", "/a/bb/x", "/a/b//x"), "a/b/") == ""
}

test "a short rule's repeats match just what it does in the folder, and nothing outside" {
  set_time_limit(120s)
  folder = Entry.parse(each("a/", "a/a/", "*/", "a /aa/"))
  entries = short_entries() + ["a/a/a/a", "a/a/a/a/", "a/a/aa/a/a"].map(path => Entry { path })
  lines = short_lines()
    + all_texts(["a", "/", `\/`, "*", "**", "[a/]", "[!/]", `[\/*]`], 5)
    + all_texts(["a/", "*/", "**/", "aa/"], 6).map(line => line.trim_suffix("/"))
  for short in lines.filter_map(line => Rule.parse(line)) {
    repeated = short.repeated_within(folder)
    wrong = entries.filter(entry => {
      is_inside = folder.covers(entry) and entry != folder
      repeated.any(repeat => repeat.matches(entry)) != (is_inside and short.matches(entry))
    })

    expect (short.text, wrong) == (short.text, [])
    expect repeated.all(repeat => repeat.effect == short.effect and repeat.is_confined_to(folder))
  }
}
