import glob

fn deciding_rule(list: Str, path: Str) -> Text? {
  RuleList.parse(list).decider(Entry.parse(path))?.rule.text
}

test "the last matching rule wins" {
  expect deciding_rule("*.log\n!keep.log\n", "a/keep.log") == "!keep.log"
  expect deciding_rule("!keep.log\n*.log\n", "a/keep.log") == "*.log"
  expect deciding_rule("*.log\n#a\n", "#a") is none
}

test "an excluded folder hides everything inside it" {
  expect deciding_rule("a/\nb/\n!keep\n", "a/b/keep") == "a/"
  expect deciding_rule("a/\n", "a") is none
}

table Piece       | text: Str {
  name            | "a"
  slash           | "/"
  star            | "*"
  bang            | "!"
  hash            | "#"
  space           | " "
  backslash       | "\\"
  bracket         | "["
  newline         | "\n"
  carriage_return | "\r"
  mark            | "\u{FEFF}"
}

test "any list is written back as it was read" (pieces: List<Piece>) {
  text = pieces.map(piece => piece.text).join("")
  expect RuleList.parse(text).text() == text
}

test "any list means what it does to the library's gitignore reader" (pieces: List<Piece>) {
  text = pieces.map(piece => piece.text).join("")
  list = RuleList.parse(text)
  reference = glob.parse_gitignore(text)
  for path in ["a", "a/", "a/a", "aa/a/", "!a", "!", "#", "a ", " ", "a\\", "a\r", "*", "["] {
    expect (list.state(Entry.parse(path)) is :excluded) == reference.ignores(path, false)
  }
}
