import glob
import ./helpers { rule_of }

fn deciding_rule(list: Str, path: Str) -> Text? {
  RuleList.parse(list).decider(Entry.parse(path))?.rule.text
}

test "the last matching rule wins" {
  expect deciding_rule("*.log\n!keep.log\n", "a/keep.log") == "!keep.log"
  expect deciding_rule("!keep.log\n*.log\n", "a/keep.log") == "*.log"
  expect deciding_rule("*.log\n#a\n", "#a") is none
}

test "an excluded folder hides everything inside it" {
  expect deciding_rule("a/\nb/\n!keep\n", "a/b/keep") == "a/"
  expect deciding_rule("a/\n", "a") is none
}

test "a note goes once above each group of added or narrowed lines" {
  original = RuleList.parse("/a/\n/gone\n/b/\n# why\n/c/\nz\n")
  var list = copy original
  list.rewrite(4, rule_of("/c/*"))
  list.rewrite(2, rule_of("/b/*"))
  list.remove(1)
  list.insert(1, rule_of("x"))
  list.insert(6, rule_of("y"))
  expect list.with_note(Note("why"), original).text()
    == "/a/\n# why\nx\n/b/*\n# why\n# why\n/c/*\nz\n# why\ny\n"
}

test "a removal gets no note" {
  original = RuleList.parse("a\nb\nc")
  var list = copy original
  list.remove(each(0..3))
  expect list.with_note(Note("why"), original).text() == list.text()
}

test "a note has the list's line ending, and comes after its byte order mark" {
  original = RuleList.parse("\u{FEFF}/a/\r\nz")
  var list = copy original
  list.rewrite(0, rule_of("/a/*"))
  list.insert(2, rule_of("x"))
  expect list.with_note(Note("one\ntwo"), original).text()
    == "\u{FEFF}# one\r\n# two\r\n/a/*\r\nz\r\n# one\r\n# two\r\nx\r\n"
}

table Piece       | text: Str {
  name            | "a"
  slash           | "/"
  star            | "*"
  bang            | "!"
  hash            | "#"
  space           | " "
  backslash       | "\\"
  bracket         | "["
  newline         | "\n"
  carriage_return | "\r"
  mark            | "\u{FEFF}"
}

test "any list is written back as it was read" (pieces: List<Piece>) {
  text = pieces.map(piece => piece.text).join("")
  expect RuleList.parse(text).text() == text
}

test "any list means what it does to the library's gitignore reader" (pieces: List<Piece>) {
  text = pieces.map(piece => piece.text).join("")
  list = RuleList.parse(text)
  reference = glob.parse_gitignore(text)
  for path in ["a", "a/", "a/a", "aa/a/", "!a", "!", "#", "a ", " ", "a\\", "a\r", "*", "["] {
    expect (list.state(Entry.parse(path)) is :excluded) == reference.ignores(path, false)
  }
}
