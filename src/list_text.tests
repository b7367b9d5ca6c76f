test "only a line's ending and the list's byte order mark are left out" {
  expect lines_of("\u{FEFF}\u{FEFF}a \r\n\nb\r\r\nc") == ["\u{FEFF}a ", "", "b\r", "c"]
}

test "a line is read with its own byte order mark and carriage return" {
  rules = read_lines(["\u{FEFF}a", "b\r", "c\r"])
  expect verdict(rules, Entry.parse(each("\u{FEFF}a", "b\r", "c\r"))) is :ignored
  expect verdict(rules, Entry.parse(each("a", "b", "c"))) is :unmatched
}
