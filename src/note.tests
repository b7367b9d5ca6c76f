test "a note is a comment, with its text as it's given" {
  text = each("Tax audit", "  spaced  ", "# a", "!*", "a\\", "a\tb", "\u{FEFF}a", "a\u{2028}b")
  expect Note(text).comments == ["# " + text]
}

test "each line of a note is a comment of its own" {
  ending = each("\n", "\r\n", "\r")
  expect Note("a{ending}*").comments == ["# a", "# *"]
  expect Note("a{ending}").comments == ["# a"]
  expect Note("{ending}a{ending}{ending}b{ending}").comments == ["# ", "# a", "# ", "# b"]
}
