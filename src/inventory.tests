fn paths(entries: [Entry]) -> List<Text> { entries.map(entry => entry.path) }

test "folders are inferred, and repeats and blank lines are dropped" {
  text = ".\n./z\n./a\n./a/b/c\n\nz\nempty/"
  inventory = Inventory.parse(text.replace("\n", each("\n", "\r\n")))
  expect paths(inventory.entries) == ["a/", "a/b/", "a/b/c", "empty/", "z"]
  expect Inventory.parse("").entries.is_empty()
  expect paths(Inventory.parse("\u{FEFF}a\n").entries) == ["a"]
}

test "names that end in NUL bytes may have line breaks" {
  expect paths(Inventory.parse("a\nb\0Icon\r\0").entries) == ["Icon\r", "a\nb"]
}

test "however the paths are ended, each is read as it was meant or the inventory is refused" {
  ending = each("\n", "\r\n", "\0")
  name = each("b", "b ", "b\r", "b\r\r", "b\rc", "\u{FEFF}b")
  last_ending = each(ending, "\n", "\r\n")

  // These two have the same bytes as another name with the first path's ending.
  if ending == "\n" and last_ending == "\r\n" { return }
  if ending == "\r\n" and last_ending == "\n" and name.ends_with("\r") { return }

  text = "a{ending}{name}{last_ending}"
  if last_ending != ending or (ending == "\n" and name.ends_with("\r")) {
    expect Inventory.parse(text) fails BadLine { .. }
  } else {
    expect paths(Inventory.parse(text).entries) == ["a", name]
  }
}

test "an ending that a shell has cut short or added to isn't a mix" {
  text = each("a\r\nb", "a\r\nb\r", "a\r\nb\r\n\n", "a\0b")
  expect paths(Inventory.parse(text).entries) == ["a", "b"]

  // This newline reads as one more file, which no request can name or cover.
  expect paths(Inventory.parse("a\0b\0\n").entries) == ["\n", "a", "b"]
}

test "a bad path is reported with its line" {
  expect Inventory.parse("a\n\n/b\n") fails BadLine { number: 3, problem: :bad_path(:absolute) }
}

test "a folder's contents are found among names that sort close to it" {
  inventory = Inventory.parse("a.txt\na/x\na-b/y\na/d/e\na0\n")
  folder = Entry.parse("a/")
  expect paths(inventory.covered_by(folder)) == ["a/", "a/d/", "a/d/e", "a/x"]
  expect inventory.has(folder) and not inventory.has(Entry.parse(each("a", "a0/", "b")))
}
