import ./helpers { all_texts }

test "a path has one spelling" {
  expect Entry.parse(each("a/b", "./a/b", "a//b", "a/./b")).path == "a/b"
  expect Entry.parse(each("a/", "./a//", "a/.")).path == "a/"
  expect Entry.parse(" a /..b ").path == " a /..b "
}

test "however a path is spelled, its names are kept byte for byte" {
  names = all_texts(["a", "A", ".", " ", `\`, "\r", "é"], 2).filter(name => name is not "." | "..")
  start = each("", "./", ".//./")
  separator = each("/", "//", "/./")
  (end, slash) = each(("", ""), ("/", "/"), ("//", "/"), ("/.", "/"), ("/./", "/"))
  for outer in names {
    for inner in names {
      expect Entry.parse("{start}{outer}{separator}{inner}{end}").path == "{outer}/{inner}{slash}"
    }
  }
}

test "a path has to be inside the synced folder" {
  expect Entry.parse("/a") fails PathProblem.absolute
  expect Entry.parse(each("..", "a/../b")) fails PathProblem.goes_up
  expect Entry.parse(each("", ".", "./")) fails PathProblem.top
}

test "a folder covers what's in it, and not a name that only starts the same" {
  expect Entry.parse("a/").covers(Entry.parse(each("a/", "a/b", "a/b/c/")))
  expect not Entry.parse("a/").covers(Entry.parse(each("a", "ab/c")))
  expect not Entry.parse("a").covers(Entry.parse("ab"))
}

test "parents come outermost first" {
  expect Entry.parse(each("a/b/c", "a/b/c/")).parents().map(folder => folder.path) == ["a/", "a/b/"]
  expect Entry.parse("a/").parents().is_empty()
}
