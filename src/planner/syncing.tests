import glob
import ../helpers { as_lines, planned }

test "an exclusion of just that file is removed, and a wider one is overridden" {
  expect planned("#why /a.log z", "a.log", "+a.log") == "#why z"
  expect planned("*.log z", "a.log", "+a.log") == "*.log !/a.log z"
  expect planned("*.log /a.log z", "a.log b.log", "+b.log +a.log") == "*.log !/a.log !/b.log z"
}

test "a wider rule is canceled inside a folder to sync, with one exception for all its files" {
  expect planned("*.tmp *.key", "a/x.tmp a/b/y.tmp z.tmp", "+a") == "*.tmp !/a/**/*.tmp *.key"
  expect planned("out/", "a/out/x", "+a") == "out/ !/a/**/out/"
  expect planned("/*/*/*.o", "a/b/x.o", "+a") == "/*/*/*.o !/a/*/*.o"
  expect planned("/a/**", "a/b/c/x a/y", "+a/b") == "/a/** !/a/b/ !/a/b/**"
  expect planned("*/[x/]b", "a/xb", "+a") == "*/[x/]b !/a/[x/]b"
}

test "a later file stays excluded, unless an exception below its rule matches it too" {
  (list, is_excluded) = each(
    ("*.key *.tmp", true),
    ("/a/** *.key", true),
    ("*.key /a/**", false),  // Only existing files are protected.
  )
  edited = as_lines(planned(list, "a/b/x.tmp", "+a/b"))
  expect glob.parse_gitignore(edited).ignores("a/b/later.key", false) == is_excluded
}

test "the keys in a folder to sync go with it, unless they're kept out as README.md says" {
  edited = as_lines(planned("*.key", "a/old.key a/x", "+a"))
  key = each("a/old.key", "a/later.key")
  expect not glob.parse_gitignore(edited).ignores(key, false)
  expect glob.parse_gitignore("{edited}\n*.key").ignores(key, false)
  expect planned("*.key", "a/old.key a/x", "+a -a/old.key") == "*.key"
}

test "a rule that's only about a folder to sync is removed if it's in the way" {
  expect planned("/a/ /a/*.tmp /a/*.key /a/b", "a/x.tmp a/b/c", "+a") == "/a/*.key"
}

test "something can stay out of a folder to sync" {
  expect planned("/a/", "a/x a/y", "+a -a/y") == "/a/y"
  expect planned("/a/ *.tmp", "a/x a/y.tmp", "+a -a/y.tmp") == "*.tmp"
  expect planned("*.tmp z", "a/x.tmp a/y.tmp", "+a -a/y.tmp") == "*.tmp !/a/**/*.tmp /a/y.tmp z"
}

test "a request inside a folder to sync adds nothing" {
  expect planned("/a/", "a/x a/y", "+a/x +a") == ""
}

test "an empty folder that starts to sync can take files" {
  expect planned("* *.key", "a/", "+a") == "* !/a/ !/a/** *.key"
  expect planned("a/ *.key", "a/", "+a") == "a/ !/a/ *.key"
}
