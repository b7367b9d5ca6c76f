import glob
import ../helpers { as_lines, planned }

test "a restore takes away the rules for just its folder, and leaves the ordinary ones" {
  expect planned("*.key /a/ /a/* /a/x a/** z", "a/x a/y a/z.key", "~a") == "*.key /a/x z"
  expect planned("*.key /a/ z", "a/b/x.key a/c", "~a/b") == "*.key /a/* !/a/b/ z"
  expect planned("build/", "site/build/x/build/y", "~site/build") == "build/ !/site/build/"
}

test "a blanket rule that stays is overridden, and the ordinary rules above it are repeated" {
  expect planned("*.key /a/**", "a/b/x", "~a/b") == "*.key /a/** !/a/b/ !/a/b/** /a/b/**/*.key"
  expect planned("#c /b/x /a/x !*.md * *.o", "a/y", "~a")
    == "#c /b/x /a/x !*.md * !/a/ !/a/** /a/x !/a/**/*.md *.o"
}

test "one override serves for all of a folder's blanket rules" {
  expect planned("* x /*/* y /a/*", "a/z", "~a") == "* !/a/ x /*/* !/a/** /a/**/x y"
}

test "a blanket rule that matches nothing today is overridden, and not removed" {
  expect planned("*.key /a/ /a/*", "a/", "~a") == "*.key /a/* !/a/** /a/**/*.key"
}

test "a folder that's as restoring would leave it keeps its blanket rule" {
  expect planned("*.key /a/* !/a/x", "a/x a/y.key b", "~a -b") == "*.key /a/* !/a/x /b"
  expect planned("/a/*", "a/", "~a") == "/a/*"
}

test "a restore inside another only adds an override for a blanket rule of its own" {
  expect planned("*.key *", "a/b/x", "~a/b ~a") == "*.key * !/a/ !/a/** /a/**/*.key"
  expect planned("*.key * /*/b/*", "a/b/x", "~a/b ~a")
    == "*.key * !/a/ !/a/** /a/**/*.key /*/b/* !/a/b/** /a/b/**/*.key"
}

test "the inner of two restored folders says which rules are ordinary" {
  expect planned("**/a/*", "a/b/a/x", "~a ~a/b") == "**/a/* !/a/** /a/b/**/a/*"
}

test "a repeat of the inner folder's blanket rule is overridden, even if it matches nothing today" {
  files = "app/main.js app/cache/x" + each("", " app/cache/old/app/cache/y")
  edited = planned("**/app/cache/* *", files, "~app ~app/cache")
  expect edited == "**/app/cache/* * !/app/ !/app/** /app/**/app/cache/* !/app/cache/**"

  rules = glob.parse_gitignore(as_lines(edited))
  expect not rules.ignores("app/cache/old/app/cache/y", false)
  expect rules.ignores("app/z/app/cache/y", false)
}

test "a restore edits nothing if only the requests inside it have something to change" {
  expect planned("x /a/* !/a/y", "a/x a/y", "~a +a/x") == "x /a/* !/a/x !/a/y"
  expect planned("/a/* !/a/y", "a/x a/y", "~a -a/x") == "/a/* !/a/y"
  expect planned("**/a/* !*/", "a/b/a/x c", "~a ~a/b -c") == "**/a/* !*/ /c"
}
