import glob
import ./helpers { as_lines, goal_of, planned_text }
import ./inventory { Inventory }

// The lists here have spaces between their lines.
fn planned(list: Str, files: Str, wishes: Str) -> Text {
  planned_text(as_lines(list), goal_of(files, wishes)).lines().join(" ")
}

test "an exclusion goes beside the rules for the nearest folder, or else at the end" {
  expect planned("/a/b/*.o /a/x *.tmp", "a/b/c", "-a/b/c") == "/a/b/*.o /a/b/c /a/x *.tmp"
  expect planned("/a/x #end", "b/c d", "-d -b") == "/a/x #end /b/ /d"
  expect planned("/a/x *.tmp", "a/b", "-a") == "/a/x /a/ *.tmp"
  expect planned("", "a", "-a") == "/a"
}

test "an exception for just that path is removed, and a wider one is overridden" {
  expect planned("*.log !/a.log !/a.log", "a.log", "-a.log") == "*.log"
  expect planned("*.log !a.log z", "a.log", "-a.log") == "*.log !a.log /a.log z"
}

test "excluding a folder keeps the exceptions inside it" {
  expect planned("*.log !/a/x.log", "a/x.log", "-a/x.log -a") == "*.log !/a/x.log /a/"
}

test "a folder whose files are all excluded still needs a rule" {
  expect planned("*.log", "a/x.log", "-a") == "*.log /a/"
}

test "line endings and a byte order mark are kept" {
  goal = goal_of("a", "-a")
  expect planned_text("\u{FEFF}x\r\ny  ", goal) == "\u{FEFF}x\r\ny  \r\n/a\r\n"
  expect planned_text("x\r\ny\r", goal) == "x\r\ny\r\n/a\r\n"
  expect planned_text("!/a\n\u{FEFF}x\n", goal) == "\u{FEFF}\u{FEFF}x\n/a\n"
}

test "a name that ends in a carriage return keeps it" {
  goal = Goal(Inventory.parse("Icon\r\0"), [("Icon\r", :excluded)])
  expect planned_text("", goal) == "/Icon\r\r\n"
}

test "an exclusion of just that file is removed, and a wider one is overridden" {
  expect planned("#why /a.log z", "a.log", "+a.log") == "#why z"
  expect planned("*.log z", "a.log", "+a.log") == "*.log !/a.log z"
  expect planned("*.log /a.log z", "a.log b.log", "+b.log +a.log") == "*.log !/a.log !/b.log z"
}

test "a parent's own rule is narrowed to its contents" {
  expect planned("/a/ z", "a/b/c a/b/d a/e", "+a/b/c") == "/a/* !/a/b/ /a/b/* !/a/b/c z"
  expect planned("/a/ !/a/keep", "a/keep a/other", "+a/keep") == "/a/* !/a/keep"
  expect planned("/a /a/", "a/x a/y a/z", "+a/y +a/x") == "/a/* !/a/x !/a/y"
}

test "a parent under a wider rule is reopened beside it" {
  expect planned("out/ z", "a/out/x b/out/x", "+a/out/x") == "out/ !/a/out/ /a/out/* !/a/out/x z"
}

test "reopening a folder doesn't let a hidden exception take effect" {
  expect planned("/a/ !*.md z", "a/x a/private.md", "+a/x") == "!*.md /a/* !/a/x z"
  expect planned("/a/ !/a/b/", "a/x a/b/private", "+a/x") == "!/a/b/ /a/* !/a/x"
  expect planned("/a/ !/a/b/", "a/b/x a/b/private", "+a/b/x") == "/a/* !/a/b/ /a/b/* !/a/b/x"
}

test "an exception that could match anything else in a reopened folder stays above its rule" {
  exception =
    each("!*.md", "!y", "!/a/*/", "!/a/y/", "!/a/x*", "!/*/y", "!**/a/y", "!/a/**", "!/*/**")
  expect planned("/a/ {exception} z", "a/x", "+a/x") == "{exception} /a/* !/a/x z"
}

test "an exception for other folders, or for just what's asked, doesn't move that rule" {
  exception = each("!/docs/*.md", "!/a/y/z", "!/*/*/y", "!/y", "!**/c/*", "!/a//y", "!/a/..")
  expect planned("/a/ {exception}", "a/x", "+a/x") == "/a/* !/a/x {exception}"
  expect planned(`/a/ !x !/*/\[y] !b`, "a/x a/[y] a/b/c", "+a/x +a/[y] ~a/b")
    == `/a/* !x !/*/\[y] !b`
}

test "contents that a rule already excludes don't get another" {
  expect planned("*", "a/b/c a/d", "+a/b/c") == "* !/a/ !/a/b/ !/a/b/c"
  expect planned("/a/* !/a/x /a/", "a/x a/y", "+a/x") == "/a/* !/a/x"
}

test "a rule that matches nothing today stays" {
  expect planned("/gone /a/ /a/gone *.none", "a/x", "+a/x") == "/gone /a/* !/a/x /a/gone *.none"
}

test "a wider rule is canceled inside a folder to sync, with one exception for all its files" {
  expect planned("*.tmp *.key", "a/x.tmp a/b/y.tmp z.tmp", "+a") == "*.tmp !/a/**/*.tmp *.key"
  expect planned("out/", "a/out/x", "+a") == "out/ !/a/**/out/"
  expect planned("/*/*/*.o", "a/b/x.o", "+a") == "/*/*/*.o !/a/*/*.o"
  expect planned("/a/**", "a/b/c/x a/y", "+a/b") == "/a/** !/a/b/ !/a/b/**"
  expect planned("*/[x/]b", "a/xb", "+a") == "*/[x/]b !/a/[x/]b"
}

test "a later file stays excluded, unless an exception below its rule matches it too" {
  (list, is_excluded) = each(
    ("*.key *.tmp", true),
    ("/a/** *.key", true),
    ("*.key /a/**", false),  // Only existing files are protected.
  )
  edited = as_lines(planned(list, "a/b/x.tmp", "+a/b"))
  expect glob.parse_gitignore(edited).ignores("a/b/later.key", false) == is_excluded
}

test "the keys in a folder to sync go with it, unless they're kept out as README.md says" {
  edited = as_lines(planned("*.key", "a/old.key a/x", "+a"))
  key = each("a/old.key", "a/later.key")
  expect not glob.parse_gitignore(edited).ignores(key, false)
  expect glob.parse_gitignore("{edited}\n*.key").ignores(key, false)
  expect planned("*.key", "a/old.key a/x", "+a -a/old.key") == "*.key"
}

test "a rule that's only about a folder to sync is removed if it's in the way" {
  expect planned("/a/ /a/*.tmp /a/*.key /a/b", "a/x.tmp a/b/c", "+a") == "/a/*.key"
}

test "something can stay out of a folder to sync" {
  expect planned("/a/", "a/x a/y", "+a -a/y") == "/a/y"
  expect planned("/a/ *.tmp", "a/x a/y.tmp", "+a -a/y.tmp") == "*.tmp"
  expect planned("*.tmp z", "a/x.tmp a/y.tmp", "+a -a/y.tmp") == "*.tmp !/a/**/*.tmp /a/y.tmp z"
}

test "a request inside a folder to sync adds nothing" {
  expect planned("/a/", "a/x a/y", "+a/x +a") == ""
}

test "an empty folder that starts to sync can take files" {
  expect planned("* *.key", "a/", "+a") == "* !/a/ !/a/** *.key"
  expect planned("a/ *.key", "a/", "+a") == "a/ !/a/ *.key"
}

test "a restore takes away the rules for just its folder, and leaves the ordinary ones" {
  expect planned("*.key /a/ /a/* /a/x a/** z", "a/x a/y a/z.key", "~a") == "*.key /a/x z"
  expect planned("*.key /a/ z", "a/b/x.key a/c", "~a/b") == "*.key /a/* !/a/b/ z"
  expect planned("build/", "site/build/x/build/y", "~site/build") == "build/ !/site/build/"
}

test "a blanket rule that stays is overridden, and the ordinary rules above it are repeated" {
  expect planned("*.key /a/**", "a/b/x", "~a/b") == "*.key /a/** !/a/b/ !/a/b/** /a/b/**/*.key"
  expect planned("#c /b/x /a/x !*.md * *.o", "a/y", "~a")
    == "#c /b/x /a/x !*.md * !/a/ !/a/** /a/x !/a/**/*.md *.o"
}

test "one override serves for all of a folder's blanket rules" {
  expect planned("* x /*/* y /a/*", "a/z", "~a") == "* !/a/ x /*/* !/a/** /a/**/x y"
}

test "a blanket rule that matches nothing today is overridden, and not removed" {
  expect planned("*.key /a/ /a/*", "a/", "~a") == "*.key /a/* !/a/** /a/**/*.key"
}

test "a folder that's as restoring would leave it keeps its blanket rule" {
  expect planned("*.key /a/* !/a/x", "a/x a/y.key b", "~a -b") == "*.key /a/* !/a/x /b"
  expect planned("/a/*", "a/", "~a") == "/a/*"
}

test "a request inside a restored folder only reopens the folders that ordinary rules exclude" {
  expect planned("*.key /a/", "a/b/x.key a/b/y", "~a +a/b/x.key") == "*.key !/a/b/x.key"
  expect planned("out/ /a/", "a/out/x a/out/y", "~a +a/out/x") == "out/ !/a/out/ /a/out/* !/a/out/x"
  expect planned("out/ /a/", "a/out/x a/out/y", "~a ~a/out") == "out/ !/a/out/"
}

test "a folder that's reopened inside a restored one doesn't lean on a blanket rule" {
  expect planned("out/ *", "a/out/x", "~a +a/out/x")
    == "out/ * !/a/ !/a/** /a/**/out/ !/a/out/ /a/out/* !/a/out/x"

  // Or else asking again would sync a/out/y.
  expect planned("out/ /a/**", "a/out/x a/out/y", "~a +a/out/x")
    == "out/ /a/** !/a/out/ /a/out/* !/a/out/x"
}

test "a restore inside another only adds an override for a blanket rule of its own" {
  expect planned("*.key *", "a/b/x", "~a/b ~a") == "*.key * !/a/ !/a/** /a/**/*.key"
  expect planned("*.key * /*/b/*", "a/b/x", "~a/b ~a")
    == "*.key * !/a/ !/a/** /a/**/*.key /*/b/* !/a/b/** /a/b/**/*.key"
}

test "the inner of two restored folders says which rules are ordinary" {
  expect planned("**/a/*", "a/b/a/x", "~a ~a/b") == "**/a/* !/a/** /a/b/**/a/*"
}

test "a repeat of the inner folder's blanket rule is overridden, even if it matches nothing today" {
  files = "app/main.js app/cache/x" + each("", " app/cache/old/app/cache/y")
  edited = planned("**/app/cache/* *", files, "~app ~app/cache")
  expect edited == "**/app/cache/* * !/app/ !/app/** /app/**/app/cache/* !/app/cache/**"

  rules = glob.parse_gitignore(as_lines(edited))
  expect not rules.ignores("app/cache/old/app/cache/y", false)
  expect rules.ignores("app/z/app/cache/y", false)
}

test "a restore edits nothing if only the requests inside it have something to change" {
  expect planned("x /a/* !/a/y", "a/x a/y", "~a +a/x") == "x /a/* !/a/x !/a/y"
  expect planned("/a/* !/a/y", "a/x a/y", "~a -a/x") == "/a/* !/a/y"
  expect planned("**/a/* !*/", "a/b/a/x c", "~a ~a/b -c") == "**/a/* !*/ /c"
}
