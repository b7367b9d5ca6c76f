import ../helpers { planned }

test "a parent's own rule is narrowed to its contents" {
  expect planned("/a/ z", "a/b/c a/b/d a/e", "+a/b/c") == "/a/* !/a/b/ /a/b/* !/a/b/c z"
  expect planned("/a/ !/a/keep", "a/keep a/other", "+a/keep") == "/a/* !/a/keep"
  expect planned("/a /a/", "a/x a/y a/z", "+a/y +a/x") == "/a/* !/a/x !/a/y"
}

test "a parent under a wider rule is reopened beside it" {
  expect planned("out/ z", "a/out/x b/out/x", "+a/out/x") == "out/ !/a/out/ /a/out/* !/a/out/x z"
}

test "reopening a folder doesn't let a hidden exception take effect" {
  expect planned("/a/ !*.md z", "a/x a/private.md", "+a/x") == "!*.md /a/* !/a/x z"
  expect planned("/a/ !/a/b/", "a/x a/b/private", "+a/x") == "!/a/b/ /a/* !/a/x"
  expect planned("/a/ !/a/b/", "a/b/x a/b/private", "+a/b/x") == "/a/* !/a/b/ /a/b/* !/a/b/x"
}

test "an exception that could match anything else in a reopened folder stays above its rule" {
  exception =
    each("!*.md", "!y", "!/a/*/", "!/a/y/", "!/a/x*", "!/*/y", "!**/a/y", "!/a/**", "!/*/**")
  expect planned("/a/ {exception} z", "a/x", "+a/x") == "{exception} /a/* !/a/x z"
}

test "an exception for other folders, or for just what's asked, doesn't move that rule" {
  exception = each("!/docs/*.md", "!/a/y/z", "!/*/*/y", "!/y", "!**/c/*", "!/a//y", "!/a/..")
  expect planned("/a/ {exception}", "a/x", "+a/x") == "/a/* !/a/x {exception}"
  expect planned(`/a/ !x !/*/\[y] !b`, "a/x a/[y] a/b/c", "+a/x +a/[y] ~a/b")
    == `/a/* !x !/*/\[y] !b`
}

test "contents that a rule already excludes don't get another" {
  expect planned("*", "a/b/c a/d", "+a/b/c") == "* !/a/ !/a/b/ !/a/b/c"
  expect planned("/a/* !/a/x /a/", "a/x a/y", "+a/x") == "/a/* !/a/x"
}

test "a request inside a restored folder only reopens the folders that ordinary rules exclude" {
  expect planned("*.key /a/", "a/b/x.key a/b/y", "~a +a/b/x.key") == "*.key !/a/b/x.key"
  expect planned("out/ /a/", "a/out/x a/out/y", "~a +a/out/x") == "out/ !/a/out/ /a/out/* !/a/out/x"
  expect planned("out/ /a/", "a/out/x a/out/y", "~a ~a/out") == "out/ !/a/out/"
}

test "a folder that's reopened inside a restored one doesn't lean on a blanket rule" {
  expect planned("out/ *", "a/out/x", "~a +a/out/x")
    == "out/ * !/a/ !/a/** /a/**/out/ !/a/out/ /a/out/* !/a/out/x"

  // Or else asking again would sync a/out/y.
  expect planned("out/ /a/**", "a/out/x a/out/y", "~a +a/out/x")
    == "out/ /a/** !/a/out/ /a/out/* !/a/out/x"
}
