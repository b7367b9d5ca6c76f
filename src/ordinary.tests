import ./helpers { as_lines, goal_of }

fn excludes(list: Str, folder: Str, path: Str) -> Bool {
  goal = goal_of("{path}\0", "~{folder}")  // With the NUL, a name keeps a carriage return.
  survey_folders(as_lines(list), goal)[0].ordinary_states.excludes(Entry.parse(path))
}

test "a blanket rule excludes nothing in its folder, at any depth" {
  blanket = each("/a/b/*", "/a/**", "*", "**", "/*/b/***", "**/b/*", "a/b/**/*")
  expect not excludes(blanket, "a/b/", each("a/b/x", "a/b/b/", "a/b/b/x"))
}

test "every other rule is ordinary, however much it matches" {
  rule = each("*/", "/a/b/*/", "?*", "/a/b/c/*", "/a/b/*/*", "/a/b/*/**", "**/c/*")
  expect excludes(rule, "a/b/", "a/b/c/x")
  expect not excludes("x !*", "a/b/", "a/b/x")
}

test "a rule that excludes the folder or a parent only applies inside it" {
  expect not excludes("build/ site", "site/build/", each("site/build/", "site/build/x"))
  expect excludes("build/ site", "site/build/", each("site/build/x/build/", "site/build/site"))
}

test "an excluded subfolder still hides what's in it" {
  expect excludes("out/ * !keep", "a/", "a/out/keep")
}

test "a line keeps its own byte order mark and carriage return" {
  expect excludes("* \u{FEFF}x Icon\r\r", "a/", each("a/\u{FEFF}x", "a/Icon\r"))
  expect not excludes("* \u{FEFF}x Icon\r\r", "a/", each("a/x", "a/Icon"))
}
