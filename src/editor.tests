import random
import ./cases { Case, folders_above, random_case, random_path }
import ./helpers { goal_of, short_lines }

test "the checks refuse an edit that does too little or too much" {
  goal = goal_of("a/b/x a/y c", "+a/b")
  expect is_satisfied("/a/*\n!/a/b/", goal) and keeps_others("/a/", "/a/*\n!/a/b/", goal)
  expect not is_satisfied(each("/a/\n!/a/b/", "x"), goal)
  expect not keeps_others("/a/", each("", "/a/*\n!/a/b/\nc"), goal)
}

test "the checks refuse a restore that lets out too much or too little" {
  goal = goal_of("a/x a/y.key a/out/z b", "~a")
  list = "*.key\nout/\n*\n"
  opened = list + "!/a/\n!/a/**\n"
  expect is_acceptable(list, opened + "/a/**/*.key\n/a/**/out/\n", goal)
  expect not is_acceptable(list, opened + each("/a/**/*.key", "/a/**/out/", "/a/*"), goal)
  expect not is_acceptable(list, opened + "/a/**/*.key\n/a/**/out/\n!b", goal)
}

test "an edit that loses a line is refused, though every file's state is right" {
  goal = goal_of("a/x.tmp b", "+a")
  expect is_acceptable("/gone\n*.tmp\n", "/gone\n*.tmp\n!/a/*\n", goal)
  expect not is_acceptable("/gone\n*.tmp\n", each("*.tmp\n!/a/*\n", "/gone\n"), goal)
}

test "a request that's already satisfied leaves the text as it is" {
  text = "\u{FEFF}# odd\r\n/a/  \n/a/\n[broken"
  expect edit_list(text, goal_of("a/x b", "-a -a/x +b")).text == text
}

// The planner and the checks each work out what a rule can match, so they could disagree.
test "no short rule leads to an edit that the checks refuse" {
  set_time_limit(120s)
  goal = goal_of("a/a/a a/a/aa a/* aa/a", each("+a", "+a/a", "+a/a/a", "-a/a", "~a", "~a/a"))
  for line in short_lines() { expect edit_list(line, goal) succeeds }
}

fn expect_the_rules_hold(case: Case, edit rng: random.Rng) {
  goal = case.goal()
  expect goal.inventory.entries.map(entry => entry.path) == case.paths

  edited = edit_list(case.list, goal)
  expect case.excluded_by(edited.text) == case.to_exclude()
  expect case.lost_lines(edited.text) == []

  // Asking again changes nothing.
  expect planner.plan(RuleList.parse(edited.text), goal).text() == edited.text

  // A file that's made later, outside the requests, is treated as before, unless it's in a reopened
  // folder and one of the user's own exceptions takes effect.
  before = glob.parse_gitignore(case.list)
  after = glob.parse_gitignore(edited.text)
  exceptions = glob.parse_gitignore(case.lines.filter(line => line.starts_with("!")).join("\n"))
  for _ in 0..20 {
    later = Entry.parse(random_path(edit rng))
    if case.wish_for(later.path) is not none or case.leads_to_sync(later.path) { continue }
    if after.ignores(later.path, false) != before.ignores(later.path, false) {
      expect before.ignores(later.path, false)
      expect later.parents().any(folder => case.leads_to_sync(folder.path))
      expect (later.parents() + [later]).any(
        step => exceptions.last_match(step.path, false) is :included
      )
    }
  }

  for wish in case.wishes.filter(wish => wish.aim is :restored) {
    expect_later_files_follow_the_rules(case, wish.path, after, edit rng)
  }
}

fn expect_later_files_follow_the_rules(
  case: Case,
  folder: Str,
  after: glob.Gitignore,
  edit rng: random.Rng,
) {
  is_buried = case.is_buried(folder)
  for _ in 0..20 {
    later = folder + random_path(edit rng)
    if case.deepest_wish(later)?.path != folder or case.leads_to_sync(later) { continue }
    if not case.ordinarily_excludes(folder, later) {
      if is_buried { expect not after.ignores(later, false) }
    } else if not after.ignores(later, false) {
      // Only reopening a subfolder for another request can let it out.
      expect folders_above(later)
        .any(parent => case.leads_to_sync(parent) and case.ordinarily_excludes(folder, parent))
    }
  }
}

test "random lists are edited as the spec says" {
  set_time_limit(120s)
  var rng = random.new(each(0..20))
  may_restore = each(false, true)
  for _ in 0..500 {
    if random_case(edit rng, may_restore) is some(case) { expect_the_rules_hold(case, edit rng) }
  }
}

// The seeds above are fixed, so this is the test that `stet test --for` can take further.
test "a list from any seed is edited as the spec says" (seed: u64, may_restore: Bool) {
  var rng = random.new(seed)
  if random_case(edit rng, may_restore) is some(case) { expect_the_rules_hold(case, edit rng) }
}
