import random
import ./cases { Case, Wish, folders_above, pick, random_case, random_path }
import ./helpers { all_texts, goal_of, planned_text, short_lines }

fn survey_of(list: Str, goal: Goal) -> Survey {
  Survey(glob.parse_gitignore(list), goal.inventory.entries, _ => true)
}

fn satisfies(list: Str, goal: Goal) -> Bool { is_satisfied(survey_of(list, goal), goal) }

fn leaves_others(before: Str, after: Str, goal: Goal) -> Bool {
  keeps_others(changed_entries(survey_of(before, goal), survey_of(after, goal), goal), goal)
}

fn passes_checks(before: Str, after: Str, goal: Goal) -> Bool {
  restored = ordinary.survey_folders(before, goal)
  checked_changes(before, after, survey_of(before, goal), survey_of(after, goal), restored, goal)
    is not none
}

test "the checks refuse an edit that does too little or too much" {
  goal = goal_of("a/b/x a/y c", "+a/b")
  expect satisfies("/a/*\n!/a/b/", goal) and leaves_others("/a/", "/a/*\n!/a/b/", goal)
  expect not satisfies(each("/a/\n!/a/b/", "x"), goal)
  expect not leaves_others("/a/", each("", "/a/*\n!/a/b/\nc"), goal)
}

test "the checks refuse a restore that lets out too much or too little" {
  goal = goal_of("a/x a/y.key a/out/z b", "~a")
  list = "*.key\nout/\n*\n"
  opened = list + "!/a/\n!/a/**\n"
  expect passes_checks(list, opened + "/a/**/*.key\n/a/**/out/\n", goal)
  expect not passes_checks(list, opened + each("/a/**/*.key", "/a/**/out/", "/a/*"), goal)
  expect not passes_checks(list, opened + "/a/**/*.key\n/a/**/out/\n!b", goal)
}

test "an edit that loses a line is refused, though every file's state is right" {
  goal = goal_of("a/x.tmp b", "+a")
  expect passes_checks("/gone\n*.tmp\n", "/gone\n*.tmp\n!/a/*\n", goal)
  expect not passes_checks("/gone\n*.tmp\n", each("*.tmp\n!/a/*\n", "/gone\n"), goal)
}

test "a request that's already satisfied leaves the text as it is" {
  text = "\u{FEFF}# odd\r\n/a/  \n/a/\n[broken"
  expect edit_list(text, goal_of("a/x b", "-a -a/x +b")).text == text
}

// The planner and the checks each work out what a rule can match, so they could disagree.
test "no short rule leads to an edit that the checks refuse" {
  set_time_limit(120s)
  goal = goal_of("a/a/a a/a/aa a/* aa/a", each("+a", "+a/a", "+a/a/a", "-a/a", "~a", "~a/a"))
  for line in short_lines() { expect edit_list(line, goal) succeeds }
}

fn expect_the_rules_hold(case: Case, edit rng: random.Rng) {
  goal = case.goal()
  expect goal.inventory.entries.map(entry => entry.path) == case.paths

  edited = edit_list(case.list, goal)
  expect case.excluded_by(edited.text) == case.to_exclude()
  expect case.lost_lines(edited.text) == []

  // Asking again changes nothing.
  expect planned_text(edited.text, goal) == edited.text

  // A path that's made later, outside the requests, is treated as before, even in a reopened
  // folder.
  before = glob.parse_gitignore(case.list)
  after = glob.parse_gitignore(edited.text)
  for later in later_paths(case, "", edit rng) {
    if case.deepest_wish(later) is none {
      expect (later, after.ignores(later, false)) == (later, before.ignores(later, false))
    }
  }

  for wish in case.wishes.filter(wish => wish.aim is :restored) {
    expect_later_files_follow_the_rules(
      case,
      wish.path,
      after,
      later_paths(case, wish.path, edit rng),
    )
  }
}

fn expect_later_files_follow_the_rules(
  case: Case,
  folder: Str,
  after: glob.Gitignore,
  paths: [Text],
) {
  is_buried = case.is_buried(folder)
  for later in paths {
    if case.deepest_wish(later)?.path != folder { continue }
    if case.ordinarily_excludes(folder, later) {
      expect after.ignores(later, false)
    } else if is_buried {
      expect not after.ignores(later, false)
    }
  }
}

// Random paths in `top`, and in each folder below it that's on the way to a request.
fn later_paths(case: Case, top: Str, edit rng: random.Rng) -> List<Text> {
  var folders = Set.of(case.wishes.flat_map(wish => folders_above(wish.path)))
  _ = folders.add(top)
  folders.keys()
    .filter(folder => folder.starts_with(top))
    .flat_map(folder => List.filled_by(20, _ => folder + random_path(edit rng)))
    .filter(path => not case.leads_to_sync(path))
}

test "random lists are edited as the spec says" {
  set_time_limit(120s)
  var rng = random.new(each(0..20))
  may_restore = each(false, true)
  for _ in 0..500 {
    if random_case(edit rng, may_restore) is some(case) { expect_the_rules_hold(case, edit rng) }
  }
}

// The seeds above are fixed, so this is the test that `stet test --for` can take further.
test "a list from any seed is edited as the spec says" (seed: u64, may_restore: Bool) {
  var rng = random.new(seed)
  if random_case(edit rng, may_restore) is some(case) { expect_the_rules_hold(case, edit rng) }
}

// There are only two names, so that a rule for a restored folder meets its names again inside it.
fn nested_restores(edit rng: random.Rng) -> Case {
  lines = List.filled_by(1 + rng.below(5), _ => {
    folders = List.filled_by(rng.below(4), _ => pick(edit rng, ["a/", "a/", "b/", "*/", "**/"]))
    start = pick(edit rng, ["", "/", "**/", "**/", "!", "!**/"])
    start + folders.join("") + pick(edit rng, ["*", "*", "*", "**", "b/", "x"])
  })

  folders = folders_above(List.filled_by(4, _ => pick(edit rng, ["a/", "a/", "b/"])).join("") + "x")
  paths = (folders + folders.map(folder => folder + "x")).sorted()
  restored = folders.filter(_ => rng.below(3) > 0)
  Case {
    lines,
    list: lines.join("\n"),
    paths,
    inventory: paths.join("\n"),
    missing: [],
    wishes: restored.map(path => Wish { path, aim: :restored }),
    arguments: restored.map(path => (path, Aim.restored)),
    allow_missing: false,
  }
}

test "the innermost restored folder's ordinary rules decide every later file" {
  set_time_limit(120s)
  var rng = random.new(each(0..8))
  later_files = all_texts(["a/", "b/"], 4).map(folder => folder + "x")
  for _ in 0..300 {
    case = nested_restores(edit rng)
    edited = edit_list(case.list, case.goal()).text
    expect case.excluded_by(edited) == case.to_exclude()
    for wish in case.wishes {
      later = later_files.map(file => wish.path + file)
      expect_later_files_follow_the_rules(case, wish.path, glob.parse_gitignore(edited), later)
    }
  }
}
