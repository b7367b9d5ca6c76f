import random
import ./helpers { goal_of }
import ./inventory { Inventory }

test "the checks refuse an edit that does too little or too much" {
  goal = goal_of("a/b/x a/y c", "+a/b")
  expect is_satisfied("/a/*\n!/a/b/", goal) and keeps_others("/a/", "/a/*\n!/a/b/", goal)
  expect not is_satisfied(each("/a/\n!/a/b/", "x"), goal)
  expect not keeps_others("/a/", each("", "/a/*\n!/a/b/\nc"), goal)
}

test "a request that's already satisfied leaves the text as it is" {
  text = "\u{FEFF}# odd\r\n/a/  \n/a/\n[broken"
  expect edit_list(text, goal_of("a/x b", "-a -a/x +b")).text == text
}

// There are few names, so that rules, files and requests often overlap.
const names: List<Text> = ["a", "a", "b", "b", "c", "x.o", "y.o", "*", "[a] "]

const patterns: List<Text> = [
  "a",
  "a",
  "b",
  "b",
  "c",
  "x.o",
  "*",
  "*",
  "**",
  "*.o",
  "?",
  "[ab]",
  "[!a]*",
  `\*`,
  "gone",
]

data Case { lines: List<Text>, goal: Goal }

fn pick(edit rng: random.Rng, choices: [Text]) -> Text { choices[rng.below(choices.size)] }

fn random_path(edit rng: random.Rng, pieces: [Text], max_depth: Int) -> Text {
  path = List.filled_by(1 + rng.below(max_depth), _ => pick(edit rng, pieces)).join("/")
  path + pick(edit rng, ["", "", "", "/"])
}

// Returns none if the requests contradict each other.
fn random_case(edit rng: random.Rng) -> Case? {
  lines = List.filled_by(rng.below(10), _ => {
    start = pick(edit rng, ["", "", "/", "/", "/", "!", "!/", "!/", "#"])
    start + random_path(edit rng, patterns, 3)
  })

  listed = List.filled_by(1 + rng.below(25), _ => random_path(edit rng, names, 4))
  inventory = Inventory.parse(listed.join("\n"))
  wishes = List.filled_by(1 + rng.below(4), _ => {
    entry = inventory.entries[rng.below(inventory.entries.size)]
    (entry.path, if rng.below(3) == 0 { State.excluded } else { State.synced })
  })

  goal = Goal(inventory, wishes) catch :conflict(_, _) { return none }
  Case { lines, goal }
}

// The model: the deepest request at or above a path says what it should be.
fn wish_for(goal: Goal, path: Str) -> State? {
  goal.requests
    .filter(request => is_within(path, request.entry.path))
    .max_by(request => request.entry.path.size)?.state
}

fn is_within(path: Str, top: Str) -> Bool { "{path}/".starts_with("{top.trim_suffix("/")}/") }

fn leads_to_sync(goal: Goal, path: Str) -> Bool {
  goal.requests.any(request => request.state is :synced and is_within(request.entry.path, path))
}

fn expect_the_rules_hold(case: Case, edit rng: random.Rng) {
  goal = case.goal
  text = case.lines.join("\n")
  edited = edit_list(text, goal)
  before = glob.parse_gitignore(text)
  after = glob.parse_gitignore(edited.text)
  paths = goal.inventory.entries.map(entry => entry.path)

  // Requested paths end up as requested, and others keep their state.
  for path in paths {
    expect after.ignores(path, false) == match wish_for(goal, path) {
      some(wanted) => wanted is :excluded
      none => before.ignores(path, false) and not leads_to_sync(goal, path)
    }
  }

  // A line stays, in its order, unless it matches a requested path or a folder on the way to one.
  involved = paths.filter(path => wish_for(goal, path) is not none or leads_to_sync(goal, path))
  var remaining = edited.text.lines()
  for line in case.lines {
    alone = glob.parse_gitignore(line)
    if involved.all(path => alone.last_match(path, false) is :unmatched) {
      at = remaining.find(line) else panic("a line was lost")
      remaining.remove_range(0, at + 1)
    }
  }

  // Asking again changes nothing.
  expect planner.plan(RuleList.parse(edited.text), goal).text() == edited.text

  // A file that's made later, outside the requests, is treated as before, unless it's in a reopened
  // folder and one of the user's own exceptions takes effect.
  exceptions = glob.parse_gitignore(case.lines.filter(line => line.starts_with("!")).join("\n"))
  for _ in 0..20 {
    later = Entry.parse(random_path(edit rng, names, 4))
    if wish_for(goal, later.path) is not none or leads_to_sync(goal, later.path) { continue }
    if after.ignores(later.path, false) != before.ignores(later.path, false) {
      expect before.ignores(later.path, false)
      expect later.parents().any(folder => leads_to_sync(goal, folder.path))
      expect (later.parents() + [later]).any(
        step => exceptions.last_match(step.path, false) is :included
      )
    }
  }
}

test "random lists are edited as the spec says" {
  set_time_limit(120s)
  var rng = random.new(each(0..20))
  for _ in 0..500 {
    if random_case(edit rng) is some(case) { expect_the_rules_hold(case, edit rng) }
  }
}
