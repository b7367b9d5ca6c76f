// Lets the planner propose an edit, and accepts it only if it does just what was asked.
//
// The checks read the list's text with the library's gitignore reader, and not with RuleList, so
// they also catch a mistake in how a list is read or written.
import glob
import ./entry { Entry }
import ./goal { Aim, Goal }
import ./kept_lines { lines_of }
import ./ordinary { OrdinaryRules }
import ./planner
import ./rule { State }
import ./rule_list { RuleList }

// `text` is what to save. The rest is for explaining it: `changed` has the entries whose state
// changes.
pub data Edit { text: Text, before: RuleList, after: RuleList, changed: List<Entry> }

// The planner's edit was wrong, which is a bug.
pub data FailedCheck {}

spec fn is_asked(goal: Goal, wanted: Aim, entry: Entry) -> Bool {
  any request in goal.requests {
    top = request.entry.path
    request.aim == wanted
      and (entry.path == top or (top.ends_with("/") and entry.path.starts_with(top)))
  }
}

pub fn edit_list(text: Str, goal: Goal) -> Edit {
  spec was = glob.parse_gitignore(text)

  // Each requested path ends up as requested.
  claim if succeeds {
    now = glob.parse_gitignore(result.text)
    every request in goal.requests {
      now.ignores(request.entry.path, request.entry.is_folder()) == (request.aim is :excluded)
    }
  }

  // So does all that's inside one. Every other file keeps its state.
  claim if succeeds {
    now = glob.parse_gitignore(result.text)
    every entry in goal.inventory.entries {
      if is_asked(goal, :excluded, entry) {
        now.ignores(entry.path, entry.is_folder())
      } else if is_asked(goal, :synced, entry) {
        not now.ignores(entry.path, entry.is_folder())
      } else {
        entry.is_folder() or now.ignores(entry.path, false) == was.ignores(entry.path, false)
      }
    }
  }

  // Nor does any other folder change, even an empty one, unless it's on the way to a path to sync.
  claim if succeeds {
    now = glob.parse_gitignore(result.text)
    every folder in goal.inventory.entries {
      if folder.is_folder() and now.ignores(folder.path, true) != was.ignores(folder.path, true) {
        is_asked(goal, :synced, folder)
          or is_asked(goal, :excluded, folder)
          or any request in goal.requests {
            request.aim is :synced and request.entry.path.starts_with(folder.path)
          }
      }
    }
  }

  // The harm: an excluded file is never sent out unless it was asked for.
  claim if succeeds {
    now = glob.parse_gitignore(result.text)
    every file in goal.inventory.entries {
      if not file.is_folder()
          and was.ignores(file.path, false)
          and not now.ignores(file.path, false) {
        is_asked(goal, :synced, file)
      }
    }
  }

  // The text keeps each line that isn't confined to a request and in its way.
  claim if succeeds {
    kept_lines.are_kept(lines_of(text), lines_of(result.text), goal)
  }

  // Requests that are already satisfied leave the list untouched.
  claim if every entry in goal.inventory.entries {
    if is_asked(goal, :excluded, entry) or is_asked(goal, :synced, entry) {
      was.ignores(entry.path, entry.is_folder()) == is_asked(goal, :excluded, entry)
    }
  } {
    succeeds and result.text == text
  }

  before = RuleList.parse(text)
  proof kept_lines.unchanged_are_kept(lines_of(text), goal)
  if is_satisfied(text, goal) and are_restored(text, text, goal) {
    return Edit { text, before, after: before, changed: [] }
  }

  after = planner.plan(before, goal)
  edited = after.text()
  if not is_acceptable(text, edited, goal) { fail FailedCheck {} }
  Edit { text: edited, before, after, changed: changed_entries(text, edited, goal) }
}

fn is_acceptable(before: Str, after: Str, goal: Goal) -> Bool {
  is_satisfied(after, goal)
    and are_restored(before, after, goal)
    and keeps_others(before, after, goal)
    and kept_lines.check(lines_of(before), lines_of(after), goal)
}

fn state(rules: glob.Gitignore, entry: Entry) -> State {
  if rules.ignores(entry.path, entry.is_folder()) { :excluded } else { :synced }
}

fn is_satisfied(text: Str, goal: Goal) -> Bool {
  rules = glob.parse_gitignore(text)
  goal.inventory.entries.all(entry => {
    wanted = goal.requested_state(entry) else return true
    state(rules, entry) == wanted
  })
}

fn are_restored(before: Str, after: Str, goal: Goal) -> Bool {
  rules = glob.parse_gitignore(after)
  goal.requests.all(request => {
    request.aim is not :restored or is_restored(before, rules, goal, request.entry)
  })
}

// The folder's ordinary rules in the old list decide all that the requests inside it leave alone.
fn is_restored(before: Str, after: glob.Gitignore, goal: Goal, folder: Entry) -> Bool {
  ordinary = OrdinaryRules(before, folder)
  goal.inventory.covered_by(folder).all(entry => {
    goal.overrules(folder, entry)
      or after.ignores(entry.path, entry.is_folder()) == ordinary.keeps_out(entry, goal)
  })
}

// Outside the requests, only a folder on the way to something that syncs may change.
fn keeps_others(before: Str, after: Str, goal: Goal) -> Bool {
  changed_entries(before, after, goal).all(
    entry => goal.requested_state(entry) is not none
      or goal.asks(:restored, entry)
      or goal.needs_open(entry)
  )
}

fn changed_entries(before: Str, after: Str, goal: Goal) -> List<Entry> {
  old_rules = glob.parse_gitignore(before)
  new_rules = glob.parse_gitignore(after)
  goal.inventory.entries.filter(entry => state(new_rules, entry) != state(old_rules, entry))
}
