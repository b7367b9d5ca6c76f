// Lets the planner propose an edit, and accepts it only if it does just what was asked.
//
// The checks read the list's text with the library's gitignore reader, and not with RuleList, so
// they also catch a mistake in how a list is read or written.
import glob
import parallel
import ./entry { Entry }
import ./goal { Aim, Goal }
import ./kept_lines
import ./list_text { lines_of }
import ./old_list { OldList }
import ./ordinary { OrdinaryRules, RestoredFolder }
import ./planner
import ./rule_list { RuleList }
import ./survey { Survey }

// `text` is what to save. The rest is for explaining it: `changed` has the entries whose state
// changes, and `states` is what the text says of the requested paths.
pub data Edit { text: Text, before: OldList, after: RuleList, changed: List<Entry>, states: Survey }

// The planner's edit was wrong, which is a bug.
pub data FailedCheck {}

spec fn is_asked(goal: Goal, wanted: Aim, entry: Entry) -> Bool {
  any request in goal.requests {
    top = request.entry.path
    request.aim == wanted
      and (entry.path == top or (top.ends_with("/") and entry.path.starts_with(top)))
  }
}

// Whether the entry is in the folder, and no request inside the folder covers it or has to open it.
spec fn is_left_to(goal: Goal, folder: Entry, entry: Entry) -> Bool {
  folder.is_above(entry) and every request in goal.requests {
    not folder.is_above(request.entry)
      or not (request.entry.covers(entry)
        or (request.aim is not :excluded and entry.is_above(request.entry)))
  }
}

// Whether the folder syncs, and the rules agree with its ordinary ones on all that's left to it.
spec fn follows_ordinary_rules(
  rules: glob.Gitignore,
  ordinary_rules: OrdinaryRules,
  goal: Goal,
) -> Bool {
  every entry in goal.inventory.entries {
    is_excluded = rules.ignores(entry.path, entry.is_folder())
    if entry == ordinary_rules.folder {
      not is_excluded
    } else if is_left_to(goal, ordinary_rules.folder, entry) {
      is_excluded == ordinary_rules.hides(entry)
    }
  }
}

pub fn edit_list(text: Str, goal: Goal) -> Edit {
  from goal
  spec was = glob.parse_gitignore(text)

  // Each requested path ends up as requested.
  claim if succeeds {
    now = glob.parse_gitignore(result.text)
    every request in goal.requests {
      now.ignores(request.entry.path, request.entry.is_folder()) == (request.aim is :excluded)
    }
  }

  // So does all that's inside one to sync or exclude. A file outside the requests keeps its state.
  claim if succeeds {
    now = glob.parse_gitignore(result.text)
    every entry in goal.inventory.entries {
      if is_asked(goal, :excluded, entry) {
        now.ignores(entry.path, entry.is_folder())
      } else if is_asked(goal, :synced, entry) {
        not now.ignores(entry.path, entry.is_folder())
      } else if not is_asked(goal, :restored, entry) {
        entry.is_folder() or now.ignores(entry.path, false) == was.ignores(entry.path, false)
      }
    }
  }

  // In a folder that's restored, the old list's ordinary rules decide the rest.
  claim if succeeds {
    now = glob.parse_gitignore(result.text)
    every request in goal.requests {
      if request.aim is :restored {
        follows_ordinary_rules(now, OrdinaryRules(text, request.entry), goal)
      }
    }
  }

  // Nor does any other folder change, even an empty one, unless it's on the way to a path to sync
  // or restore.
  claim if succeeds {
    now = glob.parse_gitignore(result.text)
    every folder in goal.inventory.entries {
      if folder.is_folder() and now.ignores(folder.path, true) != was.ignores(folder.path, true) {
        is_asked(goal, :synced, folder)
          or is_asked(goal, :excluded, folder)
          or is_asked(goal, :restored, folder)
          or any request in goal.requests {
            request.aim is not :excluded and request.entry.path.starts_with(folder.path)
          }
      }
    }
  }

  // The harm: an excluded file is never sent out unless it was asked for. Restoring a folder
  // doesn't ask for a file that its ordinary rules exclude.
  claim if succeeds {
    now = glob.parse_gitignore(result.text)
    every file in goal.inventory.entries {
      if not file.is_folder()
          and was.ignores(file.path, false)
          and not now.ignores(file.path, false) {
        is_asked(goal, :synced, file) or any request in goal.requests {
          request.aim is :restored
            and request.entry.covers(file)
            and not OrdinaryRules(text, request.entry).hides(file)
        }
      }
    }
  }

  // The text keeps each line that isn't confined to a request and in its way.
  claim if succeeds {
    kept_lines.are_kept(lines_of(text), lines_of(result.text), goal)
  }

  // A note is directly above each group of rules that's added or narrowed.
  claim if succeeds and result.text != text and goal.note is some(note) {
    result.text == result.after.text() and result.after.has_note(note, RuleList.parse(text))
  }

  // Requests that are already satisfied leave the list untouched.
  spec is_all_restored = every request in goal.requests {
    if request.aim is :restored {
      follows_ordinary_rules(was, OrdinaryRules(text, request.entry), goal)
    }
  }

  claim if is_all_restored and every entry in goal.inventory.entries {
    if is_asked(goal, :excluded, entry) or is_asked(goal, :synced, entry) {
      was.ignores(entry.path, entry.is_folder()) == is_asked(goal, :excluded, entry)
    }
  } {
    succeeds and result.text == text
  }

  var before = OldList(text, goal)
  proof kept_lines.unchanged_are_kept(lines_of(text), goal)
  if is_satisfied(before.states, goal)
      and are_restored(before.states, before.restored_folders, goal) {
    prove has_requested_states(was, goal) and has_restored(was, text, goal)
    return Edit { text, after: before.list, changed: [], states: before.states, before }
  }

  planned = planner.plan(before, goal)
  after = if goal.note is some(note) { planned.with_note(note, before.list) } else { planned }
  edited = after.text()

  // The paths outside the requests only matter now that there's an edit.
  before.states.complete(before.rules)
  new_states = Survey(glob.parse_gitignore(edited), goal.inventory.entries, _ => true)
  changed = checked_changes(text, edited, before.states, new_states, before.restored_folders, goal)
    else fail FailedCheck {}
  prove every file in goal.inventory.entries {
    if not file.is_folder() and is_asked(goal, :restored, file) {
      is_asked(goal, :synced, file)
        or is_asked(goal, :excluded, file)
        or any request in goal.requests {
          request.aim is :restored and is_left_to(goal, request.entry, file)
        }
    }
  } by {
    innermost_restore_decides(goal, file)
  }

  Edit { text: edited, before, after, changed, states: new_states }
}

// Of the requests that cover a file, the one with the longest path has no other inside it that
// does.
proof fn innermost_restore_decides(goal: Goal, file: Entry) {
  claim if not file.is_folder() and is_asked(goal, :restored, file) {
    is_asked(goal, :synced, file)
      or is_asked(goal, :excluded, file)
      or any request in goal.requests {
        request.aim is :restored and is_left_to(goal, request.entry, file)
      }
  }

  covering = goal.requests.filter(request => request.entry.covers(file))
  if covering.max_by(request => request.entry.path.size) is some(innermost) {
    prove if innermost.aim is :restored and not file.is_folder() {
      is_left_to(goal, innermost.entry, file)
    }
  }
}

spec fn has_requested_states(rules: glob.Gitignore, goal: Goal) -> Bool {
  every entry in goal.inventory.entries {
    if is_asked(goal, :excluded, entry) or is_asked(goal, :synced, entry) {
      rules.ignores(entry.path, entry.is_folder()) == is_asked(goal, :excluded, entry)
    }
  }
}

spec fn has_restored(rules: glob.Gitignore, before: Str, goal: Goal) -> Bool {
  every request in goal.requests {
    if request.aim is :restored {
      follows_ordinary_rules(rules, OrdinaryRules(before, request.entry), goal)
    }
  }
}

spec fn differ_on(was: glob.Gitignore, now: glob.Gitignore, entry: Entry) -> Bool {
  now.ignores(entry.path, entry.is_folder()) != was.ignores(entry.path, entry.is_folder())
}

spec fn has_kept_others(was: glob.Gitignore, now: glob.Gitignore, goal: Goal) -> Bool {
  every entry in goal.inventory.entries {
    goal.covers(entry) or goal.needs_open(entry) or not differ_on(was, now, entry)
  }
}

// The entries whose state the edit changes, or none if it fails a check.
fn checked_changes(
  before: Str,
  after: Str,
  old_states: Survey,
  new_states: Survey,
  restored_folders: [RestoredFolder],
  goal: Goal,
) -> List<Entry>? {
  proved require old_states.is_of_whole(glob.parse_gitignore(before))
  proved require new_states.is_of_whole(glob.parse_gitignore(after))
  proved require ordinary.are_surveyed(goal.requests, before, restored_folders)
  claim if result is not none {
    now = glob.parse_gitignore(after)
    has_requested_states(now, goal)
      and has_restored(now, before, goal)
      and has_kept_others(glob.parse_gitignore(before), now, goal)
      and kept_lines.are_kept(lines_of(before), lines_of(after), goal)
  }

  changed = changed_entries(old_states, new_states, goal)
  is_acceptable = is_satisfied(new_states, goal)
    and are_restored(new_states, restored_folders, goal)
    and keeps_others(changed, goal)
    and kept_lines.check(lines_of(before), lines_of(after), goal)
  if is_acceptable { changed } else { none }
}

fn is_satisfied(states: Survey, goal: Goal) -> Bool {
  claim every rules: glob.Gitignore {
    if states.is_of_whole(rules) { result == has_requested_states(rules, goal) }
  }

  goal.inventory.entries.all(entry => {
    wanted = goal.requested_state(entry) else return true
    states.excludes(entry) == (wanted is :excluded)
  })
}

fn are_restored(states: Survey, restored_folders: [RestoredFolder], goal: Goal) -> Bool {
  restored_folders.all(restored => is_restored(states, restored, goal))
}

// The folder's ordinary rules in the old list decide all that the requests inside it leave alone.
fn is_restored(states: Survey, restored: RestoredFolder, goal: Goal) -> Bool {
  claim every rules: glob.Gitignore {
    every ordinary_rules: OrdinaryRules {
      if states.is_of_whole(rules) and restored.is_of(ordinary_rules) {
        result == follows_ordinary_rules(rules, ordinary_rules, goal)
      }
    }
  }

  folder = restored.folder
  goal.inventory.covered_by(folder).all(entry => {
    // A subfolder that has to open for another request is checked with that request's path.
    goal.overrules(folder, entry)
      or (entry != folder and goal.needs_open(entry))
      or states.excludes(entry) == restored.ordinary_states.excludes(entry)
  })
}

// Outside the requests, only a folder on the way to something that syncs may change.
fn keeps_others(changed: [Entry], goal: Goal) -> Bool {
  changed.all(entry => goal.covers(entry) or goal.needs_open(entry))
}

fn changed_entries(before: Survey, after: Survey, goal: Goal) -> List<Entry> {
  claim every was: glob.Gitignore {
    every now: glob.Gitignore {
      if before.is_of_whole(was) and after.is_of_whole(now) {
        every entry in goal.inventory.entries { result.has(entry) == differ_on(was, now, entry) }
      }
    }
  }

  parallel.filter(goal.inventory.entries, entry => after.excludes(entry) != before.excludes(entry))
}
