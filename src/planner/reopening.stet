// Opens the excluded folders on the way to a request, and keeps the rest of each one private.
import ../entry { Entry }
import ../goal { Goal }
import ../old_list { OldList }
import ../rule { Rule }
import ../rule_list { Line, RuleList }
import ./placing { blocks, confined_obstacle, insert_below, only_loses, related_line, set_state }

pub spec fn blocks_parent(line: Line, top: Entry) -> Bool {
  any folder: Entry {
    folder.is_above(top) and blocks(line, folder, :synced, folder)
  }
}

// Requests can share a parent, so `reopened` has the folders that have been done.
pub fn reopen_parents(
  edit list: RuleList,
  edit reopened: Set<Entry>,
  before: OldList,
  goal: Goal,
  top: Entry,
) {
  claim only_loses(old list, list, line => blocks_parent(line, top))

  for folder in folders_to_reopen(before, goal, top) {
    if reopened.add(folder) { reopen(edit list, goal, folder) }
  }
}

// The excluded folders on the way to an entry, outermost first, except those that another request
// syncs anyway.
pub fn folders_to_reopen(before: OldList, goal: Goal, entry: Entry) -> List<Entry> {
  claim every folder in result { folder.is_above(entry) }

  found = before.list.decider(entry) else return []
  entry.parents().filter(folder => {
    found.entry.covers(folder)
      and not goal.asks(:synced, folder)
      and not is_opened_by_restoring(before, goal, folder)
  })
}

fn is_opened_by_restoring(before: OldList, goal: Goal, folder: Entry) -> Bool {
  innermost = goal.restored_around(folder).max_by(top => top.path.size) else return false
  not before.ordinary_states(innermost).excludes(folder)
}

// Opens a folder, and keeps what wasn't asked for in it excluded.
fn reopen(edit list: RuleList, goal: Goal, folder: Entry) {
  claim only_loses(old list, list, line => blocks(line, folder, :synced, folder))

  // An exception may have had no effect so far only because the folder hid it. So the rule that
  // excludes the folder's contents can't come before this line.
  earliest = last_exception(list, goal, folder) else 0
  if list.lines[earliest..].any(line => keeps_private(line, goal, folder)) {
    set_state(edit list, folder, :synced)
  } else if confined_obstacle(list, folder, :synced) is some(found) and found.index >= earliest {
    list.rewrite(found.index, Rule.excluding_contents(folder))
    set_state(edit list, folder, :synced)
  } else {
    set_state(edit list, folder, :synced)  // This moves lines, so `earliest` is out of date.
    above =
      [last_exception(list, goal, folder), related_line(list, folder)].filter_map(index => index)
    insert_below(edit list, above.max(), Rule.excluding_contents(folder))
  }
}

// The last exception that could match something directly in the folder that wasn't asked for. That
// needn't be in the inventory, since it may have been left out, or be made later.
fn last_exception(list: RuleList, goal: Goal, folder: Entry) -> Size? {
  list.lines.find_last_where(line => {
    line.rule is some(rule) and rule.effect is :synced and rule.may_match_in(folder, name => {
      child = goal.inventory.resolve(Entry { path: folder.path + name })
      goal.asks(:synced, child) or goal.needs_open(child)
    })
  })
}

// Whether the line can be counted on to exclude the folder's contents. It can't if it's also a
// blanket rule of a restored folder around it, since restoring does without that.
fn keeps_private(line: Line, goal: Goal, folder: Entry) -> Bool {
  line.is_blanket_of(folder)
    and not goal.restored_around(folder).any(top => line.is_blanket_of(top))
}
