// Carries out a --sync, once the folders above its path are open.
import parallel
import ../entry { Entry }
import ../goal { Goal }
import ../old_list { OldList }
import ../rule { Rule }
import ../rule_list { Line, RuleList }
import ./placing { blocks, insert_below, obstacle, only_loses, set_state }

pub spec fn blocks_sync(line: Line, goal: Goal, top: Entry) -> Bool {
  blocks(line, top, :synced, top)
    or any inner in goal.inventory.covered_by(top) { blocks(line, inner, :synced, top) }
}

pub fn sync(edit list: RuleList, before: OldList, goal: Goal, top: Entry) {
  claim only_loses(old list, list, line => blocks_sync(line, goal, top))

  set_state(edit list, top, :synced)
  if not goal.inventory.is_empty_folder(top) {
    sync_contents(edit list, before, goal, top)
  } else if before.list.state(top) is :excluded {
    admit_future_files(edit list, top)
  }
}

// Removes or overrides each rule that excludes something inventoried in `top`.
fn sync_contents(edit list: RuleList, before: OldList, goal: Goal, top: Entry) {
  claim only_loses(old list, list, line => blocks_sync(line, goal, top))

  // No edit here excludes anything, so an entry that's synced at any point stays so.
  var rest = goal.inventory.covered_by(top)
  loop {
    invariant only_loses(old list, list, line => blocks_sync(line, goal, top))
    invariant every entry in rest { goal.inventory.covered_by(top).has(entry) }

    next = parallel.find_where(rest, entry => {
      before.states.excludes(entry)
        and before.rules.last_match(entry.path, entry.is_folder()) is :ignored
        and not goal.asks(:excluded, entry)
        and obstacle(list, entry, :synced) is not none
    }) else return

    entry = rest[next]
    rest = rest[next + 1..]
    while obstacle(list, entry, :synced) is some(found) {
      if found.rule.is_confined_to(top) {
        list.remove(found.index)
      } else {
        insert_below(edit list, found.index, found.rule.exception_within(top, entry))
      }
    }
  }
}

// An empty folder has no file to show that a rule such as * would keep everything out of it.
fn admit_future_files(edit list: RuleList, folder: Entry) {
  claim only_loses(old list, list, _ => false)

  if list.lines.find_last_where(line => line.is_blanket_of(folder)) is some(index) {
    insert_below(edit list, index, Rule.including_everything_in(folder))
  }
}
