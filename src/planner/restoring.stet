// Carries out a --restore, once the folders above it are open.
import ../entry { Entry }
import ../goal { Goal }
import ../old_list { OldList }
import ../ordinary { RestoredFolder }
import ../rule { Rule }
import ../rule_list { Line, RuleList }
import ./placing { blocks, only_loses, place_below, set_state }
import ./syncing { blocks_sync }

// Of the rules for what's inside the folder, only a blanket rule is in a restore's way.
pub spec fn blocks_restore(line: Line, goal: Goal, top: Entry) -> Bool {
  blocks(line, top, :synced, top)
    or (line.is_blanket_of(top) returns _
      and line.is_blanket_of(top)
      and blocks_sync(line, goal, top))
}

// Syncs a folder, and leaves what's in it to its ordinary rules.
pub fn restore(edit list: RuleList, before: OldList, goal: Goal, top: Entry) {
  claim only_loses(old list, list, line => blocks_restore(line, goal, top))

  if not needs_restoring(before, goal, top) { return }
  set_state(edit list, top, :synced)
  while list.lines.find_where(line => is_own_blanket(line, goal, top)) is some(index) {
    list.remove(index)
  }

  override_blankets(edit list, goal, top)
}

// Whether restoring the folder would start to sync anything that exists, and that the requests
// inside it don't keep out.
fn needs_restoring(before: OldList, goal: Goal, top: Entry) -> Bool {
  ordinary_states = before.ordinary_states(top)
  goal.inventory.covered_by(top).any(entry => {
    before.states.excludes(entry)
      and not ordinary_states.excludes(entry)
      and not goal.asks(:excluded, entry)
      and not before.restored_folders.any(inner => {
        top.covers(inner.folder) and keeps_out(inner, goal, entry)
      })
  })
}

// Whether a restored folder's ordinary rules exclude the entry, and no request inside that folder
// covers the entry or has to open it.
fn keeps_out(restored: RestoredFolder, goal: Goal, entry: Entry) -> Bool {
  restored.folder.covers(entry)
    and restored.ordinary_states.excludes(entry)
    and not goal.overrules(restored.folder, entry)
    and not goal.needs_open(entry)
}

// Whether it's a blanket rule that's only about this folder, and matches something in it today.
fn is_own_blanket(line: Line, goal: Goal, top: Entry) -> Bool {
  line.is_blanket_of(top)
    and line.rule is some(rule)
    and rule.is_confined_to(top)
    and goal.inventory.covered_by(top).any(entry => rule.matches(entry))
}

// Overriding the last blanket rule cancels every line above it, so the ordinary ones come again.
fn override_blankets(edit list: RuleList, goal: Goal, top: Entry) {
  claim only_loses(old list, list, _ => false)

  last = last_blanket(list, goal, top) else return
  if list.lines[last..].any(line => is_new_override(line, top)) { return }
  repeats = list.lines[..last + 1].flat_map(line => repeats_of(line, goal, top))
  start = place_below(list, last)
  for offset, rule in [Rule.including_everything_in(top)] + repeats {
    list.insert(start + offset, rule)
  }
}

// The last of the folder's blanket rules, or of their repeats for a restored folder around it. Such
// a repeat may only match further down, as /a/**/a/b/* does for **/a/b/* in a/b.
//
// A line doesn't record which rule it repeats, so the repeats are made again and found by their
// text, among this run's lines alone. An ordinary rule's repeat could have the same text. That's
// safe, since it only brings an override, below which that rule is repeated again.
fn last_blanket(list: RuleList, goal: Goal, top: Entry) -> Size? {
  around = goal.restored_around(top).filter(folder => folder != top)
  repeats = list.lines
    .filter_map(line => if line.is_blanket_of(top) { line.rule } else { none })
    .flat_map(rule => around.flat_map(folder => rule.repeated_within(folder)))
    .filter(repeat => not repeat.repeated_within(top).is_empty())
  list.lines.find_last_where(line => {
    line.is_blanket_of(top)
      or (line.is_added() and repeats.any(repeat => line.rule?.text == repeat.text))
  })
}

// Whether this run has added the line to sync all that's in the folder, as restoring one above
// does.
//
// It's safe to tell that from the text. A sync's exceptions stay within its path, and a folder
// can't be restored inside that. So the line is an outer restore's override, or its repeat of an
// exception that's as wide. Either way, the ordinary rules that it would cancel are repeated below.
fn is_new_override(line: Line, folder: Entry) -> Bool {
  line.is_added()
    and line.rule is some(rule)
    and rule.effect is :synced
    and rule.text.ends_with("/**")
    and rule.matches_all_in(folder)
}

// Repeats one of the user's rules wherever it's ordinary. One such as **/a/* is a blanket rule of
// a, but still has to hold in a/b if that's restored too.
fn repeats_of(line: Line, goal: Goal, top: Entry) -> List<Rule> {
  rule = line.rule else return []
  if line.is_added() { return [] }
  if not line.is_blanket_of(top) { return rule.repeated_within(top) }

  goal.restored_folders()
    .filter(inner => top.covers(inner) and not line.is_blanket_of(inner))
    .sorted_by(inner => inner.path[..])
    .flat_map(inner => rule.repeated_within(inner))
}
