// Works out which rules to remove, narrow and insert.
//
// A rule is only removed if it's in the way of a request, and could never match anything outside
// that request. Any other rule in the way is overridden from just below it.
import parallel
import ./entry { Entry }
import ./goal { Goal }
import ./old_list { OldList }
import ./ordinary { RestoredFolder }
import ./rule { Rule, State }
import ./rule_list { Line, Match, RuleList }
import ./subsequence

// Whether the line keeps the entry from having the state, and could match nothing outside `top`.
spec fn blocks(line: Line, entry: Entry, state: State, top: Entry) -> Bool {
  line.rule is some(rule)
    and rule.matches(entry)
    and rule.effect != state
    and rule.is_confined_to(top)
}

spec fn blocks_sync(line: Line, goal: Goal, top: Entry) -> Bool {
  blocks(line, top, :synced, top)
    or any inner in goal.inventory.covered_by(top) { blocks(line, inner, :synced, top) }
}

// Of the rules for what's inside the folder, only a blanket rule is in a restore's way.
spec fn blocks_restore(line: Line, goal: Goal, top: Entry) -> Bool {
  blocks(line, top, :synced, top)
    or (line.is_blanket_of(top) returns _
      and line.is_blanket_of(top)
      and blocks_sync(line, goal, top))
}

spec fn blocks_parent(line: Line, top: Entry) -> Bool {
  any folder: Entry {
    folder.is_above(top) and blocks(line, folder, :synced, folder)
  }
}

// Whether the line is in a request's way, and is only about that path or one folder above it.
spec fn may_change(line: Line, goal: Goal) -> Bool {
  any request in goal.requests {
    top = request.entry
    match request.aim {
      :excluded => blocks(line, top, :excluded, top)
      :synced => blocks_sync(line, goal, top) or blocks_parent(line, top)
      :restored => blocks_restore(line, goal, top) or blocks_parent(line, top)
    }
  }
}

// Whether all the other lines are still there, as often and in the same order.
spec fn only_loses(before: RuleList, after: RuleList, may_lose: fn(Line) -> Bool) -> Bool {
  every kept: List<Line> {
    if before.keeps(kept) and every line in kept { not may_lose(line) } { after.keeps(kept) }
  }
}

pub fn plan(before: OldList, goal: Goal) -> RuleList {
  spec staying = before.list.lines.filter(line => not may_change(line, goal))

  // So a wide rule is never removed, rewritten or moved. Nor is a comment, or a rule that matches
  // nothing today.
  claim result.keeps(staying)

  proof subsequence.filter_is_subsequence(before.list.lines, line => not may_change(line, goal))
  var list = copy before.list

  // Outer paths come first, since they often settle the ones inside them.
  requests = goal.requests.sorted_by(request => request.entry.path[..])
  var reopened = Set<Entry>()
  for request in requests {
    invariant list.keeps(staying)

    if request.aim is :excluded { continue }
    prove goal.requests.has(request)
    prove every line in staying { not may_change(line, goal) }
    prove every line in staying { not blocks_parent(line, request.entry) }
    prove every line in staying {
      request.aim is not :restored or not blocks_restore(line, goal, request.entry)
    }

    prove every line in staying {
      request.aim is not :synced or not blocks_sync(line, goal, request.entry)
    }

    for folder in folders_to_reopen(before, goal, request.entry) {
      invariant list.keeps(staying)

      if reopened.add(folder) { reopen(edit list, goal, folder) }
    }

    if request.aim is :restored {
      if needs_restoring(before, goal, request.entry) { restore(edit list, goal, request.entry) }

      continue
    }

    sync(edit list, before, goal, request.entry)
    if goal.inventory.is_empty_folder(request.entry)
        and before.list.state(request.entry) is :excluded {
      admit_future_files(edit list, request.entry)
    }
  }

  // Exclusions come last, since they win inside a folder to sync.
  for request in requests {
    invariant list.keeps(staying)

    if request.aim is :excluded and list.state(request.entry) is :synced {
      set_state(edit list, request.entry, :excluded)
    }
  }

  list
}

// The excluded folders on the way to an entry, outermost first, except those that another request
// syncs anyway.
pub fn folders_to_reopen(before: OldList, goal: Goal, entry: Entry) -> List<Entry> {
  claim every folder in result { folder.is_above(entry) }

  found = before.list.decider(entry) else return []
  entry.parents().filter(folder => {
    found.entry.covers(folder)
      and not goal.asks(:synced, folder)
      and not is_opened_by_restoring(before, goal, folder)
  })
}

fn is_opened_by_restoring(before: OldList, goal: Goal, folder: Entry) -> Bool {
  innermost = goal.restored_around(folder).max_by(top => top.path.size) else return false
  not before.ordinary_states(innermost).excludes(folder)
}

// Opens a folder, and keeps what wasn't asked for in it excluded.
fn reopen(edit list: RuleList, goal: Goal, folder: Entry) {
  claim only_loses(old list, list, line => blocks(line, folder, :synced, folder))

  // An exception may have had no effect so far only because the folder hid it. So the rule that
  // excludes the folder's contents can't come before this line.
  earliest = last_exception(list, goal, folder) else 0
  if list.lines[earliest..].any(line => keeps_private(line, goal, folder)) {
    set_state(edit list, folder, :synced)
  } else if confined_obstacle(list, folder, :synced) is some(found) and found.index >= earliest {
    list.rewrite(found.index, Rule.excluding_contents(folder))
    set_state(edit list, folder, :synced)
  } else {
    set_state(edit list, folder, :synced)  // This moves lines, so `earliest` is out of date.
    above =
      [last_exception(list, goal, folder), related_line(list, folder)].filter_map(index => index)
    insert_below(edit list, above.max(), Rule.excluding_contents(folder))
  }
}

// The last exception that could match something directly in the folder that wasn't asked for. That
// needn't be in the inventory, since it may have been left out, or be made later.
fn last_exception(list: RuleList, goal: Goal, folder: Entry) -> Size? {
  list.lines.find_last_where(line => {
    line.rule is some(rule) and rule.effect is :synced and rule.may_match_in(folder, name => {
      child = goal.inventory.resolve(Entry { path: folder.path + name })
      goal.asks(:synced, child) or goal.needs_open(child)
    })
  })
}

// A blanket rule can't be counted on inside a folder that's restored, since that does without it.
fn keeps_private(line: Line, goal: Goal, folder: Entry) -> Bool {
  line.is_blanket_of(folder)
    and not goal.restored_around(folder).any(top => line.is_blanket_of(top))
}

// Syncs a requested path and what's inside it. The folders above it have to be open.
fn sync(edit list: RuleList, before: OldList, goal: Goal, top: Entry) {
  claim only_loses(old list, list, line => blocks_sync(line, goal, top))

  set_state(edit list, top, :synced)

  // No edit here excludes anything, so an entry that's synced at any point stays so.
  var rest = goal.inventory.covered_by(top)
  loop {
    invariant only_loses(old list, list, line => blocks_sync(line, goal, top))
    invariant every entry in rest { goal.inventory.covered_by(top).has(entry) }

    next = parallel.find_where(rest, entry => {
      before.states.excludes(entry)
        and before.rules.last_match(entry.path, entry.is_folder()) is :ignored
        and not goal.asks(:excluded, entry)
        and obstacle(list, entry, :synced) is not none
    }) else return

    entry = rest[next]
    rest = rest[next + 1..]
    while obstacle(list, entry, :synced) is some(found) {
      if found.rule.is_confined_to(top) {
        list.remove(found.index)
      } else {
        insert_below(edit list, found.index, found.rule.exception_within(top, entry))
      }
    }
  }
}

// An empty folder has no file to show that a rule such as * would keep everything out of it.
fn admit_future_files(edit list: RuleList, folder: Entry) {
  claim only_loses(old list, list, _ => false)

  if list.lines.find_last_where(line => line.is_blanket_of(folder)) is some(index) {
    insert_below(edit list, index, Rule.including_everything_in(folder))
  }
}

// Whether restoring the folder would start to sync anything that exists, and that the requests
// inside it don't keep out.
fn needs_restoring(before: OldList, goal: Goal, top: Entry) -> Bool {
  ordinary_states = before.ordinary_states(top)
  goal.inventory.covered_by(top).any(entry => {
    before.states.excludes(entry)
      and not ordinary_states.excludes(entry)
      and not goal.asks(:excluded, entry)
      and not before.restored_folders.any(inner => {
        top.covers(inner.folder) and keeps_out(inner, goal, entry)
      })
  })
}

// Whether a restored folder's ordinary rules exclude the entry, and no request inside that folder
// covers the entry or has to open it.
fn keeps_out(restored: RestoredFolder, goal: Goal, entry: Entry) -> Bool {
  restored.folder.covers(entry)
    and restored.ordinary_states.excludes(entry)
    and not goal.overrules(restored.folder, entry)
    and not goal.needs_open(entry)
}

// Syncs a folder, and leaves what's in it to its ordinary rules. The folders above it have to be
// open.
fn restore(edit list: RuleList, goal: Goal, top: Entry) {
  claim only_loses(old list, list, line => blocks_restore(line, goal, top))

  set_state(edit list, top, :synced)
  while list.lines.find_where(line => is_own_blanket(line, goal, top)) is some(index) {
    list.remove(index)
  }

  // Overriding the last blanket rule cancels every line above it, so the ordinary ones come again.
  last = last_blanket(list, goal, top) else return
  if list.lines[last..].any(line => is_new_override(line, top)) { return }
  repeats = list.lines[..last + 1].flat_map(line => repeats_of(line, goal, top))
  start = place_below(list, last)
  for offset, rule in [Rule.including_everything_in(top)] + repeats {
    list.insert(start + offset, rule)
  }
}

// The last of the folder's blanket rules, or of their repeats for a restored folder around it. Such
// a repeat may only match further down, as /a/**/a/b/* does for **/a/b/* in a/b.
fn last_blanket(list: RuleList, goal: Goal, top: Entry) -> Size? {
  around = goal.restored_around(top).filter(folder => folder != top)
  repeats = list.lines
    .filter_map(line => if line.is_blanket_of(top) { line.rule } else { none })
    .flat_map(rule => around.flat_map(folder => rule.repeated_within(folder)))
    .filter(repeat => not repeat.repeated_within(top).is_empty())
  list.lines.find_last_where(line => {
    line.is_blanket_of(top)
      or (line.origin is none and repeats.any(repeat => line.rule?.text == repeat.text))
  })
}

// Whether it's a blanket rule that's only about this folder, and matches something in it today.
fn is_own_blanket(line: Line, goal: Goal, top: Entry) -> Bool {
  line.is_blanket_of(top)
    and line.rule is some(rule)
    and rule.is_confined_to(top)
    and goal.inventory.covered_by(top).any(entry => rule.matches(entry))
}

// Whether this run has added the line to sync all that's in the folder, as restoring one above
// does.
fn is_new_override(line: Line, folder: Entry) -> Bool {
  line.origin is none
    and line.rule is some(rule)
    and rule.effect is :synced
    and rule.text.ends_with("/**")
    and rule.matches_all_in(folder)
}

// Repeats one of the user's rules wherever it's ordinary. One such as **/a/* is a blanket rule of
// a, but still has to hold in a/b if that's restored too.
fn repeats_of(line: Line, goal: Goal, top: Entry) -> List<Rule> {
  rule = line.rule else return []
  if line.origin is none { return [] }
  if not line.is_blanket_of(top) { return rule.repeated_within(top) }

  goal.restored_folders()
    .filter(inner => top.covers(inner) and not line.is_blanket_of(inner))
    .sorted_by(inner => inner.path[..])
    .flat_map(inner => rule.repeated_within(inner))
}

// Gives the entry itself the state. The folders above it have to be open.
fn set_state(edit list: RuleList, entry: Entry, state: State) {
  claim only_loses(old list, list, line => blocks(line, entry, state, entry))

  while confined_obstacle(list, entry, state) is some(found) { list.remove(found.index) }

  if (list.last_match(entry)?.rule.effect else :synced) != state {
    insert_below(edit list, related_line(list, entry), Rule.exactly(state, entry))
  }
}

// The entry's last match, if that goes against the state.
fn obstacle(list: RuleList, entry: Entry, state: State) -> Match? {
  found = try list.last_match(entry)
  if found.rule.effect == state { none } else { found }
}

// The same, if no other path could depend on that rule.
fn confined_obstacle(list: RuleList, entry: Entry, state: State) -> Match? {
  found = try obstacle(list, entry, state)
  if found.rule.is_confined_to(entry) { found } else { none }
}

// The line that a new rule for the entry belongs below: its last match, which the rule has to
// override, or else the last of the rules that name the most folders in its path.
fn related_line(list: RuleList, entry: Entry) -> Size? {
  if list.last_match(entry) is some(found) { return found.index }

  shared = list.lines.map(line => line.rule?.shared_folders(entry) else 0)
  most = try shared.max()
  if most == 0 { none } else { shared.find_last_where(count => count == most) }
}

fn insert_below(edit list: RuleList, line: Size?, take rule: Rule) {
  claim only_loses(old list, list, _ => false)

  list.insert(place_below(list, line), rule)
}

// A new rule goes after any that were already added below the line, so that they read in the order
// they were made. With no line, it goes at the end.
fn place_below(list: RuleList, line: Size?) -> Size {
  var index = if line is some(above) { above + 1 } else { list.lines.size }
  while list.lines.get(index) is some(next) and next.origin is none { index += 1 }
  index
}
