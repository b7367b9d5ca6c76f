// Gives one path a state, and finds the place for a new rule. The other steps are built on this.
import ../entry { Entry }
import ../rule { Rule, State }
import ../rule_list { Line, Match, RuleList }

// Whether the line keeps the entry from having the state, and could match nothing outside `top`.
pub spec fn blocks(line: Line, entry: Entry, state: State, top: Entry) -> Bool {
  line.rule is some(rule)
    and rule.matches(entry)
    and rule.effect != state
    and rule.is_confined_to(top)
}

// Whether all the other lines are still there, as often and in the same order.
pub spec fn only_loses(before: RuleList, after: RuleList, may_lose: fn(Line) -> Bool) -> Bool {
  every kept: List<Line> {
    if before.keeps(kept) and every line in kept { not may_lose(line) } { after.keeps(kept) }
  }
}

// Gives the entry itself the state. The folders above it have to be open.
pub fn set_state(edit list: RuleList, entry: Entry, state: State) {
  claim only_loses(old list, list, line => blocks(line, entry, state, entry))

  while confined_obstacle(list, entry, state) is some(found) { list.remove(found.index) }

  if (list.last_match(entry)?.rule.effect else :synced) != state {
    insert_below(edit list, related_line(list, entry), Rule.exactly(state, entry))
  }
}

// The entry's last match, if that goes against the state.
pub fn obstacle(list: RuleList, entry: Entry, state: State) -> Match? {
  found = try list.last_match(entry)
  if found.rule.effect == state { none } else { found }
}

// The same, if no other path could depend on that rule.
pub fn confined_obstacle(list: RuleList, entry: Entry, state: State) -> Match? {
  found = try obstacle(list, entry, state)
  if found.rule.is_confined_to(entry) { found } else { none }
}

// The line that a new rule for the entry belongs below: its last match, which the rule has to
// override, or else the last of the rules that name the most folders in its path.
pub fn related_line(list: RuleList, entry: Entry) -> Size? {
  if list.last_match(entry) is some(found) { return found.index }

  shared = list.lines.map(line => line.rule?.shared_folders(entry) else 0)
  most = try shared.max()
  if most == 0 { none } else { shared.find_last_where(count => count == most) }
}

pub fn insert_below(edit list: RuleList, line: Size?, take rule: Rule) {
  claim only_loses(old list, list, _ => false)

  list.insert(place_below(list, line), rule)
}

// A new rule goes after any that were already added below the line, so that they read in the order
// they were made. With no line, it goes at the end.
pub fn place_below(list: RuleList, line: Size?) -> Size {
  var index = if line is some(above) { above + 1 } else { list.lines.size }
  while list.lines.get(index) is some(next) and next.is_added() { index += 1 }
  index
}
