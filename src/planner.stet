// Works out which rules to remove, narrow and insert.
//
// A rule is only removed if it's in the way of a request, and could never match anything outside
// that request. Any other rule in the way is overridden from just below it.
import ./entry { Entry }
import ./goal { Goal }
import ./rule { Rule, State }
import ./rule_list { Match, RuleList }

pub fn plan(original: RuleList, goal: Goal) -> RuleList {
  var list = copy original

  // Outer paths come first, since they often settle the ones inside them.
  for request in goal.requests.sorted_by(request => request.entry.path[..]) {
    if request.state is :excluded and list.state(request.entry) is :synced {
      set_state(edit list, request.entry, :excluded)
    }
  }

  list
}

// Gives the entry itself the state. The folders above it have to be open.
fn set_state(edit list: RuleList, entry: Entry, state: State) {
  while obstacle(list, entry, state) is some(found) and found.rule.is_confined_to(entry) {
    list.remove(found.index)
  }

  if list.state(entry) != state {
    insert_below(edit list, related_line(list, entry), Rule.exactly(state, entry))
  }
}

// The entry's last match, if that goes against the state.
fn obstacle(list: RuleList, entry: Entry, state: State) -> Match? {
  found = try list.last_match(entry)
  if found.rule.effect == state { none } else { found }
}

// The line that a new rule for the entry belongs below: its last match, which the rule has to
// override, or else the last of the rules that name the most folders in its path.
fn related_line(list: RuleList, entry: Entry) -> Size? {
  if list.last_match(entry) is some(found) { return found.index }

  shared = list.lines.map(line => line.rule?.shared_folders(entry) else 0)
  most = try shared.max()
  if most == 0 { none } else { shared.find_last_where(count => count == most) }
}

// Inserts the rule after any that were already added below the line, so that they read in the order
// they were made. With no line, it goes at the end.
fn insert_below(edit list: RuleList, line: Size?, take rule: Rule) {
  var index = if line is some(above) { above + 1 } else { list.lines.size }
  while list.lines.get(index) is some(next) and next.origin is none { index += 1 }
  list.insert(index, rule)
}
