// Checks that an edited list still has the user's lines. Losing one that matches nothing today
// changes no file's state, so the editor's other checks can't see it.
//
// This reads the two texts, and shares no code with Rule, RuleList or the planner, so that it
// doesn't share their mistakes.
import ./entry { Entry }
import ./goal { Goal }
import ./list_text { read_lines, verdict }
import ./ordinary { is_blanket }
import ./subsequence { is_subsequence }

// Whether `after` has all the lines of `before` that have to stay, as often and in the same order.
pub spec fn are_kept(before: [Str], after: [Str], goal: Goal) -> Bool {
  is_subsequence(staying(before, after, goal), after)
}

spec fn staying(before: [Str], after: [Str], goal: Goal) -> [Str] {
  before.filter(line => not may_go(line, after, goal))
}

pub proof fn unchanged_are_kept(lines: [Str], goal: Goal) {
  claim are_kept(lines, lines, goal)

  subsequence.filter_is_subsequence(lines, line => not may_go(line, lines, goal))
}

// `may_go` can search much of the inventory, so this only asks it about lines that seem to be gone.
pub fn check(before: [Str], after: [Str], goal: Goal) -> Bool {
  claim if result { are_kept(before, after, goal) }

  known = Set.of(before)
  var end = 0
  for done, line in before {
    spec found = staying(before[..done], after, goal)

    invariant 0 <= end <= after.size and is_subsequence(found, after[..end])

    next = after[end..].first_where(other => known.has(other))
    if next != line and may_go(line, after, goal) { continue }
    at = end + (after[end..].find(line) else return false)
    proof subsequence.kept_by_longer_prefix(found, after, end, at + 1)
    proof subsequence.extended_by_match(found, after, end, at)
    end = at + 1
  }

  true
}

// A rule may go if it's in a request's way today, and can match nothing outside that request. So
// may one that names just a folder on the way, if the edited list excludes that folder's contents.
// A folder to restore only has its blanket rules in its way, and those that exclude it.
pub fn may_go(line: Str, after: [Str], goal: Goal) -> Bool {
  // The harm: a line that matches nothing today never goes.
  claim if result {
    any entry in goal.inventory.entries { verdict(read_lines([line]), entry) is not :unmatched }
  }

  spelled = spelled_path(line) else return false
  top = goal.inventory.resolve(spelled)
  rule = read_lines([line])
  reached = goal.inventory.covered_by(top)
  if reached.first() != top {
    false
  } else if verdict(rule, top) is :included {
    goal.asks(:excluded, top)
  } else if goal.asks(:synced, top) {
    reached.any(entry => verdict(rule, entry) is :ignored and not goal.asks(:excluded, entry))
  } else if goal.restores(top) {
    verdict(rule, top) is :ignored
      or (is_blanket(line, top) and reached.any(entry => verdict(rule, entry) is :ignored))
  } else {
    goal.needs_open(top)
      and verdict(rule, top) is :ignored
      and after.any(other => is_blanket(other, top))
  }
}

// The names that a rule spells out before its first wildcard, such as a/b for /a/b/*.o. It can't
// match outside that path. A rule with no slash before its end has none, as it matches at any
// depth.
fn spelled_path(line: Str) -> Entry? {
  bare = line.trim_prefix("!")
  trimmed = bare.trim_end_chars(" ")
  escapes = trimmed.size - trimmed.trim_end_chars("\\").size
  pattern = if escapes % 2 == 1 { "{trimmed} " } else { "{trimmed.trim_suffix("/")}" }
  if not pattern.has('/') { return none }

  var path = "", is_escaped = false
  for char in pattern.trim_prefix("/").chars {
    if char is '*' | '?' | '[' and not is_escaped {
      (folder, some(_)) = path.cut_last('/') else return none
      return Entry { path: folder }
    }

    is_escaped = char == '\\' and not is_escaped
    if not is_escaped { path.push_char(char) }
  }

  Entry { path }
}
