// An exclusion list, which is kept line by line so that it's written back just as it was read.
import ./entry { Entry }
import ./rule { Rule, State }

const byte_order_mark = "\u{FEFF}"

// `raw` includes the line's ending.
pub data Line { raw: Text, rule: Rule? }

pub type RuleList { pub readonly lines: List<Line>, has_byte_order_mark: Bool }

// The last rule that matches `entry`, and the index of its line.
pub data Match { index: Size, rule: Rule, entry: Entry }

fn Line.parse(raw: Str) -> Line {
  Line { raw, rule: Rule.parse(raw.trim_suffix("\n").trim_suffix("\r")) }
}

pub fn Line.matches(self, entry: Entry) -> Bool { @rule is some(rule) and rule.matches(entry) }

pub fn RuleList.parse(text: Str) -> RuleList {
  var lines = List<Line>(), rest = text.trim_prefix(byte_order_mark)
  while not rest.is_empty() {
    end = if rest.find('\n') is some(at) { at + 1 } else { rest.size }
    lines.push(Line.parse(rest[..end]))
    rest = rest[end..]
  }

  RuleList { lines, has_byte_order_mark: text.starts_with(byte_order_mark) }
}

pub fn RuleList.text(self) -> Text {
  var text = ""
  if @has_byte_order_mark { text.add(byte_order_mark) }
  for line in @lines { text.add(line.raw) }
  text
}

// Doesn't look at the folders above the entry.
pub fn RuleList.last_match(self, entry: Entry) -> Match? {
  for index, line in reverse @lines {
    if line.rule is some(rule) and rule.matches(entry) { return Match { index, rule, entry } }
  }

  none
}

// The rule that decides the entry's state: the one that excludes the outermost excluded folder
// above it, or else its own last match.
pub fn RuleList.decider(self, entry: Entry) -> Match? {
  for folder in entry.parents() {
    if @last_match(folder) is some(found) and found.rule.effect is :excluded { return found }
  }

  @last_match(entry)
}

// What no rule decides is synced.
pub fn RuleList.state(self, entry: Entry) -> State { @decider(entry)?.rule.effect else :synced }
