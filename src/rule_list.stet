// An exclusion list, which is kept line by line so that it's written back just as it was read.
import ./entry { Entry }
import ./note { Note }
import ./rule { Rule, State }
import ./subsequence { is_subsequence, kept_by_insertion, kept_by_removal }

const byte_order_mark = "\u{FEFF}"

// `raw` includes the line's ending. `origin` is its index in the list as that was read, and is none
// for a line that has been added since.
pub data Line { raw: Text, rule: Rule?, origin: Size? }

pub type RuleList { pub readonly lines: List<Line>, has_byte_order_mark: Bool, line_ending: Text }

// The last rule that matches `entry`, and the index of its line.
pub data Match { index: Size, rule: Rule, entry: Entry }

fn Line.parse(raw: Str, origin: Size) -> Line {
  Line { raw, rule: Rule.parse(without_ending(raw)), origin }
}

pub fn Line.text(self) -> Str { without_ending(@raw) }

fn without_ending(raw: Str) -> Str { raw.trim_suffix("\n").trim_suffix("\r") }

pub fn Line.is_added(self) -> Bool { @origin is none }

pub fn Line.matches(self, entry: Entry) -> Bool { @rule is some(rule) and rule.matches(entry) }

// A blanket rule of a folder excludes all that's directly in it, as /a/*, /a/** and * do for a.
pub fn Line.is_blanket_of(self, folder: Entry) -> Bool {
  @rule is some(rule) and rule.effect is :excluded and rule.matches_all_in(folder)
}

// Whether it's a rule that has been added or narrowed since `original` was read.
fn Line.is_new_rule(self, original: RuleList) -> Bool {
  if @rule is none { return false }
  origin = @origin else return true
  original.lines[origin].raw != @raw
}

pub fn RuleList.parse(text: Str) -> RuleList {
  var lines = List<Line>(), rest = text.trim_prefix(byte_order_mark)
  while not rest.is_empty() {
    end = if rest.find('\n') is some(at) { at + 1 } else { rest.size }
    lines.push(Line.parse(rest[..end], lines.size))
    rest = rest[end..]
  }

  uses_crlf = lines.first() is some(first) and first.raw.ends_with("\r\n")
  RuleList {
    lines,
    has_byte_order_mark: text.starts_with(byte_order_mark),
    line_ending: if uses_crlf { "\r\n" } else { "\n" },
  }
}

pub fn RuleList.text(self) -> Text {
  var text = ""
  for index, line in @lines {
    text.add(line.raw)

    // The line that used to be last may have no ending, or half of one.
    if index < @lines.size - 1 and not line.raw.ends_with("\n") {
      if line.raw.ends_with("\r") { text.push('\n') } else { text.add(@line_ending) }
    }
  }

  // A mark that's part of a pattern has to stay so, even if its line has become the first.
  if @has_byte_order_mark or text.starts_with(byte_order_mark) {
    byte_order_mark + text
  } else {
    text
  }
}

spec fn RuleList.matches_last(self, index: Int, entry: Entry) -> Bool {
  0 <= index < @lines.size
    and @lines[index].matches(entry)
    and every later in index + 1..@lines.size { not @lines[later].matches(entry) }
}

spec fn RuleList.is_last_match(self, found: Match) -> Bool {
  @matches_last(found.index, found.entry)
    and @lines[found.index].rule is some(rule)
    and identical(rule, found.rule)
}

// Whether the last rule that matches the folder excludes it.
spec fn RuleList.closes(self, folder: Entry) -> Bool {
  any index, line in @lines {
    @matches_last(index, folder) and line.rule is some(rule) and rule.effect is :excluded
  }
}

spec fn RuleList.is_reachable(self, entry: Entry) -> Bool {
  every folder: Entry {
    if folder.is_above(entry) { not @closes(folder) }
  }
}

// Doesn't look at the folders above the entry.
pub fn RuleList.last_match(self, entry: Entry) -> Match? {
  claim match result {
    some(found) => found.entry == entry and @is_last_match(found)
    none => every line in @lines { not line.matches(entry) }
  }

  for index, line in reverse @lines {
    if line.rule is some(rule) and rule.matches(entry) { return Match { index, rule, entry } }
  }

  none
}

// The rule that decides the entry's state: the one that excludes the outermost excluded folder
// above it, or else its own last match.
pub fn RuleList.decider(self, entry: Entry) -> Match? {
  claim if result is some(found) {
    @is_last_match(found)
      and @is_reachable(found.entry)
      and (found.entry == entry or (found.entry.is_above(entry) and found.rule.effect is :excluded))
  }

  claim if result is none {
    @is_reachable(entry) and every line in @lines { not line.matches(entry) }
  }

  folders = entry.parents()
  for done, folder in folders {
    // The first excluded folder that's met is the outermost.
    invariant every outer in folders[..done] { not @closes(outer) }

    if @last_match(folder) is some(found) and found.rule.effect is :excluded { return found }
  }

  @last_match(entry)
}

// What no rule decides is synced.
pub fn RuleList.state(self, entry: Entry) -> State { @decider(entry)?.rule.effect else :synced }

// Whether the list has all these lines, as often and in the same order.
pub spec fn RuleList.keeps(self, lines: [Line]) -> Bool { is_subsequence(lines, @lines) }

pub fn RuleList.insert(edit self, index: Size, take rule: Rule) {
  claim every kept: List<Line> {
    if (old self).keeps(kept) { @keeps(kept) }
  } by {
    kept_by_insertion(kept, old @lines, index, @lines[index])
  }

  @lines.insert(index, @line_for(rule, none))
}

pub fn RuleList.remove(edit self, index: Size) {
  claim every kept: List<Line> {
    if (old self).keeps(kept) and not kept.has((old @lines)[index]) { @keeps(kept) }
  } by {
    kept_by_removal(kept, old @lines, index)
  }

  _ = @lines.remove(index)
}

pub fn RuleList.rewrite(edit self, index: Size, take rule: Rule) {
  claim every kept: List<Line> {
    if (old self).keeps(kept) and not kept.has((old @lines)[index]) { @keeps(kept) }
  } by {
    kept_by_removal(kept, old @lines, index)
    kept_by_insertion(kept, (old @lines).without(index), index, @lines[index])
  }

  @lines[index] = @line_for(rule, @lines[index].origin)
}

// Whether the line is a rule, and isn't one of the original's lines as it was.
spec fn is_changed(line: Line, original: RuleList) -> Bool {
  line.rule is not none
    and not (line.origin is some(at) and original.lines.get(at)?.raw == line.raw)
}

spec fn is_note_above(lines: [Line], index: Int, note: Note, ending: Str) -> Bool {
  start = index - note.comments.size
  0 <= start and index <= lines.size and every offset, comment in note.comments {
    line = lines[start + offset]
    line.origin is none and line.raw.bytes == comment.bytes + ending.bytes
  }
}

spec fn are_noted(lines: [Line], note: Note, original: RuleList, ending: Str) -> Bool {
  every index, line in lines {
    if is_changed(line, original) {
      (index > 0 and is_changed(lines[index - 1], original))
        or is_note_above(lines, index, note, ending)
    }
  }
}

// Whether each added or narrowed rule is directly below another, or below a new copy of the note.
pub spec fn RuleList.has_note(self, note: Note, original: RuleList) -> Bool {
  are_noted(@lines, note, original, @line_ending)
}

// The rules and the user's own lines, which is all but a note that has been added.
spec fn without_note(lines: [Line]) -> [Line] {
  lines.filter(line => line.rule is not none or line.origin is not none)
}

// Puts the note above each group of rules that have been added or narrowed since `original`.
pub fn RuleList.with_note(self, note: Note, original: RuleList) -> RuleList {
  claim result.has_note(note, original)
  claim identical(without_note(result.lines), without_note(@lines))

  comments = note.comments.map(text => Line { raw: text + @line_ending, rule: none, origin: none })
  var lines = List<Line>()
  for index, line in @lines {
    invariant are_noted(lines, note, original, @line_ending)
    invariant identical(without_note(lines), without_note(@lines[..index]))
    invariant if index > 0 {
      lines.size > 0 and identical(lines[lines.size - 1], @lines[index - 1])
    }

    if line.is_new_rule(original) and (index == 0 or not @lines[index - 1].is_new_rule(original)) {
      lines.extend(comments)
    }

    lines.push(line)
  }

  RuleList { ..self, lines }
}

fn RuleList.line_for(self, take rule: Rule, origin: Size?) -> Line {
  // A reader drops one carriage return, so a name that ends in one, as a Mac's Icon does, needs
  // two.
  raw = if rule.text.ends_with("\r") { rule.text + "\r\n" } else { rule.text + @line_ending }
  Line { raw, rule, origin }
}
