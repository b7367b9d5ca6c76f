// Reads a report as a user would, and compares it with the list's text before and after.
import ./cases { Case, Wish, folders_above, is_within, verdict }
import ./goal { Aim }

pub fn expect_true_report(report: Str, case: Case, edited: Str) {
  sections = report.trim_suffix("\n").split_text("\n\n").list()
  edits = sections[0].lines()
  expect edits[0]
    == if edited == case.list { "The list needs no change." } else { "Changed the list:" }

  // Making the listed edits by hand gives the new list.
  expect replayed(case, edits[1..]).join("\n") == edited.lines().join("\n")

  before = case.excluded_by(case.list)
  after = case.excluded_by(edited)
  changed = case.paths.filter(path => before.has(path) != after.has(path))
  explanations = case.wishes.map(wish => explanation(case, wish, changed, edited.lines()))
  expect sections[1..].join("\n\n") == explanations.join("\n\n")
}

// Removals go by the old line numbers, and the other edits by the new ones.
fn replayed(case: Case, edits: [Str]) -> List<Text> {
  var lines = copy case.lines, removed = 0
  for listed in edits {
    (place, some(rule)) = listed.cut_text(": ") else panic("an edit has no rule")
    (action, some(number)) = place.cut_last(' ') else panic("an edit has no line")
    index = (number.to_int() else panic("an edit has no line number")) - 1
    match action {
      "  removed old line" => {
        line = lines.remove(index - removed)
        expect rule_in(line) == rule and case.may_lose(line)
        removed += 1
      }
      "  narrowed line" => {
        (now, _) = rule.cut_text(" (was ")
        expect rule == "{now} (was {rule_in(lines[index])})"
        expect case.may_lose(lines[index]) and now.ends_with("/*")
        lines[index] = now
      }
      "  added line" => lines.insert(index, rule)
      else => panic("an edit of an unknown kind")
    }
  }

  lines
}

// What a note should make of a list that was edited without one, going by that run's report.
pub fn noted(edited: Str, report: Str, comments: [Str], ending: Str) -> Text {
  var text = if edited.starts_with("\u{FEFF}") { "\u{FEFF}" } else { "" }, is_in_group = false
  for index, line in edited.trim_prefix("\u{FEFF}").split('\n').list() {
    is_new = ["added", "narrowed"].any(action => report.contains("  {action} line {index + 1}: "))
    if index > 0 { text.push('\n') }
    if is_new and not is_in_group { text.add(comments.join(ending) + ending) }
    text.add(line)
    is_in_group = is_new
  }

  text
}

fn explanation(case: Case, wish: Wish, changed: [Text], lines: [Str]) -> Text {
  var text = "{summary(case, wish, changed)}\n  {reason(wish.path, lines)}"

  // A parent that was requested too has its own explanation.
  for folder in folders_above(wish.path) {
    if wish.aim is not :excluded and changed.has(folder) and case.is_only_on_the_way(folder) {
      text.add("\n  reopened its parent {folder}")
    }
  }

  if wish.aim is :restored { text.add(exclusions(case, wish.path, lines)) }

  if is_file(wish.path) and case.missing.has(wish.path) {
    text.add("\n  taken as a file; if it's a folder, ask for {wish.path}/ instead")
  }

  text
}

fn exclusions(case: Case, folder: Str, lines: [Str]) -> Text {
  files = case.paths.filter(path => is_file(path) and is_within(path, folder))
  reasons = files.map(file => reason(file, lines))
  var text = ""
  for index, line in lines {
    count = reasons.count(given => given.ends_with(" by {cited(lines, index)}"))
    if count > 0 and not line.starts_with("!") {
      noun = if count == 1 { "file" } else { "files" }
      text.add("\n  {count} {noun} excluded by {cited(lines, index)}")
    }
  }

  text
}

fn summary(case: Case, wish: Wish, changed: [Text]) -> Text {
  inside = case.paths.filter(path => is_within(path, wish.path))
  counted: Aim = if wish.aim is :restored { :synced } else { wish.aim }
  granted = inside.filter(path => changed.has(path) and case.wish_for(path) == counted)
  (already, now) = match wish.aim {
    :restored => ("is already restored", "is now restored")
    :synced => ("already syncs", "now syncs")
    :excluded => ("is already excluded", "is now excluded")
  }

  if granted.is_empty() { return "{wish.path} {already}" }
  if is_file(wish.path) { return "{wish.path} {now}" }

  total = inside.count(path => is_file(path))
  noun = if total == 1 { "file" } else { "files" }
  "{wish.path} {now} ({granted.count(path => is_file(path))} of {total} {noun} changed)"
}

fn is_file(path: Str) -> Bool { not path.ends_with("/") }

fn reason(path: Str, lines: [Str]) -> Text {
  for folder in folders_above(path) {
    if last_match(folder, lines) is some(index) and not lines[index].starts_with("!") {
      return "hidden inside {folder}, which is excluded by {cited(lines, index)}"
    }
  }

  index = last_match(path, lines) else return "no rule matches it, so it syncs by default"
  "decided by {cited(lines, index)}"
}

fn last_match(path: Str, lines: [Str]) -> Int? {
  lines.find_last_where(line => verdict(line, path) is not :unmatched)
}

fn cited(lines: [Str], index: Int) -> Text { "line {index + 1}: {rule_in(lines[index])}" }

// A space at the end is only part of a rule if it's escaped.
fn rule_in(line: Str) -> Str {
  if line.ends_with(`\ `) { line } else { line.trim_end() }
}
