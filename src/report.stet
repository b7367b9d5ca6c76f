// Tells the user what changed in the list, and which rule now decides each requested path.
import printf
import ./counts
import ./editor { Edit }
import ./entry { Entry }
import ./goal { Aim, Goal, Request }
import ./planner/reopening { folders_to_reopen }
import ./rule_list { Line, RuleList }

pub fn describe(change: Edit, goal: Goal, is_dry_run: Bool) -> Text {
  edits = line_edits(change.before.list, change.after)
  var lines: List<Text> = [heading(not edits.is_empty(), is_dry_run)]
  lines.append(edits)
  for request in goal.requests {
    lines.push("")
    lines.append(explain(change, goal, request))
  }

  // File names can be anyone's, and mustn't control the terminal.
  lines.map(line => printf.replace_control_chars(line) + "\n").join("")
}

table heading(has_edits: Bool, is_dry_run: Bool) -> Str {
  false | _     => "The list needs no change."
  true  | false => "Changed the list:"
  true  | true  => "Would change the list (dry run, nothing is saved):"
}

fn line_edits(before: RuleList, after: RuleList) -> List<Text> {
  kept = Set.of(after.lines.filter_map(line => line.origin))
  var edits = List<Text>()
  for index, line in before.lines {
    if not kept.has(index) {
      edits.push("  removed old line {index + 1}: {rule_text(line)}")
    }
  }

  for index, line in after.lines {
    match line.origin {
      none => edits.push("  added line {index + 1}: {added_text(line)}")
      some(origin) if before.lines[origin].raw != line.raw => {
        was = rule_text(before.lines[origin])
        edits.push("  narrowed line {index + 1}: {rule_text(line)} (was {was})")
      }
      some(_) => {}
    }
  }

  edits
}

fn rule_text(line: Line) -> Text {
  line.rule?.text else panic("only rules are removed, narrowed or cited")
}

// An added line that isn't a rule is one of the note's comments.
fn added_text(line: Line) -> Text { line.rule?.text else line.text() }

fn explain(change: Edit, goal: Goal, request: Request) -> List<Text> {
  // A guess never goes unsaid, and nothing else is called one. The first line begins with the path.
  spec is_guess = request.is_missing and not request.entry.path.ends_with("/")
  claim if is_guess {
    result.last() == "  taken as a file; if it's a folder, ask for {request.entry.path}/ instead"
  }

  claim every i in 1..result.size {
    if result[i].starts_with("  taken as") { is_guess and i == result.size - 1 }
  }

  opening: List<Text> = [summary(change, goal, request), "  {reason(change.after, request.entry)}"]
  opening
    + reopened_lines(change, goal, request)
    + exclusion_lines(change, goal, request)
    + guess_lines(request)
}

fn summary(change: Edit, goal: Goal, request: Request) -> Text {
  files = counts.changed_files(change, goal, request)
  sentence = "{request.entry.path} {outcome(request.aim, files is not none)}"
  if request.entry.is_folder() and files is some(count) {
    total = count.total.with_noun("file", "files")
    "{sentence} ({count.changed.with_commas()} of {total} changed)"
  } else {
    sentence
  }
}

table outcome(aim: Aim, has_changed: Bool) -> Str {
  :synced   | true  => "now syncs"
  :synced   | false => "already syncs"
  :excluded | true  => "is now excluded"
  :excluded | false => "is already excluded"
  :restored | true  => "is now restored"
  :restored | false => "is already restored"
}

fn reason(list: RuleList, entry: Entry) -> Text {
  found = list.decider(entry) else return "no rule matches it, so it syncs by default"
  place = "line {found.index + 1}: {found.rule.text}"
  if found.entry == entry {
    "decided by {place}"
  } else {
    "hidden inside {found.entry.path}, which is excluded by {place}"
  }
}

fn reopened_lines(change: Edit, goal: Goal, request: Request) -> List<Text> {
  claim every line in result { not line.starts_with("  taken as") }

  if request.aim is :excluded { return [] }
  folders = folders_to_reopen(change.before, goal, request.entry)
  folders.map(folder => "  reopened its parent {folder.path}")
}

fn exclusion_lines(change: Edit, goal: Goal, request: Request) -> List<Text> {
  claim every line in result { not line.starts_with("  taken as") }

  if request.aim is not :restored { return [] }
  var lines = List<Text>()
  for index, count in counts.excluded_by_line(change, goal, request.entry) {
    if count == 0 { continue }
    rule = rule_text(change.after.lines[index])
    lines.push("  {count.with_noun("file", "files")} excluded by line {index + 1}: {rule}")
  }

  lines
}

fn guess_lines(request: Request) -> List<Text> {
  if not request.is_missing or request.entry.is_folder() { return [] }
  ["  taken as a file; if it's a folder, ask for {request.entry.path}/ instead"]
}
