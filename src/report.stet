// Tells the user what changed in the list, and which rule now decides each requested path.
import glob
import printf
import ./editor { Edit }
import ./entry { Entry }
import ./goal { Aim, Goal, Request }
import ./planner
import ./rule_list { Line, Match, RuleList }

pub fn describe(change: Edit, goal: Goal, is_dry_run: Bool) -> Text {
  edits = line_edits(change.before, change.after)
  var lines: List<Text> = [heading(not edits.is_empty(), is_dry_run)]
  lines.append(edits)
  for request in goal.requests {
    lines.push("")
    lines.append(explain(change, goal, request))
  }

  // File names can be anyone's, and mustn't control the terminal.
  lines.map(line => printf.replace_control_chars(line) + "\n").join("")
}

table heading(has_edits: Bool, is_dry_run: Bool) -> Str {
  false | _     => "The list needs no change."
  true  | false => "Changed the list:"
  true  | true  => "Would change the list (dry run, nothing is saved):"
}

fn line_edits(before: RuleList, after: RuleList) -> List<Text> {
  kept = Set.of(after.lines.filter_map(line => line.origin))
  var edits = List<Text>()
  for index, line in before.lines {
    if not kept.has(index) {
      edits.push("  removed old line {index + 1}: {rule_text(line)}")
    }
  }

  for index, line in after.lines {
    match line.origin {
      none => edits.push("  added line {index + 1}: {rule_text(line)}")
      some(origin) if before.lines[origin].raw != line.raw => {
        was = rule_text(before.lines[origin])
        edits.push("  narrowed line {index + 1}: {rule_text(line)} (was {was})")
      }
      some(_) => {}
    }
  }

  edits
}

fn rule_text(line: Line) -> Text { line.rule?.text else panic("only rules are edited or cited") }

fn explain(change: Edit, goal: Goal, request: Request) -> List<Text> {
  // A guess never goes unsaid, and nothing else is called one. The first line begins with the path.
  spec is_guess = request.is_missing and not request.entry.path.ends_with("/")
  claim if is_guess {
    result.last() == "  taken as a file; if it's a folder, ask for {request.entry.path}/ instead"
  }

  claim every i in 1..result.size {
    if result[i].starts_with("  taken as") { is_guess and i == result.size - 1 }
  }

  top = request.entry

  // In a request's path, a change is to exclude only where that was asked, and otherwise to sync.
  changed = change.changed.filter(
    entry => top.covers(entry) and goal.asks(:excluded, entry) == (request.aim is :excluded)
  )
  var summary = "{top.path} {outcome(request.aim, not changed.is_empty())}"
  if top.is_folder() and not changed.is_empty() {
    files = count_files(goal.inventory.covered_by(top)).with_noun("file", "files")
    summary.add(" ({count_files(changed).with_commas()} of {files} changed)")
  }

  var lines: List<Text> = [summary, "  {reason(change.after, top)}"]
  if request.aim is not :excluded {
    for folder in planner.folders_to_reopen(change.before, goal, top) {
      lines.push("  reopened its parent {folder.path}")
    }
  }

  if request.aim is :restored {
    lines.append(exclusions(change, goal.inventory.covered_by(top)))
  }

  if request.is_missing and not top.is_folder() {
    lines.push("  taken as a file; if it's a folder, ask for {top.path}/ instead")
  }

  lines
}

fn count_files(entries: [Entry]) -> Int { entries.count(entry => not entry.is_folder()) }

// How many files each rule excludes, in line order. `entries` are an open folder's, in their order.
fn exclusions(change: Edit, entries: [Entry]) -> List<Text> {
  // The library's reader doesn't have to try every rule, but it can't say which one matched.
  indexed = glob.parse_gitignore(change.text)
  var counts = List.filled(change.after.lines.size, 0), decider: Match? = none
  for entry in entries {
    // All that a folder hides comes directly after it.
    if not (decider is some(folder) and folder.entry.covers(entry)) {
      is_excluded = indexed.last_match(entry.path, entry.is_folder()) is :ignored
      decider = if is_excluded { change.after.last_match(entry) } else { none }
    }

    if decider is some(found) and not entry.is_folder() { counts[found.index] += 1 }
  }

  var lines = List<Text>()
  for index, count in counts {
    if count == 0 { continue }
    rule = rule_text(change.after.lines[index])
    lines.push("  {count.with_noun("file", "files")} excluded by line {index + 1}: {rule}")
  }

  lines
}

table outcome(aim: Aim, has_changed: Bool) -> Str {
  :synced   | true  => "now syncs"
  :synced   | false => "already syncs"
  :excluded | true  => "is now excluded"
  :excluded | false => "is already excluded"
  :restored | true  => "is now restored"
  :restored | false => "is already restored"
}

fn reason(list: RuleList, entry: Entry) -> Text {
  found = list.decider(entry) else return "no rule matches it, so it syncs by default"
  place = "line {found.index + 1}: {found.rule.text}"
  if found.entry == entry {
    "decided by {place}"
  } else {
    "hidden inside {found.entry.path}, which is excluded by {place}"
  }
}
