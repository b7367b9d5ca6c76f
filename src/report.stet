// Tells the user what changed in the list, and which rule now decides each requested path.
import parallel
import printf
import ./editor { Edit }
import ./entry { Entry }
import ./goal { Aim, Goal, Request }
import ./list_text { read_lines }
import ./planner/reopening { folders_to_reopen }
import ./rule_list { Line, RuleList }

pub fn describe(change: Edit, goal: Goal, is_dry_run: Bool) -> Text {
  edits = line_edits(change.before.list, change.after)
  var lines: List<Text> = [heading(not edits.is_empty(), is_dry_run)]
  lines.append(edits)
  for request in goal.requests {
    lines.push("")
    lines.append(explain(change, goal, request))
  }

  // File names can be anyone's, and mustn't control the terminal.
  lines.map(line => printf.replace_control_chars(line) + "\n").join("")
}

table heading(has_edits: Bool, is_dry_run: Bool) -> Str {
  false | _     => "The list needs no change."
  true  | false => "Changed the list:"
  true  | true  => "Would change the list (dry run, nothing is saved):"
}

fn line_edits(before: RuleList, after: RuleList) -> List<Text> {
  kept = Set.of(after.lines.filter_map(line => line.origin))
  var edits = List<Text>()
  for index, line in before.lines {
    if not kept.has(index) {
      edits.push("  removed old line {index + 1}: {rule_text(line)}")
    }
  }

  for index, line in after.lines {
    match line.origin {
      none => edits.push("  added line {index + 1}: {added_text(line)}")
      some(origin) if before.lines[origin].raw != line.raw => {
        was = rule_text(before.lines[origin])
        edits.push("  narrowed line {index + 1}: {rule_text(line)} (was {was})")
      }
      some(_) => {}
    }
  }

  edits
}

fn rule_text(line: Line) -> Text {
  line.rule?.text else panic("only rules are removed, narrowed or cited")
}

// An added line that isn't a rule is one of the note's comments.
fn added_text(line: Line) -> Text { line.rule?.text else line.text() }

fn explain(change: Edit, goal: Goal, request: Request) -> List<Text> {
  // A guess never goes unsaid, and nothing else is called one. The first line begins with the path.
  spec is_guess = request.is_missing and not request.entry.path.ends_with("/")
  claim if is_guess {
    result.last() == "  taken as a file; if it's a folder, ask for {request.entry.path}/ instead"
  }

  claim every i in 1..result.size {
    if result[i].starts_with("  taken as") { is_guess and i == result.size - 1 }
  }

  top = request.entry

  // In a request's path, a change is to exclude only where that was asked, and otherwise to sync.
  changed = change.changed.filter(
    entry => top.covers(entry) and goal.asks(:excluded, entry) == (request.aim is :excluded)
  )
  var summary = "{top.path} {outcome(request.aim, not changed.is_empty())}"
  if top.is_folder() and not changed.is_empty() {
    files = count_files(goal.inventory.covered_by(top)).with_noun("file", "files")
    summary.add(" ({count_files(changed).with_commas()} of {files} changed)")
  }

  var lines: List<Text> = [summary, "  {reason(change.after, top)}"]
  if request.aim is not :excluded {
    for folder in folders_to_reopen(change.before, goal, top) {
      lines.push("  reopened its parent {folder.path}")
    }
  }

  if request.aim is :restored {
    lines.append(exclusions(change, goal.inventory.covered_by(top)))
  }

  if request.is_missing and not top.is_folder() {
    lines.push("  taken as a file; if it's a folder, ask for {top.path}/ instead")
  }

  lines
}

fn count_files(entries: [Entry]) -> Int { entries.count(entry => not entry.is_folder()) }

// A file that a rule excludes, or a folder with the number of files that it hides.
data Excluded { path: Str, files: Int }

// How many files each rule excludes, in line order. `entries` are an open folder's, in their order.
fn exclusions(change: Edit, entries: [Entry]) -> List<Text> {
  claim every line in result { not line.starts_with("  taken as") }

  list = change.after
  var outermost = List<Excluded>()
  for entry in entries {
    files = if entry.is_folder() { 0 } else { 1 }

    // All that a folder hides comes directly after it.
    if outermost.last() is some(last)
        and last.path.ends_with("/")
        and entry.path.starts_with(last.path) {
      outermost[outermost.size - 1].files += files
    } else if change.states.excludes(entry) {
      outermost.push(Excluded { path: entry.path, files })
    }
  }

  var lines = List<Text>()
  for index, count in files_by_last_match(list.lines, edit outermost) {
    if count == 0 { continue }
    rule = rule_text(list.lines[index])
    lines.push("  {count.with_noun("file", "files")} excluded by line {index + 1}: {rule}")
  }

  lines
}

// Gives a count for each line. Trying every rule on every path is far slower than the library's
// reader, but that can't say which rule matched. So this asks it about half of the lines at a time.
fn files_by_last_match(lines: [Line], edit excluded: [Excluded]) -> List<Int> {
  if lines.size == 1 or excluded.is_empty() {
    return List.filled(lines.size, excluded.sum(item => item.files))
  }

  middle = lines.size / 2
  later_rules = read_lines(lines[middle..].map(line => line.text()))
  verdicts =
    parallel.map(excluded, item => later_rules.last_match(item.path, item.path.ends_with("/")))
  var split = 0
  for index, verdict in verdicts {
    if verdict is :unmatched {
      excluded.swap(split, index)
      split += 1
    }
  }

  files_by_last_match(lines[..middle], edit excluded[..split])
    + files_by_last_match(lines[middle..], edit excluded[split..])
}

table outcome(aim: Aim, has_changed: Bool) -> Str {
  :synced   | true  => "now syncs"
  :synced   | false => "already syncs"
  :excluded | true  => "is now excluded"
  :excluded | false => "is already excluded"
  :restored | true  => "is now restored"
  :restored | false => "is already restored"
}

fn reason(list: RuleList, entry: Entry) -> Text {
  found = list.decider(entry) else return "no rule matches it, so it syncs by default"
  place = "line {found.index + 1}: {found.rule.text}"
  if found.entry == entry {
    "decided by {place}"
  } else {
    "hidden inside {found.entry.path}, which is excluded by {place}"
  }
}
