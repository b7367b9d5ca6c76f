// The numbers in a report.
import parallel
import ./editor { Edit }
import ./entry { Entry }
import ./goal { Goal, Request }
import ./list_text { read_lines }
import ./rule_list { Line }
import ./survey { Survey }

pub data FileCounts { changed: Int, total: Int }

// Counts the files in a request's path. Returns none if nothing changed for it, not even a folder.
pub fn changed_files(change: Edit, goal: Goal, request: Request) -> FileCounts? {
  top = request.entry

  // In a request's path, a change is to exclude only where that was asked, and otherwise to sync.
  changed = change.changed.filter(
    entry => top.covers(entry) and goal.asks(:excluded, entry) == (request.aim is :excluded)
  )
  if changed.is_empty() { return none }
  FileCounts { changed: count_files(changed), total: count_files(goal.inventory.covered_by(top)) }
}

fn count_files(entries: [Entry]) -> Int { entries.count(entry => not entry.is_folder()) }

// For each line of the edited list, how many files it excludes in a folder that syncs.
pub fn excluded_by_line(change: Edit, goal: Goal, folder: Entry) -> List<Int> {
  var excluded = outermost_excluded(goal.inventory.covered_by(folder), change.states)
  files_by_last_match(change.after.lines, edit excluded)
}

// A file that a rule excludes, or a folder with the number of files that it hides. Reaching the
// path through a borrowed Entry would slow a large restore by some 6%.
data Excluded { path: Str, files: Int }

// `entries` are in the inventory's order, so all that a folder hides comes directly after it.
fn outermost_excluded(entries: [Entry], states: Survey) -> List<Excluded> {
  var found = List<Excluded>(), last: read Entry? = none
  for entry in entries {
    files = if entry.is_folder() { 0 } else { 1 }
    if last is some(excluded) and excluded.covers(entry) {
      found[found.size - 1].files += files
    } else if states.excludes(entry) {
      found.push(Excluded { path: entry.path, files })
      last = entry
    }
  }

  found
}

// Gives a count for each line. Trying every rule on every path is far slower than the library's
// reader, but that can't say which rule matched. So this asks it about half of the lines at a time.
// It reorders `excluded`, so that each half gets its share without a copy.
fn files_by_last_match(lines: [Line], edit excluded: [Excluded]) -> List<Int> {
  if lines.size == 1 or excluded.is_empty() {
    return List.filled(lines.size, excluded.sum(item => item.files))
  }

  middle = lines.size / 2
  split = move_unmatched_to_front(edit excluded, lines[middle..])
  files_by_last_match(lines[..middle], edit excluded[..split])
    + files_by_last_match(lines[middle..], edit excluded[split..])
}

// Returns how many there are that none of the lines matches.
fn move_unmatched_to_front(edit excluded: [Excluded], lines: [Line]) -> Int {
  rules = read_lines(lines.map(line => line.text()))

  // The reader knows a folder by its slash.
  are_unmatched = parallel.map(excluded, item => rules.last_match(item.path, false) is :unmatched)
  var count = 0
  for index, is_unmatched in are_unmatched {
    if is_unmatched {
      excluded.swap(count, index)
      count += 1
    }
  }

  count
}
