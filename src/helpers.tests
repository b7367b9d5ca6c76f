import ./entry { Entry }
import ./goal { Aim, Goal }
import ./inventory { Inventory }
import ./old_list { OldList }
import ./planner
import ./rule { Rule }

// To fit a list or an inventory on one line, the tests write it with spaces between its lines.
pub fn as_lines(spaced: Str) -> Text { spaced.replace(" ", "\n") }

pub fn rule_of(text: Str) -> Rule { Rule.parse(text) else panic("not a rule") }

// Both arguments have spaces between their paths. "+a -b ~c" asks to sync a, to exclude b and to
// restore c.
pub fn goal_of(files: Str, wishes: Str, allow_missing: Bool = false) -> Goal {
  Goal(Inventory.parse(as_lines(files)), wishes.words().map(wish_of), allow_missing)
}

fn wish_of(word: Str) -> (Text, Aim) { (word[1..], aim_of(word[0])) }

table aim_of(sign: u8) -> Aim {
  '+'  => :synced
  '~'  => :restored
  else => :excluded
}

// What the planner makes of a list, with none of the editor's checks.
pub fn planned_text(list: Str, goal: Goal) -> Text {
  planner.plan(OldList(list, goal), goal).text()
}

// The same, for lists that have spaces between their lines.
pub fn planned(list: Str, files: Str, wishes: Str) -> Text {
  planned_text(as_lines(list), goal_of(files, wishes)).lines().join(" ")
}

// Every text that's made of 1 to `max_count` of the pieces.
pub fn all_texts(pieces: [Str], max_count: Int) -> List<Text> {
  if max_count == 0 { return [] }
  var starts = all_texts(pieces, max_count - 1)
  starts.push("")
  starts.flat_map(start => pieces.map(piece => start + piece))
}

// About 66,000 lines, with every short mix of gitignore's syntax.
pub fn short_lines() -> List<Text> {
  all_texts(["a", "/", "*", "**", "?", "[a/]", `\`, " ", "!"], 5)
}

// Files and folders for those lines to match.
pub fn short_entries() -> List<Entry> {
  folders = all_texts(["a/", "aa/", "*/", "a /"], 3).map(path => Entry { path })
  folders + folders.map(folder => folder.as_file())
}
