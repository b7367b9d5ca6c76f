// Random lists, inventories and requests, and a plain model of what should come of them.
//
// The model starts from what a user would type, and uses none of the program's code. So it notices
// a path that's lost on its way into the goal.
import glob
import random
import ./goal { Aim, Goal }
import ./inventory { Inventory }
import ./note { Note }

// There are few names, so that rules, files and requests often overlap.
const names = "a,a,b,b,c,x.o,y.o,*,[a] "
const patterns = `a,a,b,b,c,x.o,*,*,**,*.o,?,[ab],[!a]*,\*,gone`

const often_in_the_way = "* /a/ /a/* /a/** /b/** /a/b/* /*/*/* **/a/* b/ *.o !/a/ !*/"

pub data Wish { path: Text, aim: Aim }

pub data Case {
  lines: List<Text>,             // the list's lines, without their endings
  list: Text,                    // the list's file
  paths: List<Text>,             // all that exists, in order, with a slash after each folder
  inventory: Text,               // the inventory's file
  missing: List<Text>,           // those of `paths` that the inventory gives no sign of
  wishes: List<Wish>,            // the requests, spelled as `paths` is, with no repeats
  arguments: List<(Text, Aim)>,  // the requests as they're typed
  allow_missing: Bool,
}

pub fn pick(edit rng: random.Rng, choices: [Str]) -> Text { choices[rng.below(choices.size)] }

fn random_join(edit rng: random.Rng, choices: Str, max_depth: Int) -> Text {
  pieces = choices.split(',').list()
  path = List.filled_by(1 + rng.below(max_depth), _ => pick(edit rng, pieces)).join("/")
  path + pick(edit rng, ["", "", "", "/"])
}

pub fn random_path(edit rng: random.Rng) -> Text { random_join(edit rng, names, 4) }

fn random_lines(edit rng: random.Rng) -> List<Text> {
  var lines = List.filled_by(rng.below(10), _ => {
    start = pick(edit rng, ["", "", "/", "/", "/", "!", "!/", "!/", "#"])
    pattern = random_join(edit rng, patterns, 3)
    start + pattern + pick(edit rng, ["", "", "", " "])
  })

  // Repeats, blank lines and malformed patterns.
  for _ in 0..rng.below(4) {
    line = pick(edit rng, lines.map(other => other[..]) + ["", "/a/["])
    lines.insert(rng.below(lines.size + 1), line)
  }

  lines
}

fn random_file(edit rng: random.Rng, lines: [Text], endings: [Str]) -> Text {
  ending = pick(edit rng, endings)
  text = pick(edit rng, ["", "", "\u{FEFF}"]) + lines.join(ending)
  last = lines.last() else return text
  if last.is_empty() or rng.below(2) == 0 { text + ending } else { text }
}

// Half of these are inside the first, if that's a folder to restore.
fn random_wish(edit rng: random.Rng, paths: [Text], earlier: [Wish], may_restore: Bool) -> Wish {
  choices = if earlier.first() is some(first) and first.aim is :restored and rng.below(2) == 0 {
    paths.filter(path => is_within(path, first.path))
  } else {
    copy paths
  }

  path = choices[rng.below(choices.size)]
  if may_restore and path.ends_with("/") and rng.below(4) > 0 {
    return Wish { path, aim: :restored }
  }

  Wish { path, aim: if rng.below(3) == 0 { :excluded } else { :synced } }
}

table clashes(outer: Aim, inner: Aim) -> Bool {
  :excluded            | :synced   => true
  :synced or :excluded | :restored => true
  _                    | _         => false
}

// Returns none if the requests contradict each other.
pub fn random_case(edit rng: random.Rng, may_restore: Bool = false) -> Case? {
  var lines = random_lines(edit rng)
  if may_restore {
    for _ in 0..rng.below(4) {
      line = pick(edit rng, often_in_the_way.words().list())
      lines.insert(rng.below(lines.size + 1), line)
    }
  }

  list = random_file(edit rng, lines, ["\n", "\r\n"])

  listed = List.filled_by(1 + rng.below(25), _ => random_path(edit rng))
  known = Set.of(listed + listed.flat_map(path => folders_above(path)))
  paths = known.keys().filter(path => not known.has("{path}/")).sorted()

  var wishes = List<Wish>(), arguments = List<(Text, Aim)>()
  for _ in 0..=rng.below(4) {
    Wish { path, aim } = random_wish(edit rng, paths, wishes, may_restore)
    wishes.push_unique(Wish { path, aim })
    arguments.push((pick(edit rng, [path, path.trim_suffix("/"), "./{path}"]), aim))
  }

  for outer in wishes {
    if wishes.any(wish => clashes(outer.aim, wish.aim) and is_within(wish.path, outer.path)) {
      return none
    }
  }

  // Sometimes paths that the requests spell out don't exist yet. Then each folder needs its slash
  // in the inventory, as it may be empty.
  allow_missing = rng.below(4) == 0
  existing = if allow_missing {
    paths.filter(path => not is_spelled_out(path, arguments) or rng.below(4) == 0)
  } else {
    listed
  }

  missing = paths.filter(path => not existing.any(other => is_within(other, path)))
  spelled = existing.map(path => pick(edit rng, ["", "./"]) + path)
  inventory = random_file(edit rng, spelled, ["\n", "\r\n", "\0"])
  Case { lines, list, paths, inventory, missing, wishes, arguments, allow_missing }
}

// Whether the requests alone show the path: a file by its name, and a folder by a slash after that.
fn is_spelled_out(path: Str, arguments: [(Text, Aim)]) -> Bool {
  arguments.any(((typed, _)) => {
    tidy = typed.trim_prefix("./")
    if path.ends_with("/") { tidy.starts_with(path) } else { tidy == path }
  })
}

// What the program makes of the case.
pub fn Case.goal(self, note: Note? = none) -> Goal {
  Goal(Inventory.parse(@inventory), @arguments, @allow_missing, note)
}

pub fn is_within(path: Str, top: Str) -> Bool { "{path}/".starts_with("{top.trim_suffix("/")}/") }

// Outermost first.
pub fn folders_above(path: Str) -> List<Text> {
  var folders = List<Text>()
  for end in 1..path.size {
    if path[end - 1] == '/' { folders.push(path[..end]) }
  }

  folders
}

// What one line, by itself, says of the path.
pub fn verdict(line: Str, path: Str) -> glob.IgnoreMatch {
  glob.parse_gitignore(line).last_match(path, false)
}

// The deepest request at or above a path says what it should be.
pub fn Case.deepest_wish(self, path: Str) -> Wish? {
  @wishes.filter(wish => is_within(path, wish.path)).max_by(wish => wish.path.size)
}

pub fn Case.wish_for(self, path: Str) -> Aim? {
  wish = try @deepest_wish(path)
  if wish.aim is not :restored { return wish.aim }
  if @ordinarily_excludes(wish.path, path) and not @leads_to_sync(path) {
    :excluded
  } else {
    :synced
  }
}

pub fn is_blanket(line: Str, folder: Str) -> Bool {
  last_name = line.trim_end().split('/').last() else ""
  last_name != ""
    and last_name.replace("*", "") == ""
    and ["x.o", "a", "b/", "new"].all(name => verdict(line, folder + name) is :ignored)
}

// What the list would say of a path in the folder, if that were open and had no blanket rules.
pub fn Case.ordinarily_excludes(self, folder: Str, path: Str) -> Bool {
  ordinary = @lines.filter(line => not is_blanket(line, folder))
  steps = (folders_above(path) + [path]).filter(step => step.size > folder.size)
  steps.any(step => {
    last = ordinary.last_where(line => verdict(line, step) is not :unmatched) else return false
    not last.starts_with("!")
  })
}

// Whether restoring the folder has something to sync, and so has to edit the list.
pub fn Case.is_buried(self, folder: Str) -> Bool {
  @excluded_by(@list).any(path => {
    is_within(path, folder)
      and not @ordinarily_excludes(folder, path)
      and @wish_for(path) is some(:synced)
  })
}

// Whether it's a folder that only opens because it's on the way to a request.
pub fn Case.is_only_on_the_way(self, folder: Str) -> Bool {
  wish = @deepest_wish(folder) else return true
  wish.aim is :restored and @ordinarily_excludes(wish.path, folder)
}

pub fn Case.leads_to_sync(self, path: Str) -> Bool {
  @wishes.any(wish => wish.aim is not :excluded and is_within(wish.path, path))
}

pub fn Case.excluded_by(self, list: Str) -> List<Text> {
  rules = glob.parse_gitignore(list)
  @paths.filter(path => rules.ignores(path, false))
}

// Requested paths end up as requested, the folders on the way open, and the rest keep their state.
pub fn Case.to_exclude(self) -> List<Text> {
  before = @excluded_by(@list)
  @paths.filter(path => match @wish_for(path) {
    some(wanted) => wanted is :excluded
    none => before.has(path) and not @leads_to_sync(path)
  })
}

// A line may only go if it's in a request's way, and spells out that path or a folder above it.
pub fn Case.may_lose(self, line: Str) -> Bool {
  // A rule from an earlier run escapes a name's last space, and doesn't escape its ].
  trimmed = if line.ends_with(`\ `) { line.trim_suffix(`\ `) + " " } else { "{line.trim_end()}" }
  pattern = trimmed.trim_prefix("!").trim_suffix("/")
  if not pattern.has('/') { return false }

  spelled = pattern.trim_prefix("/")
  @wishes.any(wish => match wish.aim {
    :excluded => spelled == spelling(wish.path) and verdict(line, wish.path) is :included
    :restored => {
      is_own = (folders_above(wish.path) + [wish.path]).any(folder => {
        spelled == spelling(folder) and verdict(line, folder) is :ignored
      })

      is_own_blanket = is_blanket(line, wish.path) and is_within(spelled, spelling(wish.path))
      (is_own or is_own_blanket) and @paths.any(path => verdict(line, path) is :ignored)
    }
    :synced => {
      is_inside = is_within(spelled, spelling(wish.path))
      is_parent = folders_above(wish.path).any(folder => spelled == spelling(folder))
      (is_inside or is_parent) and @paths.any(path => verdict(line, path) is :ignored)
    }
  })
}

fn spelling(path: Str) -> Text { glob.escape(path.trim_suffix("/")).replace(`\]`, "]") }

// The lines that had to stay, and aren't in the edited list as often or in the same order.
pub fn Case.lost_lines(self, edited: Str) -> List<Text> {
  var remaining = edited.lines(), lost = List<Text>()
  for line in @lines.filter(line => not @may_lose(line)) {
    if remaining.find(line) is some(at) {
      remaining.remove_range(0, at + 1)
    } else {
      lost.push(line)
    }
  }

  lost
}
