// One rule of an exclusion list, in gitignore's syntax.
import glob
import ./entry { Entry }

pub type State = synced | excluded

// `text` is the rule as it's written. `effect` is what it does to a path that it matches, which is
// `synced` for an exception: a rule that begins with `!`.
pub type Rule { pub readonly text: Text, pub readonly effect: State, matcher: glob.GitPattern }

// Returns none for a blank line, a comment, or a malformed pattern, which matches nothing.
pub fn Rule.parse(line: Str) -> Rule? {
  if line.starts_with("#") { return none }
  text = without_trailing_spaces(line)
  matcher = try glob.GitPattern.parse(match text.strip_prefix("!") {
    some(pattern) if pattern.starts_with("!") => "\\{pattern}"  // A second ! is part of a name.
    some(pattern) => "{pattern}"
    none => "{text}"
  })

  Rule { text, effect: if text.starts_with("!") { :synced } else { :excluded }, matcher }
}

// A space that's escaped stays.
fn without_trailing_spaces(line: Str) -> Str {
  var end = 0, is_escaped = false
  for at, byte in line.bytes {
    if byte != ' ' or is_escaped { end = at + 1 }
    is_escaped = byte == '\\' and not is_escaped
  }

  line[..end]
}

// Whether the rule matches the entry itself, whatever happens to the folders above it.
pub fn Rule.matches(self, entry: Entry) -> Bool {
  @matcher.matches(entry.bare_path(), entry.is_folder())
}

// The text without an exception's `!`, or the last slash of a rule that's only for folders.
fn Rule.pattern(self) -> Str { @text.trim_prefix("!").trim_suffix("/") }

// An anchored rule starts at the top of the synced folder. Any other matches a name at any depth.
fn Rule.is_anchored(self) -> Bool { @pattern().has('/') }

// The text that every path the rule matches must start with. It's `is_whole` if no wildcard
// follows.
data FixedStart { text: Text, is_whole: Bool }

fn Rule.fixed_start(self) -> FixedStart {
  if not @is_anchored() { return FixedStart { text: "", is_whole: false } }
  FixedStart.of(@pattern().trim_prefix("/"))
}

fn FixedStart.of(pattern: Str) -> FixedStart {
  var text = "", is_escaped = false
  for char in pattern.chars {
    if is_wildcard(char) and not is_escaped { return FixedStart { text, is_whole: false } }
    is_escaped = char == '\\' and not is_escaped
    if not is_escaped { text.push_char(char) }
  }

  FixedStart { text, is_whole: true }
}

fn is_wildcard(char: Char) -> Bool { char is '*' | '?' | '[' }

// Whether the rule could never match anything but this path and what's inside it.
pub fn Rule.is_confined_to(self, entry: Entry) -> Bool {
  start = @fixed_start()
  (start.is_whole and start.text == entry.bare_path())
    or (entry.is_folder() and start.text.starts_with(entry.path))
}

// The pattern for each name in a path, from the top of the synced folder down.
fn Rule.segments(self) -> List<Str> {
  if @is_anchored() { @pattern().trim_prefix("/").split('/').list() } else { ["**", @pattern()] }
}

// Whether the rule plainly matches everything directly in the folder, whatever its name, as /a/*,
// /a/** and * do for a.
pub fn Rule.matches_all_in(self, folder: Entry) -> Bool {
  segments = @segments()
  is_only_stars(segments[segments.size - 1]) and @matches(Entry { path: folder.path + "any" })
}

// Whether the rule could match anything directly in the folder, whether or not that exists. A name
// that the rule spells out doesn't count if it `is_exempt`.
pub fn Rule.may_match_in(self, folder: Entry, is_exempt: fn(Str) -> Bool) -> Bool {
  // This is only a quicker way to rule out the rules for other folders.
  start = @fixed_start()
  if not start.text.starts_with(folder.path)
      and (start.is_whole or not folder.path.starts_with(start.text)) {
    return false
  }

  var names = @name_patterns()
  if names.any(name => name is "" | "." | "..") { return false }  // No path has such a name.

  edit last = names[names.size - 1]
  spelled = FixedStart.of(last)
  if spelled.is_whole and is_exempt(spelled.text) { return false }
  if not spans_folders(last) { last = "*" }
  spells(names, folder.path + "any")
}

fn is_only_stars(name: Str) -> Bool { not name.is_empty() and name.bytes.all(byte => byte == '*') }

// How many of the folders in the entry's path the rule spells out.
pub fn Rule.shared_folders(self, entry: Entry) -> Int {
  start = @fixed_start()
  spelled = if start.is_whole { "{start.text}/" } else { start.text }
  (entry.parents() + [entry]).count(step => step.is_folder() and spelled.starts_with(step.path))
}

// The rule that gives this one path the state.
pub fn Rule.exactly(effect: State, entry: Entry) -> Rule {
  Rule.starting_at(effect, entry, "") else panic("an escaped path is always a valid pattern")
}

// The rule that excludes what's in a folder but not the folder, so that exceptions can reach
// inside.
pub fn Rule.excluding_contents(folder: Entry) -> Rule {
  Rule.starting_at(:excluded, folder, "*") else panic("an escaped path is always a valid pattern")
}

// An exception that cancels this rule inside one folder, as !/docs/**/*.tmp does for *.tmp. It
// keeps as much of the end of the pattern as still matches `example`, which has to be in the
// folder and match this rule.
pub fn Rule.exception_within(self, folder: Entry, example: Entry) -> Rule {
  segments = @segments()
  suffix = if @text.ends_with("/") { "/" } else { "" }
  for start in 0..segments.size {
    tail = segments[start..].join("/") + suffix
    if Rule.starting_at(:synced, folder, tail) is some(rule) and rule.matches(example) {
      return rule
    }
  }

  // The slash after the folder was matched by a slash or a **, and a tail starts at each.
  panic("some end of a rule matches what the rule does inside a folder")
}

// The rules that do just what this one does inside the folder, and nothing outside it. For a/b,
// that's /a/b/**/*.key for *.key, none for /c/*.key, and both /a/b/**/b/x and /a/b/x for **/b/x.
pub fn Rule.repeated_within(self, folder: Entry) -> List<Rule> {
  names = @name_patterns()
  if names.has("") { return [] }  // No path has an empty name.

  // Each start is a place in the pattern that the folder's path can lead to.
  var starts = List<Int>()
  for start, name in names {
    if spans_folders(name) {
      // These stars can match all that an earlier start would have before them.
      if spells(names[..start + 1], folder.path + "any") { starts = [start] }
    } else if start > 0 and not spans_folders(names[start - 1]) {
      if spells(names[..start], folder.bare_path()) { starts.push(start) }
    }
  }

  suffix = if @text.ends_with("/") { "/" } else { "" }
  starts.map(start => {
    Rule.starting_at(@effect, folder, names[start..].join("/") + suffix)
      else panic("a valid pattern's names are valid")
  })
}

// Like `segments`, but a slash between brackets doesn't end a name, and an escaped one leaves no
// backslash behind. Cutting at either makes a malformed pattern, which is how they're found.
fn Rule.name_patterns(self) -> List<Text> {
  var names = List<Text>(), name = ""
  for segment in @segments() {
    name.add(segment)
    if is_well_formed(name) {
      names.push(replace(edit name, ""))
    } else if is_well_formed(name.trim_suffix("\\")) {
      names.push(replace(edit name, "").trim_suffix("\\"))
    } else {
      name.push('/')
    }
  }

  names
}

fn is_well_formed(name: Str) -> Bool { glob.GitPattern.parse("any{name}") is not none }

fn spans_folders(name: Str) -> Bool { name.size > 1 and is_only_stars(name) }

// Whether the names' patterns match the whole path.
fn spells(names: [Text], path: Str) -> Bool {
  pattern =
    glob.GitPattern.parse("/{names.join("/")}") else panic("a valid pattern's names are valid")
  pattern.matches(path, true)
}

pub fn Rule.including_everything_in(folder: Entry) -> Rule {
  Rule.starting_at(:synced, folder, "**") else panic("an escaped path is always a valid pattern")
}

fn Rule.starting_at(effect: State, entry: Entry, rest: Str) -> Rule? {
  var text: Text = if effect is :synced { "!/" } else { "/" }
  chars = entry.path.char_list()
  for index, char in chars {
    is_last_space = char == ' ' and index == chars.size - 1
    if is_wildcard(char) or char == '\\' or is_last_space { text.push('\\') }
    text.push_char(char)
  }

  Rule.parse(text + rest)
}
