// One rule of an exclusion list, in gitignore's syntax: how it's read, and what it can match.
part rule_making

import glob
import ./entry { Entry }

pub type State = synced | excluded

// `text` is the rule as it's written. `effect` is what it does to a path that it matches, which is
// `synced` for an exception: a rule that begins with `!`.
pub type Rule { pub readonly text: Text, pub readonly effect: State, matcher: glob.GitPattern }

// Returns none for a blank line, a comment, or a malformed pattern, which matches nothing.
pub fn Rule.parse(line: Str) -> Rule? {
  if line.starts_with("#") { return none }
  text = without_trailing_spaces(line)
  matcher = try glob.GitPattern.parse(match text.strip_prefix("!") {
    some(pattern) if pattern.starts_with("!") => "\\{pattern}"  // A second ! is part of a name.
    some(pattern) => "{pattern}"
    none => "{text}"
  })

  Rule { text, effect: if text.starts_with("!") { :synced } else { :excluded }, matcher }
}

// A space that's escaped stays.
fn without_trailing_spaces(line: Str) -> Str {
  var end = 0, is_escaped = false
  for at, byte in line.bytes {
    if byte != ' ' or is_escaped { end = at + 1 }
    is_escaped = byte == '\\' and not is_escaped
  }

  line[..end]
}

// Whether the rule matches the entry itself, whatever happens to the folders above it.
pub fn Rule.matches(self, entry: Entry) -> Bool {
  @matcher.matches(entry.bare_path(), entry.is_folder())
}

// The text without an exception's `!`, or the last slash of a rule that's only for folders.
fn Rule.pattern(self) -> Str { @text.trim_prefix("!").trim_suffix("/") }

fn Rule.folder_suffix(self) -> Str {
  if @text.ends_with("/") { "/" } else { "" }
}

// An anchored rule starts at the top of the synced folder. Any other matches a name at any depth.
fn Rule.is_anchored(self) -> Bool { @pattern().has('/') }

// The text that every path the rule matches must start with. It's `is_whole` if no wildcard
// follows.
data FixedStart { text: Text, is_whole: Bool }

fn Rule.fixed_start(self) -> FixedStart {
  if not @is_anchored() { return FixedStart { text: "", is_whole: false } }
  FixedStart.of(@pattern().trim_prefix("/"))
}

fn FixedStart.of(pattern: Str) -> FixedStart {
  var text = "", is_escaped = false
  for char in pattern.chars {
    if is_wildcard(char) and not is_escaped { return FixedStart { text, is_whole: false } }
    is_escaped = char == '\\' and not is_escaped
    if not is_escaped { text.push_char(char) }
  }

  FixedStart { text, is_whole: true }
}

fn is_wildcard(char: Char) -> Bool { char is '*' | '?' | '[' }

// Whether the rule could never match anything but this path and what's inside it.
pub fn Rule.is_confined_to(self, entry: Entry) -> Bool {
  start = @fixed_start()
  (start.is_whole and start.text == entry.bare_path())
    or (entry.is_folder() and start.text.starts_with(entry.path))
}

// The pattern cut at every slash, from the top of the synced folder down. That's rough, since it
// also cuts between brackets, and leaves an escaped slash's backslash behind. But it's far quicker
// than `name_patterns`, so it's used where neither matters.
fn Rule.segments(self) -> List<Str> {
  if @is_anchored() { @pattern().trim_prefix("/").split('/').list() } else { ["**", @pattern()] }
}

// Exactly one pattern for each name in a path. Cutting at a slash that's between brackets or is
// escaped makes a malformed segment, which is how those cuts are found and mended.
fn Rule.name_patterns(self) -> List<Text> {
  var names = List<Text>(), name = ""
  for segment in @segments() {
    name.add(segment)
    if is_well_formed(name) {
      names.push(replace(edit name, ""))
    } else if is_well_formed(name.trim_suffix("\\")) {
      names.push(replace(edit name, "").trim_suffix("\\"))
    } else {
      name.push('/')
    }
  }

  names
}

// The library refuses a pattern that's empty or begins with !, so a letter goes in front.
fn is_well_formed(name: Str) -> Bool { glob.GitPattern.parse("a{name}") is not none }

fn is_only_stars(name: Str) -> Bool { not name.is_empty() and name.bytes.all(byte => byte == '*') }

fn spans_folders(name: Str) -> Bool { name.size > 1 and is_only_stars(name) }

// Whether the names' patterns match the whole path.
fn spells(names: [Text], path: Str) -> Bool {
  pattern =
    glob.GitPattern.parse("/{names.join("/")}") else panic("a valid pattern's names are valid")
  pattern.matches(path, true)
}

// A name of only stars matches every name alike. So for a pattern that ends in one, a made-up file
// stands for all that's directly in the folder, whether or not it exists.
fn any_file_in(folder: Entry) -> Entry { Entry { path: folder.path + "any" } }

// Whether the rule plainly matches everything directly in the folder, whatever its name, as /a/*,
// /a/** and * do for a.
pub fn Rule.matches_all_in(self, folder: Entry) -> Bool {
  // Only the last name counts. If it's cut between brackets, its end has a ], and isn't only stars.
  segments = @segments()
  is_only_stars(segments[segments.size - 1]) and @matches(any_file_in(folder))
}

// Whether the rule could match anything directly in the folder, whether or not that exists. A name
// that the rule spells out doesn't count if it `is_exempt`.
pub fn Rule.may_match_in(self, folder: Entry, is_exempt: fn(Str) -> Bool) -> Bool {
  // This is only a quicker way to rule out the rules for other folders.
  start = @fixed_start()
  if not start.text.starts_with(folder.path)
      and (start.is_whole or not folder.path.starts_with(start.text)) {
    return false
  }

  var names = @name_patterns()
  if names.any(name => name is "" | "." | "..") { return false }  // No path has such a name.

  edit last = names[names.size - 1]
  spelled = FixedStart.of(last)
  if spelled.is_whole and is_exempt(spelled.text) { return false }
  if not spans_folders(last) { last = "*" }
  spells(names, any_file_in(folder).path)
}

// How many of the folders in the entry's path the rule spells out.
pub fn Rule.shared_folders(self, entry: Entry) -> Int {
  start = @fixed_start()
  spelled = if start.is_whole { "{start.text}/" } else { start.text }
  (entry.parents() + [entry]).count(step => step.is_folder() and spelled.starts_with(step.path))
}
