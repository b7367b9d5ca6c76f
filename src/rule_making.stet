// The rules that the planner writes.
part of rule

// The rule that gives this one path the state.
pub fn Rule.exactly(effect: State, entry: Entry) -> Rule { Rule.for_path(effect, entry, "") }

// The rule that excludes what's in a folder but not the folder, so that exceptions can reach
// inside.
pub fn Rule.excluding_contents(folder: Entry) -> Rule { Rule.for_path(:excluded, folder, "*") }

// The exception for all that's in a folder, at any depth.
pub fn Rule.including_everything_in(folder: Entry) -> Rule { Rule.for_path(:synced, folder, "**") }

// An exception that cancels this rule inside one folder, as !/docs/**/*.tmp does for *.tmp. It
// keeps as much of the end of the pattern as still matches `example`, which has to be in the
// folder and match this rule.
pub fn Rule.exception_within(self, folder: Entry, example: Entry) -> Rule {
  // A cut in the wrong place only adds a tail to try, and each is tested on the example.
  segments = @segments()
  for start in 0..segments.size {
    tail = segments[start..].join("/") + @folder_suffix()
    if Rule.starting_at(:synced, folder, tail) is some(rule) and rule.matches(example) {
      return rule
    }
  }

  // The slash after the folder was matched by a slash or a **, and a tail starts at each.
  panic("some end of a rule matches what the rule does inside a folder")
}

// The rules that do just what this one does inside the folder, and nothing outside it. For a/b,
// that's /a/b/**/*.key for *.key, none for /c/*.key, and both /a/b/**/b/x and /a/b/x for **/b/x.
pub fn Rule.repeated_within(self, folder: Entry) -> List<Rule> {
  names = @name_patterns()
  if names.has("") { return [] }  // No path has an empty name.

  // Each start is a place in the pattern that the folder's path can lead to.
  var starts = List<Int>()
  for start, name in names {
    if spans_folders(name) {
      // These stars can match all that an earlier start would have before them.
      if spells(names[..start + 1], any_file_in(folder).path) { starts = [start] }
    } else if start > 0 and not spans_folders(names[start - 1]) {
      if spells(names[..start], folder.bare_path()) { starts.push(start) }
    }
  }

  starts.map(start => {
    Rule.starting_at(@effect, folder, names[start..].join("/") + @folder_suffix())
      else panic("a valid pattern's names are valid")
  })
}

fn Rule.for_path(effect: State, entry: Entry, stars: Str) -> Rule {
  Rule.starting_at(effect, entry, stars) else panic("an escaped path is always a valid pattern")
}

// The entry's path, escaped, and then the pattern `rest`. Returns none if that's malformed.
fn Rule.starting_at(effect: State, entry: Entry, rest: Str) -> Rule? {
  var text: Text = if effect is :synced { "!/" } else { "/" }
  chars = entry.path.char_list()
  for index, char in chars {
    is_last_space = char == ' ' and index == chars.size - 1
    if is_wildcard(char) or char == '\\' or is_last_space { text.push('\\') }
    text.push_char(char)
  }

  Rule.parse(text + rest)
}
