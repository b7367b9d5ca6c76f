// One rule of an exclusion list, in gitignore's syntax.
import glob
import ./entry { Entry }

pub type State = synced | excluded

// `text` is the rule as it's written. `effect` is what it does to a path that it matches, which is
// `synced` for an exception: a rule that begins with `!`.
pub type Rule { pub readonly text: Text, pub readonly effect: State, matcher: glob.GitPattern }

// Returns none for a blank line, a comment, or a malformed pattern, which matches nothing.
pub fn Rule.parse(line: Str) -> Rule? {
  if line.starts_with("#") { return none }
  text = without_trailing_spaces(line)
  matcher = try glob.GitPattern.parse(match text.strip_prefix("!") {
    some(pattern) if pattern.starts_with("!") => "\\{pattern}"  // A second ! is part of a name.
    some(pattern) => "{pattern}"
    none => "{text}"
  })

  Rule { text, effect: if text.starts_with("!") { :synced } else { :excluded }, matcher }
}

// A space that's escaped stays.
fn without_trailing_spaces(line: Str) -> Str {
  var end = 0, is_escaped = false
  for at, byte in line.bytes {
    if byte != ' ' or is_escaped { end = at + 1 }
    is_escaped = byte == '\\' and not is_escaped
  }

  line[..end]
}

// Whether the rule matches the entry itself, whatever happens to the folders above it.
pub fn Rule.matches(self, entry: Entry) -> Bool {
  @matcher.matches(entry.bare_path(), entry.is_folder())
}
