// Reads a list's text with the library's gitignore reader.
//
// The checks rely on this, so it shares no code with Rule or RuleList.
import glob
import ./entry { Entry }

// The lines of a list, without their endings.
pub fn lines_of(text: Str) -> List<Str> {
  text.trim_prefix("\u{FEFF}").split('\n').map(line => line.trim_suffix("\r"))
}

// Reads lines that have no endings, each just as it is. The reader drops a byte order mark from the
// start of its text, and a carriage return from the end of each line. The padding keeps it from
// dropping a line's own.
pub fn read_lines(lines: [Str]) -> glob.Gitignore {
  glob.parse_gitignore("\n{lines.join("\r\n")}\r\n")
}

// What the rules say of the entry itself, whatever they say of the folders above it.
pub fn verdict(rules: glob.Gitignore, entry: Entry) -> glob.IgnoreMatch {
  rules.last_match(entry.path, entry.is_folder())
}
