// The user's reason for an edit, as comments for the list.

// `comments` are lines without their endings.
pub type Note { pub readonly comments: List<Text> }

const line_breaks = ascii_set("\r\n")

// Each line of the text needs its own #, or it would be a rule. Git doesn't end a line at a lone
// carriage return, but an editor may.
pub fn Note.new(text: Str) -> Note {
  var lines = text.replace("\r\n", "\n").split_in(line_breaks).map(line => "# {line}")
  if text.ends_with("\n") or text.ends_with("\r") { _ = lines.pop() }
  Note { comments: lines }
}
