// The user's reason for an edit, as comments for the list.

// `comments` are lines without their endings.
pub type Note { pub readonly comments: List<Text> }
  claim not @comments.is_empty()

  // The harm: no part of a note is read as a rule.
  claim every comment in @comments {
    comment.starts_with("# ") and not comment.has('\n') and not comment.has('\r')
  }

// Each line of the text needs its own #, or it would be a rule. Git doesn't end a line at a lone
// carriage return, but an editor may.
pub fn Note.new(text: Str) -> Note {
  plain = text.replace("\r\n", "\n").replace("\r", "\n")
  Note { comments: plain.trim_suffix("\n").split('\n').map(line => "# {line}") }
}
