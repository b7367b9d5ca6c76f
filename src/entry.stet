// The files and folders that a list decides on.

// `path` starts at the top of the synced folder. A folder's ends in a slash, so that it's a prefix
// of exactly the paths inside it.
pub data Entry { path: Text }

pub table PathProblem | message: Str {
  absolute            | "the path must be relative to the synced folder"
  goes_up             | "the path can't have .. in it"
  top                 | "the path must name something inside the synced folder"
}

// Reads a path as a person or `find` writes it, such as ./a//b/, into its one spelling.
pub fn Entry.parse(text: Str) -> Entry {
  // An inventory skips such a line, so it mustn't have a name in it.
  claim if fails :top {
    every name in text.parts('/') { name == "" or name == "." }
  }

  if text.starts_with("/") { fail PathProblem.absolute }
  names = text.split('/').filter(name => name != "" and name != ".")
  if names.has("..") { fail PathProblem.goes_up }
  if names.is_empty() { fail PathProblem.top }

  var path = names.join("/")
  if text.ends_with("/") or text.ends_with("/.") { path.push('/') }
  Entry { path }
}

pub fn Entry.is_folder(self) -> Bool { @path.ends_with("/") }

// The path without a folder's last slash.
pub fn Entry.bare_path(self) -> Str { @path.trim_suffix("/") }

pub fn Entry.as_file(self) -> Entry { Entry { path: @bare_path() } }

pub fn Entry.as_folder(self) -> Entry {
  claim result.is_folder() and result.is_named_by(self)

  Entry { path: "{@bare_path()}/" }
}

// A folder may be named without its slash.
pub spec fn Entry.is_named_by(self, name: Entry) -> Bool {
  self == name or (not name.path.ends_with("/") and @path == name.path + "/")
}

// Whether `other` is this entry, or is inside it at any depth.
pub fn Entry.covers(self, other: Entry) -> Bool {
  if @is_folder() { other.path.starts_with(@path) } else { other.path == @path }
}

pub spec fn Entry.is_above(self, other: Entry) -> Bool {
  @path.ends_with("/") and other.path.starts_with(@path) and @path.size < other.path.size
}

// The folder that this is directly in, or none at the top.
pub fn Entry.parent(self) -> Entry? {
  claim if result is some(parent) { parent.is_above(self) }
  claim every other: Entry {
    if other.is_above(self) {
      result is some(parent) and (other == parent or other.is_above(parent))
    }
  }

  (folder, some(_)) = @bare_path().cut_last('/') else return none
  Entry { path: "{folder}/" }
}

// The folders that this is in, outermost first.
pub fn Entry.parents(self) -> List<Entry> {
  claim every folder: Entry { result.has(folder) == folder.is_above(self) }
  claim every i in 0..result.size {
    every j in 0..i { result[j].is_above(result[i]) }
  }

  var folders = List<Entry>(), next = @parent()
  while next is some(folder) {
    invariant every other: Entry {
      other.is_above(self)
        == (folders.has(other)
          or (next is some(pending) and (other == pending or other.is_above(pending))))
    }

    invariant if next is some(pending) {
      every other in folders { pending.is_above(other) }
    }

    invariant every i in 0..folders.size {
      every j in 0..i { folders[i].is_above(folders[j]) }
    }

    folders.push(folder)
    next = folder.parent()
  }

  folders.reversed()
}
