// The files and folders that exist today.
import ./entry { Entry, PathProblem }

// `entries` is sorted by path, so each folder is followed directly by all that's inside it. It has
// every folder above each entry, and no name as both a file and a folder.
pub type Inventory { pub readonly entries: List<Entry> }
  claim is_in_order(@entries)
  claim every entry in @entries {
    every folder: Entry {
      if folder.is_above(entry) { @entries.has(folder) }
    }
  }
  claim every entry in @entries {
    every other in @entries { other == entry or not other.is_named_by(entry) }
  }

pub data BadLine { number: Int, problem: LineProblem }

pub type LineProblem = bad_path(PathProblem) | stray_carriage_return | missing_nul

pub fn LineProblem.message(self) -> Text {
  match self {
    :bad_path(problem) => problem.message
    :stray_carriage_return =>
      "a carriage return could be part of the name or of the line's ending (use find -print0, or "
        + "end every line alike)"
    :missing_nul => "the paths before it end in NUL bytes, so this one has to as well"
  }
}

spec fn is_in_order(entries: [Entry]) -> Bool {
  every i in 0..entries.size {
    every j in 0..i { entries[j].path < entries[i].path }
  }
}

// Whether the entry is there, with or without a slash added.
pub spec fn Inventory.includes(self, entry: Entry) -> Bool {
  any other in @entries { other.is_named_by(entry) }
}

// Whether each line of the text is in the inventory, unless it names nothing, as a blank one does.
// Where a path ends in a bare LF, as `find` writes it, no carriage return may be dropped.
pub spec fn Inventory.has_every_line(self, text: Str) -> Bool {
  body = text.trim_prefix("\u{FEFF}")
  lines = body.split('\n').list()
  if body.has('\0') {
    every line in body.split('\0') { @has_line(line) }
  } else if any ended in lines[..lines.size - 1] { ended != "" and not ended.ends_with("\r") } {
    every line in lines { @has_line(line) }
  } else {
    every line in lines { @has_line(line.trim_suffix("\r")) }
  }
}

spec fn Inventory.has_line(self, line: Str) -> Bool {
  if Entry.parse(line) returns entry { @includes(entry) } else { Entry.parse(line) fails :top }
}

pub spec fn leads_to_any(entry: Entry, listed: [Entry]) -> Bool {
  any other in listed { entry == other or entry.is_above(other) }
}

// A name that has something inside it is a folder, even if it was given with no slash.
pub fn Inventory.of(listed: [Entry]) -> Inventory {
  claim every entry in listed { result.includes(entry) }

  // Nothing is made up. So a file is only taken for a folder if something is listed in that.
  claim every entry in result.entries { leads_to_any(entry, listed) }

  folders = folders_in(listed)
  var entries = listed.filter(entry => not folders.has(entry.as_folder()))
  spec all_folders = folders
  entries.append(folders.into_list())
  prove every folder in all_folders { entries.has(folder) }
  prove every entry in listed { entries.has(entry) or entries.has(entry.as_folder()) }
  prove every entry in entries { leads_to_any(entry, listed) }
  prove every entry in entries {
    all_folders.has(entry) or not all_folders.has(entry.as_folder())
  }

  prove every entry in entries {
    every other in entries { other == entry or not other.is_named_by(entry) }
  }

  Inventory { entries: in_order(entries) }
}

fn in_order(take entries: List<Entry>) -> List<Entry> {
  claim is_in_order(result)
  claim every entry: Entry { result.has(entry) == (old entries).has(entry) }

  entries.sort_with((a, b) => a.path < b.path)
  entries.dedup()
  entries
}

// The folders that are listed, or are above something that is.
fn folders_in(listed: [Entry]) -> Set<Entry> {
  claim every folder in result { folder.is_folder() and leads_to_any(folder, listed) }
  claim every entry in listed { has_parents(result, entry, none) }
  claim every entry in listed { result.has(entry) or not entry.is_folder() }

  var folders = Set<Entry>()
  for done, entry in listed {
    invariant every folder in folders { folder.is_folder() and leads_to_any(folder, listed) }
    invariant every folder in folders { has_parents(folders, folder, none) }
    invariant every other in listed[..done] { has_parents(folders, other, none) }

    var next: Entry? = if entry.is_folder() { entry } else { entry.parent() }
    while next is some(folder) and folders.add(folder) {
      invariant if next is some(other) { other.is_folder() and other.covers(entry) }
      invariant every other in folders { other.is_folder() and leads_to_any(other, listed) }
      invariant every other in folders { has_parents(folders, other, next) }
      invariant every other in listed[..done] { has_parents(folders, other, none) }
      invariant has_parents(folders, entry, next)
      invariant every other in listed[..done] { folders.has(other) or not other.is_folder() }
      invariant folders.has(entry) or next == entry or not entry.is_folder()

      // So the climb can stop at a folder that's already in the set.
      invariant every other in folders {
        has_parents(folders, other, none) or (next is some(pending) and pending.is_above(other))
      }

      next = folder.parent()
    }
  }

  folders
}

// Whether the set has each folder above the entry, apart from `pending` and those above that.
spec fn has_parents(folders: Set<Entry>, entry: Entry, pending: Entry?) -> Bool {
  every folder: Entry {
    if folder.is_above(entry) {
      folders.has(folder) or (pending is some(next) and (folder == next or folder.is_above(next)))
    }
  }
}

// Reads a path from each line, or paths that end in NUL bytes, as `find -print0` writes them.
pub fn Inventory.parse(text: Str) -> Inventory {
  claim if succeeds { result.has_every_line(text) }

  body = text.trim_prefix("\u{FEFF}")
  lines = if body.has('\0') { split_at_nuls(body) } else { split_lines(body) }
  var listed = List<Entry>()
  for index, line in lines {
    invariant every done in lines[..index] {
      if Entry.parse(done) returns entry { listed.has(entry) } else { Entry.parse(done) fails :top }
    }

    entry = Entry.parse(line) catch problem {
      if problem is :top { continue }  // A blank line, or the "." that `find` begins with.
      fail BadLine { number: index + 1, problem: :bad_path(problem) }
    }

    listed.push(entry)
  }

  Inventory.of(listed)
}

// Lines that were added after the last NUL byte would pass for one name.
fn split_at_nuls(text: Str) -> List<Str> {
  claim if succeeds { result == text.split('\0').list() }

  paths = text.split('\0').list()
  if paths.last() is some(rest) and rest.has('\n') and not rest.is_blank() {
    fail BadLine { number: paths.size, problem: :missing_nul }
  }

  paths
}

// A name may end in a carriage return, as a Mac's Icon does. So one is only taken for half of a
// CR LF if no path ends in a bare LF.
fn split_lines(text: Str) -> List<Str> {
  lines = text.split('\n').list()
  if lines[..lines.size - 1].all(line => line == "" or line.ends_with("\r")) {
    return lines.map(line => line.trim_suffix("\r"))
  }

  if lines.find_where(line => line.ends_with("\r")) is some(index) {
    fail BadLine { number: index + 1, problem: :stray_carriage_return }
  }

  lines
}

// The entry itself and all that's inside it, with each folder before its contents.
pub fn Inventory.covered_by(self, top: Entry) -> [Entry] {
  from self
  claim every entry: Entry {
    result.has(entry) == (@entries.has(entry) and top.covers(entry))
  }

  // Nothing that's covered sorts before `top`.
  prove every entry in @entries {
    if top.covers(entry) { not (entry.path < top.path) }
  } by {
    // A path is never less than its own prefix.
    less_past(entry.path, top.path, top.path.size)
  }

  // So the first search skips none of it.
  prove @entries.is_partitioned(entry => entry.path < top.path)
  rest = @entries[@entries.partition_point(entry => entry.path < top.path)..]

  // What's covered comes first in the rest, so the second search finds its end.
  prove every i in 0..rest.size {
    every j in 0..i {
      if top.covers(rest[i]) { top.covers(rest[j]) }
    }
  } by {
    // The earlier entry sorts between `top` and the later one.
    shares_prefix(top.path, rest[j].path, rest[i].path)
  }

  rest[..rest.partition_point(entry => top.covers(entry))]
}

// What sorts between a prefix and a text that starts with it starts with it too.
proof fn shares_prefix(prefix: [u8], between: [u8], text: [u8]) {
  require text.starts_with(prefix), not between.less(prefix), between.less(text)
  decreases prefix.size
  claim between.starts_with(prefix)

  if prefix.size > 0 { shares_prefix(prefix[1..], between[1..], text[1..]) }
}

pub fn Inventory.has(self, entry: Entry) -> Bool {
  claim result == @entries.has(entry)

  not @covered_by(entry).is_empty()
}

pub fn Inventory.is_empty_folder(self, entry: Entry) -> Bool {
  entry.is_folder() and @covered_by(entry).size == 1
}

// People leave the slash off a folder's name. This puts it back.
pub fn Inventory.resolve(self, entry: Entry) -> Entry {
  claim result.is_named_by(entry)
  claim @entries.has(result) == @includes(entry)

  if @has(entry.as_folder()) { entry.as_folder() } else { entry }
}
