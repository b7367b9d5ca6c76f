// The files and folders that exist today.
import ./entry { Entry, PathProblem }

// `entries` is sorted by path, so each folder is followed directly by all that's inside it. It has
// every folder above each entry.
pub type Inventory { pub readonly entries: List<Entry> }

pub data BadLine { number: Int, problem: PathProblem }

// A name that has something inside it is a folder, even if it was given with no slash.
pub fn Inventory.of(listed: [Entry]) -> Inventory {
  var folders = Set<Entry>()
  for entry in listed {
    var next: Entry? = if entry.is_folder() { entry } else { entry.parent() }
    while next is some(folder) and folders.add(folder) { next = folder.parent() }
  }

  var entries = listed.filter(entry => not folders.has(entry.as_folder()))
  entries.append(folders.into_list())
  entries.sort_with((a, b) => a.path < b.path)
  entries.dedup()
  Inventory { entries }
}

// Reads a path from each line, or paths that end in NUL bytes, as `find -print0` writes them.
pub fn Inventory.parse(text: Str) -> Inventory {
  body = text.trim_prefix("\u{FEFF}")
  lines = if body.has('\0') { body.split('\0').list() } else { body.lines() }
  var listed = List<Entry>()
  for index, line in lines {
    entry = Entry.parse(line) catch problem {
      if problem is :top { continue }  // A blank line, or the "." that `find` begins with.
      fail BadLine { number: index + 1, problem }
    }

    listed.push(entry)
  }

  Inventory.of(listed)
}

// The entry itself and all that's inside it, with each folder before its contents.
pub fn Inventory.covered_by(self, top: Entry) -> [Entry] {
  rest = @entries[@entries.partition_point(entry => entry.path < top.path)..]
  rest[..rest.partition_point(entry => top.covers(entry))]
}

pub fn Inventory.has(self, entry: Entry) -> Bool { not @covered_by(entry).is_empty() }

pub fn Inventory.is_empty_folder(self, entry: Entry) -> Bool {
  entry.is_folder() and @covered_by(entry).size == 1
}

// People leave the slash off a folder's name. This puts it back.
pub fn Inventory.resolve(self, entry: Entry) -> Entry {
  if @has(entry.as_folder()) { entry.as_folder() } else { entry }
}

pub fn Inventory.children(self, folder: Entry) -> List<Entry> {
  @covered_by(folder).filter(entry => entry.parent() == folder)
}
