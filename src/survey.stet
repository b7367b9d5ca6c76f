// What a list says of many entries, worked out once and on all cores.
//
// The library's `ignores` tries the rules on a path and on each folder above it, and a rule that
// ends in a star has to be tried on every one. A survey tries them on a folder just once for the
// entries that follow it, and is proved to give the same answers.
import glob
import ./entry { Entry }

// How many entries a core takes at a time.
const chunk_size = 256

// The rules only apply inside `folder`, whose path is empty if they apply everywhere. `entries` has
// to be sorted, and `known` says of each one that's been learned whether it's excluded. The rules
// aren't kept, since a run may have a survey for each of thousands of folders.
pub type Survey { pub readonly folder: Entry, entries: [Entry], known: List<Bool?> }

// Whether all that has been learned is true of these rules.
pub spec fn Survey.is_of(self, rules: glob.Gitignore) -> Bool {
  are_right(@known, @entries, rules, @folder)
}

// The same, for rules that apply everywhere, as they do in the library's `ignores`.
pub spec fn Survey.is_of_whole(self, rules: glob.Gitignore) -> Bool {
  @is_of(rules) and every entry: Entry {
    hides(rules, @folder, entry) == rules.ignores(entry.path, entry.is_folder())
  }
}

spec fn are_right(known: [Bool?], entries: [Entry], rules: glob.Gitignore, folder: Entry) -> Bool {
  known.size == entries.size and every index, answer in known {
    if answer is some(is_hidden) { is_hidden == hides(rules, folder, entries[index]) }
  }
}

// Whether the rules exclude the entry, or a folder that it's in below `folder`.
pub spec fn hides(rules: glob.Gitignore, folder: Entry, entry: Entry) -> Bool {
  any step: Entry {
    (step == entry or step.is_above(entry)) and closes(rules, folder, step)
  }
}

fn closes(rules: glob.Gitignore, folder: Entry, step: Entry) -> Bool {
  step.path.size > folder.path.size
    and step.path.starts_with(folder.path)
    and rules.last_match(step.path, step.is_folder()) is :ignored
}

// Learns all the entries.
pub fn Survey.within(folder: Entry, rules: glob.Gitignore, entries: [Entry]) -> Survey {
  from entries
  claim result.folder == folder and result.is_of(rules)

  var survey = Survey { folder, entries, known: List.filled(entries.size, none) }
  survey.learn(rules, _ => true)
  survey
}

pub fn Survey.new(list: Str, entries: [Entry], is_wanted: pure fn(Entry) -> Bool) -> Survey {
  from entries
  claim result.is_of_whole(glob.parse_gitignore(list))

  everywhere = Entry { path: "" }
  rules = glob.parse_gitignore(list)
  prove every entry: Entry {
    hides(rules, everywhere, entry) == rules.ignores(entry.path, entry.is_folder())
  } by {
    library_agrees(list, entry)
  }

  var survey = Survey { folder: everywhere, entries, known: List.filled(entries.size, none) }
  survey.learn(rules, is_wanted)
  survey
}

// Learns the entries that weren't wanted at first.
pub fn Survey.complete(edit self, list: Str) {
  spec rules = glob.parse_gitignore(list)
  claim if (old self).is_of_whole(rules) { @is_of_whole(rules) }

  @learn(glob.parse_gitignore(list), _ => true)
}

// The entry has to have been learned.
pub fn Survey.excludes(self, entry: Entry) -> Bool {
  claim every rules: glob.Gitignore {
    if @is_of(rules) { result == hides(rules, @folder, entry) }
  }

  index = @entries.partition_point(other => other.path < entry.path)
  if @entries[index] != entry { panic("a survey is only asked about its own entries") }
  @known[index] else panic("a survey is only asked about what it has learned")
}

proof fn library_agrees(list: Str, entry: Entry) {
  decreases entry.path.size

  spec rules = glob.parse_gitignore(list)
  claim hides(rules, Entry { path: "" }, entry) == rules.ignores(entry.path, entry.is_folder())

  is_closed = closes(rules, Entry { path: "" }, entry)
  if entry.parent() is some(parent) {
    library_agrees(list, parent)

    // The library's own claims give this step from a folder to what's directly in it.
    prove rules.ignores(entry.path, entry.is_folder())
      == (is_closed or rules.ignores(parent.path, true))
  } else {
    prove rules.ignores(entry.path, entry.is_folder()) == is_closed
  }
}

fn Survey.learn(edit self, rules: glob.Gitignore, is_wanted: pure fn(Entry) -> Bool) {
  claim @folder == old @folder
  claim if (old self).is_of(rules) { @is_of(rules) }

  @known.parallel_chunks(chunk_size, (start, edit chunk) => {
    learn_chunk(edit chunk, @entries[start..start + chunk.size], rules, @folder, is_wanted)
  })
}

fn learn_chunk(
  edit known: [Bool?],
  entries: [Entry],
  rules: glob.Gitignore,
  folder: Entry,
  is_wanted: pure fn(Entry) -> Bool,
) {
  claim if are_right(old known, entries, rules, folder) { are_right(known, entries, rules, folder) }

  var reached = Entry { path: "" }, is_closed = false
  for index, entry in entries {
    // So the folders above `reached` needn't be tried again.
    invariant is_reachable(rules, folder, reached.path)
    invariant if is_closed { closes(rules, folder, reached) }

    if known[index] is not none or not is_wanted(entry) { continue }
    if not (is_closed and reached.covers(entry)) {
      step = closed_step(rules, folder, entry, reached.path)
      is_closed = step is not none
      reached = step else entry
    }

    known[index] = is_closed
  }
}

spec fn is_reachable(rules: glob.Gitignore, folder: Entry, path: Str) -> Bool {
  every step: Entry {
    if leads_to(step, path) { not closes(rules, folder, step) }
  }
}

fn leads_to(step: Entry, path: Str) -> Bool {
  step.is_folder() and path.size > step.path.size and path.starts_with(step.path)
}

// The outermost of the entry and its parents that the rules exclude. The folders above `reached`
// aren't tried.
fn closed_step(rules: glob.Gitignore, folder: Entry, entry: Entry, reached: Str) -> Entry? {
  proved require is_reachable(rules, folder, reached)
  claim (result is not none) == hides(rules, folder, entry)
  claim if result is some(step) {
    closes(rules, folder, step) and is_reachable(rules, folder, step.path)
  }

  (entry.parents() + [entry]).first_where(
    step => not leads_to(step, reached) and closes(rules, folder, step)
  )
}
