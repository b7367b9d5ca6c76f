// What a list says of many entries, worked out once and on all cores.
//
// The library's `ignores` tries the rules on a path and on each folder above it, and a rule that
// ends in a star has to be tried on every one. A survey tries them on a folder just once for the
// entries that follow it, and is proved to give the same answers.
import glob
import ./entry { Entry }
import ./list_text { verdict }

// How many entries a core takes at a time.
const chunk_size = 256

// Where a survey's rules apply. The folder that they're `inside` and its parents count as open.
pub type Scope = everywhere | inside(Entry)

fn Scope.has(self, entry: Entry) -> Bool {
  match self {
    :everywhere => true
    :inside(folder) => is_in(entry, folder)
  }
}

fn is_in(entry: Entry, folder: Entry) -> Bool {
  entry.path.size > folder.path.size and folder.covers(entry)
}

// `entries` has to be sorted, and `known` says of each one that's been learned whether it's
// excluded. The rules aren't kept, since a run may have a survey for each of thousands of folders.
pub type Survey { pub readonly scope: Scope, entries: [Entry], known: List<Bool?> }

// Whether all that has been learned is true of these rules.
pub spec fn Survey.is_of(self, rules: glob.Gitignore) -> Bool {
  are_right(@known, @entries, rules, @scope)
}

// The same, for rules that apply everywhere, as they do in the library's `ignores`.
pub spec fn Survey.is_of_whole(self, rules: glob.Gitignore) -> Bool {
  @is_of(rules) and every entry: Entry {
    hides(rules, @scope, entry) == rules.ignores(entry.path, entry.is_folder())
  }
}

spec fn are_right(known: [Bool?], entries: [Entry], rules: glob.Gitignore, scope: Scope) -> Bool {
  known.size == entries.size and every index, answer in known {
    if answer is some(is_hidden) { is_hidden == hides(rules, scope, entries[index]) }
  }
}

// Whether the rules exclude the entry, or a folder in the scope that it's in.
pub spec fn hides(rules: glob.Gitignore, scope: Scope, entry: Entry) -> Bool {
  any step: Entry {
    (step == entry or step.is_above(entry)) and closes(rules, scope, step)
  }
}

fn closes(rules: glob.Gitignore, scope: Scope, step: Entry) -> Bool {
  scope.has(step) and verdict(rules, step) is :ignored
}

// Learns all the entries.
pub fn Survey.within(folder: Entry, rules: glob.Gitignore, entries: [Entry]) -> Survey {
  from entries
  claim result.scope == :inside(folder) and result.is_of(rules)

  var survey = Survey { scope: :inside(folder), entries, known: List.filled(entries.size, none) }
  survey.learn(rules, _ => true)
  survey
}

// Learns the entries that are wanted, of rules that apply everywhere.
pub fn Survey.new(
  rules: glob.Gitignore,
  entries: [Entry],
  is_wanted: pure fn(Entry) -> Bool,
) -> Survey {
  from entries

  // The library only vouches for rules that it has parsed.
  claim if any list: Text { identical(rules, glob.parse_gitignore(list)) } {
    result.is_of_whole(rules)
  }

  prove every list: Text {
    every entry: Entry {
      if identical(rules, glob.parse_gitignore(list)) {
        hides(rules, :everywhere, entry) == rules.ignores(entry.path, entry.is_folder())
      }
    }
  } by {
    library_agrees(list, entry)
  }

  var survey = Survey { scope: :everywhere, entries, known: List.filled(entries.size, none) }
  survey.learn(rules, is_wanted)
  survey
}

// Learns the entries that weren't wanted at first.
pub fn Survey.complete(edit self, rules: glob.Gitignore) {
  claim if (old self).is_of_whole(rules) { @is_of_whole(rules) }

  @learn(rules, _ => true)
}

// The entry has to have been learned.
pub fn Survey.excludes(self, entry: Entry) -> Bool {
  claim every rules: glob.Gitignore {
    if @is_of(rules) { result == hides(rules, @scope, entry) }
  }

  index = @entries.partition_point(other => other.path < entry.path)
  if @entries[index] != entry { panic("a survey is only asked about its own entries") }
  @known[index] else panic("a survey is only asked about what it has learned")
}

proof fn library_agrees(list: Str, entry: Entry) {
  decreases entry.path.size

  spec rules = glob.parse_gitignore(list)
  claim hides(rules, :everywhere, entry) == rules.ignores(entry.path, entry.is_folder())

  is_closed = closes(rules, :everywhere, entry)
  if entry.parent() is some(parent) {
    library_agrees(list, parent)

    // The library's own claims give this step from a folder to what's directly in it.
    prove rules.ignores(entry.path, entry.is_folder())
      == (is_closed or rules.ignores(parent.path, true))
  }
}

fn Survey.learn(edit self, rules: glob.Gitignore, is_wanted: pure fn(Entry) -> Bool) {
  claim @scope == old @scope
  claim if (old self).is_of(rules) { @is_of(rules) }

  @known.parallel_chunks(chunk_size, (start, edit chunk) => {
    learn_chunk(edit chunk, @entries[start..start + chunk.size], rules, @scope, is_wanted)
  })
}

fn learn_chunk(
  edit known: [Bool?],
  entries: [Entry],
  rules: glob.Gitignore,
  scope: Scope,
  is_wanted: pure fn(Entry) -> Bool,
) {
  claim if are_right(old known, entries, rules, scope) { are_right(known, entries, rules, scope) }

  var reached: Entry? = none, is_closed = false
  for index, entry in entries {
    // So the folders above `reached` needn't be tried again.
    invariant is_reachable(rules, scope, reached)
    invariant if is_closed { reached is some(closed) and closes(rules, scope, closed) }

    if known[index] is not none or not is_wanted(entry) { continue }
    if not (is_closed and reached is some(closed) and closed.covers(entry)) {
      step = closed_step(rules, scope, entry, reached)
      is_closed = step is not none
      reached = step else entry
    }

    known[index] = is_closed
  }
}

spec fn is_reachable(rules: glob.Gitignore, scope: Scope, reached: Entry?) -> Bool {
  every step: Entry {
    if leads_to(step, reached) { not closes(rules, scope, step) }
  }
}

fn leads_to(step: Entry, reached: Entry?) -> Bool { reached is some(entry) and is_in(entry, step) }

// The outermost of the entry and its parents that the rules exclude. The folders above `reached`
// aren't tried.
fn closed_step(rules: glob.Gitignore, scope: Scope, entry: Entry, reached: Entry?) -> Entry? {
  proved require is_reachable(rules, scope, reached)
  claim (result is not none) == hides(rules, scope, entry)
  claim if result is some(step) {
    closes(rules, scope, step) and is_reachable(rules, scope, step)
  }

  (entry.parents() + [entry]).first_where(
    step => not leads_to(step, reached) and closes(rules, scope, step)
  )
}
