// What the user asks for, checked against the inventory.
import ./entry { Entry, PathProblem }
import ./inventory { Inventory }
import ./note { Note }
import ./rule { State }

// What a request wants of its path. A folder that's restored syncs, and its ordinary rules decide
// what's inside it.
pub type Aim = synced | excluded | restored

// A request for a folder covers all that's inside it. It `is_missing` if the user's inventory
// doesn't have the entry.
pub data Request { entry: Entry, aim: Aim, is_missing: Bool }

// Every requested entry is in the inventory. An exclusion covers no other kind of request, and
// nothing to restore is covered by something to sync. `note` is to go above the new rules.
pub type Goal {
  pub readonly inventory: Inventory,
  pub readonly requests: List<Request>,
  pub readonly note: Note?,
}
  claim every request in @requests { @inventory.entries.has(request.entry) }
  claim are_compatible(@requests)
  claim every request in @requests { request.aim is not :restored or request.entry.is_folder() }

spec fn are_compatible(requests: [Request]) -> Bool {
  every outer in requests {
    every inner in requests {
      if outer.entry.covers(inner.entry) {
        (outer.aim is not :excluded or inner.aim is :excluded)
          and (inner.aim is not :restored or outer.aim is :restored)
      }
    }
  }
}

// Whether each wish has become a request, and there are no others.
pub spec fn Goal.asks_exactly(self, wishes: [(Text, Aim)]) -> Bool {
  (every wish in wishes {
    any request in @requests { request.is_for(wish) }
  })
    and every request in @requests {
      any wish in wishes { request.is_for(wish) }
    }
}

pub spec fn Request.is_for(self, wish: (Text, Aim)) -> Bool {
  (path, aim) = wish
  @aim == aim and Entry.parse(path) returns named and @entry.is_named_by(named)
}

// Whether the requests that are marked as missing are just those that `known` doesn't have.
pub spec fn Goal.knows_what_is_missing_from(self, known: Inventory) -> Bool {
  every request in @requests { request.is_missing == not known.entries.has(request.entry) }
}

pub type Refusal =
  | bad_path(Text, PathProblem)
  | has_line_break(Text)
  | not_in_inventory(Entry)
  | not_a_folder(Entry)
  | conflict(synced: Entry, excluded: Entry)
  | restored_inside(restored: Entry, outer: Request)

pub fn Refusal.message(self) -> Text {
  match self {
    :bad_path(path, problem) => "{path}: {problem.message}"
    :has_line_break(path) => "{path}: a rule can't name a path that has a line break"
    :not_in_inventory(entry) =>
      "{entry.path} isn't in the inventory (if it's an empty folder or doesn't exist yet, pass "
        + "--allow-missing, and end a folder with a slash)"
    :not_a_folder(file) => "{file.path} is a file in the inventory, and not a folder"
    :conflict(synced, excluded) if synced == excluded =>
      "{synced.path} can't both sync and be excluded"
    :conflict(synced, excluded) =>
      "{synced.path} can't sync while {excluded.path} is excluded (to keep only that, exclude the "
        + "folder first, and sync it in a second run)"
    :restored_inside(restored, outer) => {
      option = if outer.aim is :synced { "--sync" } else { "--exclude" }
      "{restored.path} can't be restored while {outer.entry.path} is given to {option}"
    }
  }
}

// With `allow_missing`, a path that isn't in the inventory is treated as if it were.
pub fn Goal.new(
  take known: Inventory,
  wishes: [(Text, Aim)],
  allow_missing: Bool = false,
  take note: Note? = none,
) -> Goal {
  claim if succeeds {
    result.asks_exactly(wishes) and identical(result.note, old note)
  }

  claim if succeeds {
    every entry in (old known).entries { result.inventory.entries.has(entry) }
  }

  // The harm: a mistyped path can't be reported as excluded while the real one goes on syncing.
  claim if succeeds and not allow_missing { result.inventory.entries == (old known).entries }

  claim if succeeds { result.knows_what_is_missing_from(old known) }

  named = wishes.map(((path, aim)) => request_for(known, path, aim))
  missing = named.filter(request => request.is_missing).map(request => request.entry)
  if missing.first() is some(entry) and not allow_missing { fail Refusal.not_in_inventory(entry) }

  inventory = if missing.is_empty() { known } else { with_missing(known, missing) }

  // A missing path has become a folder if another one is inside it.
  resolved = named.map(request => Request { ..request, entry: inventory.resolve(request.entry) })
  prove every request in resolved {
    request.is_missing == not (old known).entries.has(request.entry)
  }

  prove every request in resolved { inventory.entries.has(request.entry) }

  requests = Set.of(resolved).into_list()
  refuse_conflicts(requests)
  Goal { inventory, requests, note }
}

fn with_missing(known: Inventory, missing: [Entry]) -> Inventory {
  proved require every entry in missing { leaves_files(known, entry) }
  claim every entry in known.entries { result.entries.has(entry) }
  claim every entry in missing { result.includes(entry) }

  listed = known.entries + missing

  // `of` only replaces a file if something is listed inside it, and nothing here is.
  prove every entry in listed { leaves_files(known, entry) }
  Inventory.of(listed)
}

// Whether the entry can be added without turning one of the inventory's files into a folder.
spec fn leaves_files(inventory: Inventory, entry: Entry) -> Bool {
  every step: Entry {
    every file in inventory.entries {
      if (step == entry or step.is_above(entry)) and step.is_named_by(file) { step == file }
    }
  }
}

fn request_for(inventory: Inventory, path: Str, aim: Aim) -> Request {
  claim if succeeds {
    result.aim == aim and Entry.parse(path) returns named and result.entry.is_named_by(named)
  }

  claim if succeeds and aim is :restored { result.entry.is_folder() }
  claim if succeeds { leaves_files(inventory, result.entry) }
  claim if succeeds { result.is_missing == not inventory.entries.has(result.entry) }
  claim if succeeds and result.is_missing { not inventory.includes(result.entry) }

  if path.has('\n') { fail Refusal.has_line_break(path) }
  typed = Entry.parse(path) catch problem { fail Refusal.bad_path(path, problem) }
  entry = if aim is :restored { typed.as_folder() } else { typed }
  for step in entry.parents() + [entry] {
    if step.is_folder() and inventory.has(step.as_file()) {
      fail Refusal.not_a_folder(step.as_file())
    }
  }

  resolved = inventory.resolve(entry)
  Request { entry: resolved, aim, is_missing: not inventory.has(resolved) }
}

fn refuse_conflicts(requests: [Request]) {
  claim succeeds == are_compatible(requests)

  for outer in requests {
    for inner in requests {
      if outer.aim is :excluded and inner.aim is :synced and outer.entry.covers(inner.entry) {
        fail Refusal.conflict(inner.entry, outer.entry)
      }

      if outer.aim is not :restored and inner.aim is :restored and outer.entry.covers(inner.entry) {
        fail Refusal.restored_inside(inner.entry, outer)
      }
    }
  }
}

// Whether the entry, or a folder above it, was requested with this aim.
pub fn Goal.asks(self, aim: Aim, entry: Entry) -> Bool {
  @requests.any(request => request.aim == aim and request.entry.covers(entry))
}

// Whether it was requested with any aim.
pub fn Goal.covers(self, entry: Entry) -> Bool {
  @requests.any(request => request.entry.covers(entry))
}

// Whether this very folder was given to --restore.
pub fn Goal.restores(self, folder: Entry) -> Bool {
  @requests.any(request => request.aim is :restored and request.entry == folder)
}

// The folders that were given to --restore.
pub fn Goal.restored_folders(self) -> List<Entry> {
  @requests.filter(request => request.aim is :restored).map(request => request.entry)
}

// Those of them that are the entry or are above it.
pub fn Goal.restored_around(self, entry: Entry) -> List<Entry> {
  @restored_folders().filter(folder => folder.covers(entry))
}

// Whether a request inside the folder covers the entry, and so wins over restoring the folder.
pub fn Goal.overrules(self, folder: Entry, entry: Entry) -> Bool {
  @requests.any(request => {
    request.entry != folder and folder.covers(request.entry) and request.entry.covers(entry)
  })
}

// None if no --sync or --exclude covers the entry. An exclusion inside a folder to sync wins.
pub fn Goal.requested_state(self, entry: Entry) -> State? {
  if @asks(:excluded, entry) { :excluded } else if @asks(:synced, entry) { :synced } else { none }
}

// Whether something that was requested to sync or be restored is inside the folder.
pub fn Goal.needs_open(self, folder: Entry) -> Bool {
  folder.is_folder()
    and @requests.any(request => request.aim is not :excluded and folder.covers(request.entry))
}
