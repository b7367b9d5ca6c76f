// Works out which rules to remove, narrow and insert.
//
// A rule is only removed if it's in the way of a request, and could never match anything outside
// that request. Any other rule in the way is overridden from just below it.
import ./entry { Entry }
import ./goal { Goal }
import ./old_list { OldList }
import ./planner/placing { blocks, set_state }
import ./planner/reopening { blocks_parent, folders_to_reopen, reopen }
import ./planner/restoring { blocks_restore, needs_restoring, restore }
import ./planner/syncing { admit_future_files, blocks_sync, sync }
import ./rule_list { Line, RuleList }
import ./subsequence

// Whether the line is in a request's way, and is only about that path or one folder above it.
spec fn may_change(line: Line, goal: Goal) -> Bool {
  any request in goal.requests {
    top = request.entry
    match request.aim {
      :excluded => blocks(line, top, :excluded, top)
      :synced => blocks_sync(line, goal, top) or blocks_parent(line, top)
      :restored => blocks_restore(line, goal, top) or blocks_parent(line, top)
    }
  }
}

pub fn plan(before: OldList, goal: Goal) -> RuleList {
  spec staying = before.list.lines.filter(line => not may_change(line, goal))

  // So a wide rule is never removed, rewritten or moved. Nor is a comment, or a rule that matches
  // nothing today.
  claim result.keeps(staying)

  proof subsequence.filter_is_subsequence(before.list.lines, line => not may_change(line, goal))
  var list = copy before.list

  // Outer paths come first, since they often settle the ones inside them.
  requests = goal.requests.sorted_by(request => request.entry.path[..])
  var reopened = Set<Entry>()
  for request in requests {
    invariant list.keeps(staying)

    if request.aim is :excluded { continue }
    prove goal.requests.has(request)
    prove every line in staying { not may_change(line, goal) }
    prove every line in staying { not blocks_parent(line, request.entry) }
    prove every line in staying {
      request.aim is not :restored or not blocks_restore(line, goal, request.entry)
    }

    prove every line in staying {
      request.aim is not :synced or not blocks_sync(line, goal, request.entry)
    }

    for folder in folders_to_reopen(before, goal, request.entry) {
      invariant list.keeps(staying)

      if reopened.add(folder) { reopen(edit list, goal, folder) }
    }

    if request.aim is :restored {
      if needs_restoring(before, goal, request.entry) { restore(edit list, goal, request.entry) }

      continue
    }

    sync(edit list, before, goal, request.entry)
    if goal.inventory.is_empty_folder(request.entry)
        and before.list.state(request.entry) is :excluded {
      admit_future_files(edit list, request.entry)
    }
  }

  // Exclusions come last, since they win inside a folder to sync.
  for request in requests {
    invariant list.keeps(staying)

    if request.aim is :excluded and list.state(request.entry) is :synced {
      set_state(edit list, request.entry, :excluded)
    }
  }

  list
}
