// Works out which rules to remove, narrow and insert. Each step has a module in planner/.
//
// A rule is only removed if it's in the way of a request, and could never match anything outside
// that request. Any other rule in the way is overridden from just below it.
import ./entry { Entry }
import ./goal { Goal, Request }
import ./old_list { OldList }
import ./planner/placing { blocks, only_loses, set_state }
import ./planner/reopening { blocks_parent, reopen_parents }
import ./planner/restoring { blocks_restore, restore }
import ./planner/syncing { blocks_sync, sync }
import ./rule_list { Line, RuleList }
import ./subsequence

// Whether the line is in the request's way, and is only about that path or one folder above it.
spec fn blocks_request(line: Line, goal: Goal, request: Request) -> Bool {
  top = request.entry
  match request.aim {
    :excluded => blocks(line, top, :excluded, top)
    :synced => blocks_sync(line, goal, top) or blocks_parent(line, top)
    :restored => blocks_restore(line, goal, top) or blocks_parent(line, top)
  }
}

spec fn may_change(line: Line, goal: Goal) -> Bool {
  any request in goal.requests { blocks_request(line, goal, request) }
}

pub fn plan(before: OldList, goal: Goal) -> RuleList {
  spec staying = before.list.lines.filter(line => not may_change(line, goal))

  // So a wide rule is never removed, rewritten or moved. Nor is a comment, or a rule that matches
  // nothing today.
  claim result.keeps(staying)

  proof subsequence.filter_is_subsequence(before.list.lines, line => not may_change(line, goal))

  // Exclusions come last, since they win inside another request. Otherwise outer paths come first,
  // since they often settle the ones inside them.
  requests = goal.requests.sorted_by(request => (request.aim is :excluded, request.entry.path[..]))

  // A request only loses the lines that block it, and none of those has to stay.
  prove every request in requests {
    every line in staying { not blocks_request(line, goal, request) }
  }

  var list = copy before.list, reopened = Set<Entry>()
  for request in requests {
    invariant list.keeps(staying)

    carry_out(edit list, edit reopened, before, goal, request)
  }

  list
}

fn carry_out(
  edit list: RuleList,
  edit reopened: Set<Entry>,
  before: OldList,
  goal: Goal,
  request: Request,
) {
  claim only_loses(old list, list, line => blocks_request(line, goal, request))

  top = request.entry
  if request.aim is not :excluded { reopen_parents(edit list, edit reopened, before, goal, top) }
  match request.aim {
    :synced => sync(edit list, before, goal, top)
    :restored => restore(edit list, before, goal, top)
    :excluded => if list.state(top) is :synced { set_state(edit list, top, :excluded) }
  }
}
