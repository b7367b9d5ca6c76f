// What a list says of the paths in a folder that's restored.
//
// This reads the list's text with the library's gitignore reader, and shares no code with Rule or
// RuleList, so that the editor can check the planner against it.
import glob
import ./entry { Entry }
import ./goal { Goal, Request }
import ./kept_lines { excludes_contents, lines_of }
import ./survey { Survey }

// A list without one folder's blanket rules, such as /a/*, /a/** and * for a.
pub type OrdinaryRules { pub readonly folder: Entry, pub readonly rules: glob.Gitignore }

pub fn OrdinaryRules.new(list: Str, folder: Entry) -> OrdinaryRules {
  claim result.folder == folder

  lines = lines_of(list).filter(line => not excludes_contents(line, folder))

  // The line breaks stop the reader from dropping a byte order mark or a carriage return of a
  // line's own.
  OrdinaryRules { folder, rules: glob.parse_gitignore("\n{lines.join("\r\n")}\r\n") }
}

// Whether the rules exclude the entry, or a subfolder that it's in. The folder and its parents
// count as open, whatever the rules say of them.
pub spec fn OrdinaryRules.hides(self, entry: Entry) -> Bool {
  any step: Entry {
    @folder.is_above(step)
      and (step == entry or step.is_above(entry))
      and @rules.last_match(step.path, step.is_folder()) is :ignored
  }
}

pub fn OrdinaryRules.excludes(self, entry: Entry) -> Bool {
  claim result == @hides(entry)

  entry.parents().any(parent => @closes(parent)) or @closes(entry)
}

fn OrdinaryRules.closes(self, step: Entry) -> Bool {
  @folder.covers(step)
    and step != @folder
    and @rules.last_match(step.path, step.is_folder()) is :ignored
}

pub spec fn OrdinaryRules.has_survey(self, found: Survey) -> Bool {
  claim if result {
    every entry: Entry { @hides(entry) == survey.hides(@rules, @folder, entry) }
  }

  @folder.is_folder() and found.folder == @folder and found.is_of(@rules)
}

// What each restored folder's ordinary rules say of all that's inventoried in it.
pub fn surveys(list: Str, goal: Goal) -> List<Survey> {
  claim are_surveyed(goal.requests, list, result)

  var found = List<Survey>()
  for request in goal.requests {
    if request.aim is not :restored { continue }
    ordinary = OrdinaryRules(list, request.entry)
    found.push(
      Survey.within(request.entry, ordinary.rules, goal.inventory.covered_by(request.entry))
    )
  }

  found
}

// Whether there's a survey for each request to restore, and no other.
pub spec fn are_surveyed(requests: [Request], list: Str, found: [Survey]) -> Bool {
  (every request in requests {
    request.aim is not :restored or any one in found { is_survey_for(one, request, list) }
  })
    and every one in found {
      any request in requests {
        request.aim is :restored and is_survey_for(one, request, list)
      }
    }
}

spec fn is_survey_for(found: Survey, request: Request, list: Str) -> Bool {
  OrdinaryRules(list, request.entry) returns _
    and OrdinaryRules(list, request.entry).has_survey(found)
}
