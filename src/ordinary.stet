// What a list says of the paths in a folder that's restored.
//
// This reads the list's text with the library's gitignore reader, and shares no code with Rule or
// RuleList, so that the editor can check the planner against it.
import glob
import ./entry { Entry }
import ./goal { Goal, Request }
import ./list_text { lines_of, read_lines, verdict }
import ./survey { Survey }

// Whether the line is a blanket rule of the folder, as /a/*, /a/** and * are of a: an exclusion
// that ends in a name of only stars, and matches all that's directly in it. The planner has its
// own `Line.is_blanket_of`, which this is a check on.
pub fn is_blanket(line: Str, folder: Entry) -> Bool {
  before_stars = line.trim_end_chars(" ").trim_end_chars("*")

  // Stars match every name alike, so one made-up file stands for all that's in the folder. A line
  // that ends in a slash passes the first test too, but matches no file.
  (before_stars.is_empty() or before_stars.ends_with("/"))
    and verdict(read_lines([line]), Entry { path: folder.path + "any" }) is :ignored
}

// A list without one folder's blanket rules. Claims say what it `hides`, and code asks a survey.
pub type OrdinaryRules { pub readonly folder: Entry, pub readonly rules: glob.Gitignore }

pub fn OrdinaryRules.new(list: Str, folder: Entry) -> OrdinaryRules {
  claim result.folder == folder

  lines = lines_of(list).filter(line => not is_blanket(line, folder))
  OrdinaryRules { folder, rules: read_lines(lines) }
}

// Whether the rules exclude the entry, or a subfolder that it's in. The folder and its parents
// count as open, whatever the rules say of them.
pub spec fn OrdinaryRules.hides(self, entry: Entry) -> Bool {
  any step: Entry {
    @folder.is_above(step)
      and (step == entry or step.is_above(entry))
      and @rules.last_match(step.path, step.is_folder()) is :ignored
  }
}

// A folder to restore, with what its ordinary rules say of all that's inventoried in it.
pub data RestoredFolder { folder: Entry, ordinary_states: Survey }

pub spec fn RestoredFolder.is_of(self, ordinary_rules: OrdinaryRules) -> Bool {
  claim if result {
    every entry: Entry {
      ordinary_rules.hides(entry) == survey.hides(ordinary_rules.rules, :inside(@folder), entry)
    }
  }

  @folder.is_folder()
    and @folder == ordinary_rules.folder
    and @ordinary_states.scope == :inside(@folder)
    and @ordinary_states.is_of(ordinary_rules.rules)
}

pub fn survey_folders(list: Str, goal: Goal) -> List<RestoredFolder> {
  from goal
  claim are_surveyed(goal.requests, list, result)

  var found = List<RestoredFolder>()
  for request in goal.requests {
    if request.aim is not :restored { continue }
    folder = request.entry
    rules = OrdinaryRules(list, folder).rules
    ordinary_states = Survey.within(folder, rules, goal.inventory.covered_by(folder))
    found.push(RestoredFolder { folder, ordinary_states })
  }

  found
}

// Whether there's a survey for each request to restore, and no other.
pub spec fn are_surveyed(requests: [Request], list: Str, found: [RestoredFolder]) -> Bool {
  (every request in requests {
    request.aim is not :restored or any one in found { is_survey_for(one, request, list) }
  })
    and every one in found {
      any request in requests {
        request.aim is :restored and is_survey_for(one, request, list)
      }
    }
}

spec fn is_survey_for(found: RestoredFolder, request: Request, list: Str) -> Bool {
  OrdinaryRules(list, request.entry) returns _ and found.is_of(OrdinaryRules(list, request.entry))
}
