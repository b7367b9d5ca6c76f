// The list as it was before the edit, in each form that the planner, checks and report ask it in.
import glob
import ./entry { Entry }
import ./goal { Goal }
import ./ordinary { RestoredFolder }
import ./rule_list { RuleList }
import ./survey { Survey }

pub data OldList {
  list: RuleList,
  rules: glob.Gitignore,  // This is quicker to ask than `list`, but can't say which rule matched.
  states: Survey,         // At first, this only knows the paths that the requests cover.
  restored_folders: List<RestoredFolder>,
}

pub fn OldList.new(text: Str, goal: Goal) -> OldList {
  from goal
  claim identical(result.list, RuleList.parse(text))
  claim identical(result.rules, glob.parse_gitignore(text))
  claim result.states.is_of_whole(result.rules)
  claim ordinary.are_surveyed(goal.requests, text, result.restored_folders)

  rules = glob.parse_gitignore(text)
  states = Survey(rules, goal.inventory.entries, entry => goal.covers(entry))
  restored_folders = ordinary.survey_folders(text, goal)
  OldList { list: RuleList.parse(text), rules, states, restored_folders }
}

// What the ordinary rules of a folder to restore say of the paths in it.
pub fn OldList.ordinary_states(self, folder: Entry) -> read Survey {
  from self

  index = @restored_folders.find_where(restored => restored.folder == folder)
    else panic("each restored folder has a survey")
  @restored_folders[index].ordinary_states
}
