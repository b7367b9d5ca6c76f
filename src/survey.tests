import random
import ./cases { random_case }
import ./helpers { all_texts }
import ./inventory { Inventory }

test "a survey agrees with the library, across chunks and when it's learned in two parts" {
  paths = all_texts(["a/", "b/", "c/", "x.o/"], 5).map(path => path.trim_suffix("/"))
  inventory = Inventory.parse(paths.join("\n"))
  expect inventory.entries.size > 4 * chunk_size

  var rng = random.new(1)
  for _ in 0..200 {
    case = random_case(edit rng, may_restore: true) else continue
    rules = glob.parse_gitignore(case.list)
    var survey = Survey(rules, inventory.entries, entry => entry.path.contains("b/a"))
    survey.complete(rules)
    for entry in inventory.entries {
      expect survey.excludes(entry) == rules.ignores(entry.path, false)
    }
  }
}
