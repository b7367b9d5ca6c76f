import random
import ./cases { random_case }
import ./editor
import ./helpers { goal_of }
import ./report_model { expect_true_report }

fn report(list: Str, files: Str, wishes: Str) -> Text {
  goal = goal_of(files, wishes)
  describe(editor.edit_list(list.replace(" ", "\n"), goal), goal, false).trim_suffix("\n")
}

test "each kind of edit is listed, and rules are given by their new line numbers" {
  expect report("#top /c /a/", "a/b/x a/y c", "+a/b +c") == """
    Changed the list:
      removed old line 2: /c
      narrowed line 2: /a/* (was /a/)
      added line 3: !/a/b/

    a/b/ now syncs (1 of 1 file changed)
      decided by line 3: !/a/b/
      reopened its parent a/

    c now syncs
      no rule matches it, so it syncs by default
    """
}

test "a satisfied request is still explained, by the folder that hides it" {
  expect report("a/ !x", "a/x x", "-a/x +x") == """
    The list needs no change.

    a/x is already excluded
      hidden inside a/, which is excluded by line 1: a/

    x already syncs
      decided by line 2: !x
    """
}

test "a folder's count leaves out the files that were already as requested" {
  expect report("*.o", "a/x.o a/y", "-a").contains("a/ is now excluded (1 of 2 files changed)")
}

test "a name can't control the terminal" {
  expect not report("", "\u{1B}[2J", "-\u{1B}[2J").contains("\u{1B}")
}

test "the report of a random edit is true of the list's text" {
  set_time_limit(120s)
  var rng = random.new(each(0..10)), reports = ""
  for _ in 0..1000 {
    case = random_case(edit rng) else continue
    goal = case.goal()
    change = editor.edit_list(case.list, goal)
    text = describe(change, goal, false)
    expect_true_report(text, case, change.text)
    reports.add(text)
  }

  // The cases reach each kind of line.
  for word in "needs removed narrowed added already changed) decided hidden default reopened".words() {
    expect (word, reports.contains(word)) == (word, true)
  }
}
