import random
import ./cases { Case, random_case }
import ./editor
import ./helpers { as_lines, goal_of }
import ./note { Note }
import ./report_model { expect_true_report, noted }

fn report(list: Str, files: Str, wishes: Str) -> Text {
  goal = goal_of(files, wishes)
  describe(editor.edit_list(as_lines(list), goal), goal, false).trim_suffix("\n")
}

test "each kind of edit is listed, and rules are given by their new line numbers" {
  expect report("#top /c /a/", "a/b/x a/y c", "+a/b +c") == """
    Changed the list:
      removed old line 2: /c
      narrowed line 2: /a/* (was /a/)
      added line 3: !/a/b/

    a/b/ now syncs (1 of 1 file changed)
      decided by line 3: !/a/b/
      reopened its parent a/

    c now syncs
      no rule matches it, so it syncs by default
    """
}

test "a satisfied request is still explained, by the folder that hides it" {
  expect report("a/ !x", "a/x x", "-a/x +x") == """
    The list needs no change.

    a/x is already excluded
      hidden inside a/, which is excluded by line 1: a/

    x already syncs
      decided by line 2: !x
    """
}

test "a folder's count leaves out the files that were already as requested" {
  expect report("*.o", "a/x.o a/y", "-a").contains("a/ is now excluded (1 of 2 files changed)")
}

test "a name can't control the terminal" {
  expect not report("", "\u{1B}[2J", "-\u{1B}[2J").contains("\u{1B}")
}

test "the report of a random edit is true of the list's text" {
  set_time_limit(120s)
  var rng = random.new(each(0..10)), reports = ""
  may_restore = each(false, true)
  for _ in 0..1000 {
    case = random_case(edit rng, may_restore) else continue
    goal = case.goal()
    change = editor.edit_list(case.list, goal)
    text = describe(change, goal, false)
    expect_true_report(text, case, change.text)
    reports.add(text)
  }

  // The cases reach each kind of line.
  words = "needs removed narrowed added already changed) decided hidden default reopened taken"
  for word in words.words() { expect (word, reports.contains(word)) == (word, true) }
  for words_of_restore in ["now restored", "already restored", "files excluded by"] {
    expect reports.contains(words_of_restore) == may_restore
  }
}

fn expect_only_the_note_is_added(case: Case, note: Str, comments: [Str]) -> Text {
  plain = editor.edit_list(case.list, case.goal())
  goal = case.goal(Note(note))
  change = editor.edit_list(case.list, goal)
  ending = if case.list.contains("\r\n") { "\r\n" } else { "\n" }
  expect change.text == noted(plain.text, describe(plain, case.goal(), false), comments, ending)
  expect_true_report(describe(change, goal, false), case, change.text)
  change.text
}

test "a note adds just its comments to a random edit, and the report is still true" {
  set_time_limit(120s)
  var rng = random.new(each(0..4))
  may_restore = each(false, true)
  for _ in 0..500 {
    case = random_case(edit rng, may_restore) else continue
    _ = expect_only_the_note_is_added(case, "why: \\\r\n\n*\r!a \n", [
      `# why: \`,
      "# ",
      "# *",
      "# !a ",
    ])
    list = expect_only_the_note_is_added(case, "why", ["# why"])

    // A later run, for other requests, meets the same note in the list.
    other = random_case(edit rng, may_restore) else continue
    later = Case { ..other, list, lines: list.lines().map(line => copy line) }
    _ = expect_only_the_note_is_added(later, "why", ["# why"])
  }
}

test "however two requests overlap, just the missing files are said to be guessed" {
  files = each("z", "a", "a/", "a/b", "a/b/", "a/b/c", "a/bb ab")
  spellings = ["a", "./a", "a/", "a/.", "a/b", "a//b", "a/b/", "ab"]
  (first, second) = (each(spellings), each(spellings))
  goal = goal_of(files, "+{first} +{second}", allow_missing: true) catch :not_a_folder(_) { return }
  lines = describe(editor.edit_list("", goal), goal, false).lines().map(line => copy line)

  // A name is a guess unless it's listed, or something has a slash after it.
  typed = [first, second].map(path => path.trim_prefix("./").replace("//", "/"))
  for name in ["a", "a/b", "ab"] {
    is_guess = typed.has(name)
      and not files.words().has(name)
      and not "{files} {typed.join(" ")}".words().any(path => path.starts_with("{name}/"))
    note = "  taken as a file; if it's a folder, ask for {name}/ instead"
    expect (name, lines.count(line => line == note)) == (name, if is_guess { 1 } else { 0 })
  }
}
