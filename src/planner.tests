// Exclusions, and what every edit keeps. The other steps have their tests in planner/.
import ./helpers { goal_of, planned, planned_text }
import ./inventory { Inventory }

test "an exclusion goes beside the rules for the nearest folder, or else at the end" {
  expect planned("/a/b/*.o /a/x *.tmp", "a/b/c", "-a/b/c") == "/a/b/*.o /a/b/c /a/x *.tmp"
  expect planned("/a/x #end", "b/c d", "-d -b") == "/a/x #end /b/ /d"
  expect planned("/a/x *.tmp", "a/b", "-a") == "/a/x /a/ *.tmp"
  expect planned("", "a", "-a") == "/a"
}

test "an exception for just that path is removed, and a wider one is overridden" {
  expect planned("*.log !/a.log !/a.log", "a.log", "-a.log") == "*.log"
  expect planned("*.log !a.log z", "a.log", "-a.log") == "*.log !a.log /a.log z"
}

test "excluding a folder keeps the exceptions inside it" {
  expect planned("*.log !/a/x.log", "a/x.log", "-a/x.log -a") == "*.log !/a/x.log /a/"
}

test "a folder whose files are all excluded still needs a rule" {
  expect planned("*.log", "a/x.log", "-a") == "*.log /a/"
}

test "line endings and a byte order mark are kept" {
  goal = goal_of("a", "-a")
  expect planned_text("\u{FEFF}x\r\ny  ", goal) == "\u{FEFF}x\r\ny  \r\n/a\r\n"
  expect planned_text("x\r\ny\r", goal) == "x\r\ny\r\n/a\r\n"
  expect planned_text("!/a\n\u{FEFF}x\n", goal) == "\u{FEFF}\u{FEFF}x\n/a\n"
}

test "a name that ends in a carriage return keeps it" {
  goal = Goal(Inventory.parse("Icon\r\0"), [("Icon\r", :excluded)])
  expect planned_text("", goal) == "/Icon\r\r\n"
}

test "a rule that matches nothing today stays" {
  expect planned("/gone /a/ /a/gone *.none", "a/x", "+a/x") == "/gone /a/* !/a/x /a/gone *.none"
}
