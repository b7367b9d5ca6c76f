import ./helpers { goal_of }

fn Goal.paths(self) -> List<Text> { @requests.map(request => request.entry.path) }

test "a folder is found with or without its slash, and counts once" {
  expect goal_of("a/b c", "+a +./a/ -c").paths() == ["a/", "c"]
}

test "a path that isn't in the inventory is refused unless that's allowed" {
  expect goal_of("secrets", "-secrts") fails Refusal.not_in_inventory(_)

  goal = goal_of("a", "+new -new/x -logs/", allow_missing: true)
  expect goal.paths() == ["new/", "new/x", "logs/"]
  expect goal.requests.all(request => goal.inventory.has(request.entry))
}

test "a file can't be used as a folder" {
  expect goal_of("a", each("+a/", "-a/b"), each(false, true)) fails Refusal.not_a_folder(_)
}

test "a path that no rule could name is refused" {
  expect goal_of("a", each("+../a", "+/a", "-.")) fails Refusal.bad_path(_, _)
  expect Goal(Inventory.parse("a\nb\0"), [("a\nb", :synced)]) fails Refusal.has_line_break(_)
}

test "requests that can't both be met are refused" {
  expect goal_of("a/b", each("+a -a/", "+a/b -a", "-a +a/b")) fails Refusal.conflict(_, _)
}

test "an exclusion wins inside a folder to sync" {
  goal = goal_of("a/b/x a/b/y c", "-a/b/x +a/b")
  expect goal.requested_state(Entry.parse("a/b/x")) == :excluded
  expect goal.requested_state(Entry.parse("a/b/y")) == :synced
  expect goal.requested_state(Entry.parse(each("a/", "c"))) is none
  expect goal.needs_open(Entry.parse("a/"))
}

test "a path to restore is always a folder" {
  expect goal_of("a/b", "~a ~./a/").paths() == ["a/"]
  expect goal_of("a", each("~a", "~a/", "~a/b"), each(false, true)) fails Refusal.not_a_folder(_)
  expect goal_of("a", "~new") fails Refusal.not_in_inventory(_)
  expect goal_of("a", each("~new", "~new/"), allow_missing: true).paths() == ["new/"]
}

test "a folder can't be restored at or inside a path to sync or exclude" {
  wishes = each("+a ~a", "~a -a/", "~a/b +a", "-a ~a/b", "~a +a/b ~a/b/c")
  expect goal_of(each("a/b/c/x", "z"), wishes, allow_missing: true) fails Refusal.restored_inside(
    _, _,
  )
}

test "any request can be inside a folder to restore" {
  expect goal_of("a/b/x a/bb/x a/c", "~a +a/b -a/b/x ~a/bb -a/c").requests.size == 5
}
