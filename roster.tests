fn Roster.straggler_names(self) -> List<Str> { @stragglers().map(straggler => straggler.name) }

test "an exited task isn't mistaken for the one that takes its slot" {
  var roster = Roster.new()
  first = roster.add("first")
  roster.remove(first)
  second = roster.add("second")
  expect second.index == first.index and roster.side(first) is none
  expect roster.remove(first) fails NoSuchTask {}
  expect roster.side(second) == roster.target and roster.size == 1
}

test "a task stops being behind when it crosses or exits, and a new one never is" {
  var roster = Roster.new()
  crosses = roster.add("crosses")
  exits = roster.add("exits")
  _ = roster.add("stays")
  roster.turn_around()
  expect roster.behind == 3
  roster.cross(crosses)
  roster.remove(exits)
  _ = roster.add("new")
  expect roster.behind == 1 and roster.straggler_names() == ["stays"]

  roster.turn_around()
  expect roster.behind == 2 and roster.straggler_names() == ["crosses", "new"]
}

test "a blocker is forgotten once the target changes" {
  var roster = Roster.new()
  task = roster.add("task")
  roster.turn_around()
  blocker = Blocker { address: 7, executing: 6, is_marked: false }
  roster.hold(task, blocker)
  expect roster.stragglers()[0].blocker == blocker
  roster.turn_around()
  roster.turn_around()
  expect roster.stragglers()[0].blocker is none
}
