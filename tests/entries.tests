// Patches that add, move and remove routines.
import livepatch {
  Change, Entry, Fault, LoadError, Machine, MapError, PatchError, PlacementError, Room, TaskId,
}
import ./controller { controller }
import ./helpers { add, bytes_in, hold, move }

// The controller, with a routine right after weld and one on a page of its own. 3 pages are in use.
fn packed() -> (Machine, TaskId) {
  var (machine, arm) = controller()
  machine.load("paint", 0x1006, [3, 3])
  machine.load("log", 0x2000, [4, 4])
  (machine, arm)
}

fn the_fix() -> List<Entry> { [move("weld", 0x3000, [9, 9, 9]), add("clamp", 0x3010, [7])] }

fn Machine.switch(edit self, arm: TaskId) { expect @checkpoint(arm, 0x1002, []) == :switched }

test "a routine that outgrows its room moves, and brings a helper" {
  var (machine, arm) = packed()
  machine.begin_entries(the_fix())
  expect machine.pages_in_use() == 5 and machine.read_u8(arm, 0x1004) == 2
  expect machine.read_u8(arm, 0x3000) fails Fault.unmapped(0x3000)
  expect machine.write_u8(arm, 0x3000, 1) fails Fault.unmapped(0x3000)
  expect hold(edit machine, arm, 0x1005, [0x1002]) == :inside("weld", 0x1005)
  machine.switch(arm)
  expect machine.read_u8(arm, 0x1004) == 0 and machine.read_u8(arm, 0x3000) == 9
  expect machine.write_u8(arm, 0x3000, 1) fails Fault.read_only(0x3000)
  machine.confirm()
  expect machine.finish() == 1 and machine.pages_in_use() == 4
}

test "a rollback waits for an added routine, and then takes it away" {
  var (machine, arm) = packed()
  machine.begin_entries(the_fix())
  machine.switch(arm)
  machine.roll_back()
  expect hold(edit machine, arm, 0x3010, [0x1002]) == :inside("clamp", 0x3010)
  machine.switch(arm)
  expect machine.map_data(0x3000, 0x1000) fails MapError.already_mapped(0x3000)
  expect machine.load("clamp", 0x3010, [7]) fails LoadError.update_in_progress
  expect machine.finish() == 2 and machine.pages_in_use() == 3
  expect machine.read_u8(arm, 0x3000) fails Fault.unmapped(0x3000)
  expect machine.load("clamp", 0x3010, [7]) succeeds
}

test "a removed routine keeps its page until the update is finished" {
  var (machine, arm) = packed()
  machine.begin_entries([:remove("log")])
  expect machine.pages_in_use() == 3
  expect hold(edit machine, arm, 0x2001, [0x1002]) == :inside("log", 0x2001)
  newcomer = machine.spawn("newcomer")
  expect machine.read_u8(newcomer, 0x2000) fails Fault.unmapped(0x2000)
  machine.switch(arm)
  machine.confirm()
  expect machine.map_data(0x2000, 0x1000) fails MapError.already_mapped(0x2000)
  expect machine.finish() == 1
  machine.map_data(0x2000, 0x1000)
  expect machine.read_u8(arm, 0x2000) == 0
}

test "two routines swap places, and a stack is read by its own view" {
  var (machine, arm) = packed()
  swap: List<Entry> = [move("weld", 0x1006, [2, 2]), move("paint", 0x1004, [3, 3])]
  machine.begin_entries(if each(false, true) { swap.reversed() } else { swap })
  expect machine.room_of(:base, "weld") == Room { address: 0x1004, size: 2 }
  expect machine.room_of(:patched, "weld") == Room { address: 0x1006, size: 2 }
  expect machine.routine_at(:base, 0x1005) == "weld"
  expect machine.routine_at(:patched, 0x1005) == "paint"
  expect hold(edit machine, arm, 0x1005, [0x1002]) == :inside("weld", 0x1005)
  machine.switch(arm)
  machine.roll_back()
  expect hold(edit machine, arm, 0x1005, [0x1002]) == :inside("paint", 0x1005)
}

test "a room may use addresses that the same patch vacates" {
  var (machine, _) = packed()
  longer = move("weld", 0x1004, [2, 2, 2])
  expect machine.begin_entries([longer]) fails PlacementError.overlaps("weld", "paint")
  machine.begin_entries([longer, :remove("paint")])
  expect bytes_in(machine, :patched, 0x1004, 4) == [2, 2, 2, 0]
  expect bytes_in(machine, :base, 0x1004, 4) == [2, 2, 3, 3]
}

// Returns the message that the fix is refused with, when another entry follows it.
fn refusal_of(entry: Entry) -> Text {
  var (machine, _) = packed()
  machine.begin_entries(the_fix() + [entry]) catch error {
    expect machine.stage == :idle and machine.pages_in_use() == 3
    expect machine.room_of(:patched, "clamp") is none
    return "{error}"
  }

  "accepted"
}

test refusal_of {
  add("x", 0x8000, [1])       => "the room for x touches the data page at address 32768"
  add("x", 0xffff, [1, 1])    => "the room for x isn't inside the machine's memory"
  add("x", 0x4000, [])        => "the room for x has to be at least 1 byte"
  add("x", 0x3002, [1])       => "x would overlap weld"
  add("log", 0x4000, [1])     => "there's already a routine named log"
  Entry.remove("x")           => "there's no routine named x"
  Entry.remove("weld")        => "the patch has weld twice"
  move("clamp", 0x4000, [1])  => "the patch has clamp twice"
  move("x", 0x4000, [1])      => "there's no routine named x"
  move("log", 0x7fff, [1], 1) => "the room for log touches the data page at address 32768"
  move("log", -1, [1])        => "the room for log isn't inside the machine's memory"
  add("x", 0xffff, [], 1)     => "accepted"
}

expect refusal_of(add("x", Int.max_value(), [1], spare: 1 << 56))
  == "the room for x isn't inside the machine's memory"

expect refusal_of(:change(Change { routine: "log", code: [1, 1, 1] }))
  == "the new code for log doesn't fit in its 2 bytes"

test "a routine that only gains spare room has changed, though no page has" {
  var (machine, arm) = packed()
  expect machine.begin_entries([move("log", 0x2000, [4, 4])]) fails PatchError.changes_nothing
  machine.begin_entries([move("log", 0x2000, [4, 4], spare: 2)])
  expect machine.pages_in_use() == 3
  expect hold(edit machine, arm, 0x2000, []) == :inside("log", 0x2000)
  expect hold(edit machine, arm, 0x2002, []) == :unknown_address(0x2002)
  machine.switch(arm)
  machine.confirm()
  expect machine.finish() == 0
    and machine.room_of(:base, "log") == Room { address: 0x2000, size: 4 }
}

test "a routine that's moved to where it is, with the same bytes, holds nobody up" {
  var (machine, arm) = packed()
  machine.begin_entries(the_fix() + [move("main", 0x1000, [1, 1, 1, 1])])
  machine.switch(arm)
}

test "a routine that only gets another name has changed" {
  var (machine, arm) = packed()
  machine.begin_entries([add("trace", 0x2000, [4, 4]), :remove("log")])
  expect machine.pages_in_use() == 3
    and hold(edit machine, arm, 0x2000, []) == :inside("log", 0x2000)
}
