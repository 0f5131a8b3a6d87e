// Finding routines as a task sees them.
import livepatch { Machine, NoSuchTask, Room, TaskId }
import ./controller { controller }
import ./helpers { add, move }

// Expects the arm to find weld at `address`, by name and by address, and to read its code there.
fn Machine.expect_weld(self, arm: TaskId, address: Int) {
  expect @room_seen_by(arm, "weld") == Room { address, size: 2 }
  expect @routine_seen_by(arm, address) == "weld"
  expect @read_u8(arm, address) == 2
}

fn Machine.expect_first_patch(self, arm: TaskId) {
  @expect_weld(arm, 0x2000)
  expect @routine_seen_by(arm, 0x2010) == "clamp"
}

test "a task's lookups change when it switches, and not when its view is renamed" {
  var (machine, arm) = controller()
  machine.begin_entries([move("weld", 0x2000, [2, 2]), add("clamp", 0x2010, [7, 7])])
  machine.expect_weld(arm, 0x1004)
  expect machine.room_seen_by(arm, "clamp") is none and machine.routine_seen_by(arm, 0x2010) is none

  expect machine.checkpoint(arm, 0x1002, []) == :switched
  machine.expect_first_patch(arm)
  machine.confirm()
  machine.expect_first_patch(arm)
  _ = machine.finish()
  machine.expect_first_patch(arm)
  machine.begin_entries([move("weld", 0x2010, [2, 2]), move("clamp", 0x2000, [7, 7])])
  machine.expect_first_patch(arm)
  expect machine.room_of(:patched, "weld") == Room { address: 0x2010, size: 2 }

  expect machine.checkpoint(arm, 0x1002, []) == :switched
  machine.expect_weld(arm, 0x2010)
  machine.roll_back()
  machine.expect_weld(arm, 0x2010)
  expect machine.checkpoint(arm, 0x1002, []) == :switched
  machine.expect_weld(arm, 0x2000)
}

test "a lookup for a task that has exited is refused, even once another has taken its place" {
  var (machine, arm) = controller()
  machine.exit(arm)
  if each(false, true) { _ = machine.spawn("belt") }
  expect machine.room_seen_by(arm, each("weld", "clamp")) fails NoSuchTask {}
  expect machine.routine_seen_by(arm, each(0x1004, -1)) fails NoSuchTask {}
}
