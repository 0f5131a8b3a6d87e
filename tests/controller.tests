// A small machine with no spare room, for tests that spell out their addresses.
import livepatch { Machine, TaskId }

// Returns the machine and its only task. 2 pages are in use.
pub fn controller() -> (Machine, TaskId) {
  var machine = Machine.new(0x1_0000)
  machine.load("main", 0x1000, [1, 1, 1, 1])
  machine.load("weld", 0x1004, [2, 2])
  machine.map_data(0x8000, 0x1000)
  arm = machine.spawn("arm")
  (machine, arm)
}
