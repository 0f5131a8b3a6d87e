// Small machines that the other tests share. They see only what a user of the package does.
import livepatch { Change, Entry, Machine, Placement, TaskId, View }

pub const main_loop = 0x1000
pub const weld = 0x1100
pub const paint = 0x1110  // It starts where weld ends.
pub const data = 0x4000

// Each routine has 16 bytes. The first four are 1 in main_loop, 2 in weld and 3 in paint.
pub fn plant() -> Machine {
  var machine = Machine.new(0x8000)
  machine.load("main_loop", main_loop, [1, 1, 1, 1], spare: 12)
  machine.load("weld", weld, [2, 2, 2, 2], spare: 12)
  machine.load("paint", paint, [3, 3, 3, 3], spare: 12)
  machine.map_data(data, 0x2000)
  machine
}

pub fn bytes_in(machine: Machine, view: View, address: Int, size: Size) -> List<u8> {
  var bytes = List.filled(size, u8(0))
  machine.inspect(view, address, edit bytes)
  bytes
}

pub fn new_weld() -> List<Change> { [Change { routine: "weld", code: [9, 9] }] }

// A machine with one task, whose routines have no spare room. 3 pages are in use.
pub fn packed() -> (Machine, TaskId) {
  var machine = Machine.new(0x1_0000)
  machine.load("main", 0x1000, [1, 1, 1, 1])
  machine.load("weld", 0x1004, [2, 2])
  machine.load("paint", 0x1006, [3, 3])
  machine.load("log", 0x2000, [4, 4])
  machine.map_data(0x8000, 0x1000)
  arm = machine.spawn("arm")
  (machine, arm)
}

// A machine with one task. 2 pages are in use.
pub fn controller() -> (Machine, TaskId) {
  var machine = Machine.new(0x1_0000)
  machine.load("main", 0x1000, [1, 1, 1, 1])
  machine.load("weld", 0x1004, [2, 2])
  machine.map_data(0x8000, 0x1000)
  arm = machine.spawn("arm")
  (machine, arm)
}

pub fn add(routine: Str, address: Int, code: [u8], spare: Size = 0) -> Entry {
  :add(Placement { routine, address, code, spare })
}

pub fn move(routine: Str, address: Int, code: [u8], spare: Size = 0) -> Entry {
  :move(Placement { routine, address, code, spare })
}
