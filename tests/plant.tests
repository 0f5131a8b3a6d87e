// A small machine with spare room, for tests that go by these names. They fit no other machine.
import livepatch { Machine }

pub const main_loop = 0x1000
pub const weld = 0x1100
pub const paint = 0x1110  // It starts where weld ends.
pub const data = 0x4000

// Each routine has 16 bytes. The first four are 1 in main_loop, 2 in weld and 3 in paint.
pub fn plant() -> Machine {
  var machine = Machine.new(0x8000)
  machine.load("main_loop", main_loop, [1, 1, 1, 1], spare: 12)
  machine.load("weld", weld, [2, 2, 2, 2], spare: 12)
  machine.load("paint", paint, [3, 3, 3, 3], spare: 12)
  machine.map_data(data, 0x2000)
  machine
}
