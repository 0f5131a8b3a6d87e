import livepatch { Fault, LoadError, Machine, MapError, NoSuchTask, Room, View }
import tasks
import ./helpers { bytes_in }
import ./plant { data, paint, plant, weld }

test "a task reads code, and can't write it" {
  var machine = plant()
  task = machine.spawn("arm")
  expect machine.read_u64(task, weld) == 0x0202_0202
  expect machine.write_u8(task, weld, 9) fails Fault.read_only(0x1100)
  expect machine.read_u8(task, 0) fails Fault.unmapped(0)
}

test "numbers are little-endian, and may cross a page" {
  var machine = plant()
  task = machine.spawn("arm")
  address = data + 0x1000 - each(0..=8)
  machine.write_u64(task, address, 0x0807_0605_0403_0201)
  machine.write_u32(task, address + 1, 0x0d0c_0b0a)
  machine.write_u8(task, address + 6, 0xff)
  expect bytes_in(machine, :base, address, 9) == [1, 10, 11, 12, 13, 6, 255, 8, 0]
  expect machine.read_u64(task, address) == 0x08ff_060d_0c0b_0a01
  expect machine.read_u32(task, address + 2) == 0x060d_0c0b
  expect machine.read_u8(task, address + 7) == 8
}

test "a task that has exited can do nothing" {
  var machine = plant()
  task = machine.spawn("arm")
  machine.exit(task)
  _ = machine.spawn("its successor")
  expect machine.view(task) is none
  expect machine.read_u8(task, data) fails NoSuchTask {}
  expect machine.write_u8(task, data, 1) fails NoSuchTask {}
  expect machine.exit(task) fails NoSuchTask {}
}

test "a routine that doesn't fit is refused, and leaves no trace" {
  var machine = plant()
  expect machine.load("weld", 0x2000, [9]) fails LoadError.name_taken
  expect machine.load("new", paint + 15, [9]) fails LoadError.overlaps("paint")
  expect machine.load("new", weld - 1, [9], spare: 1) fails LoadError.overlaps("weld")
  expect machine.load("new", data - 1, [9, 9]) fails MapError.already_mapped(0x4000)
  expect machine.load("new", 0x2000, []) fails MapError.empty
  expect machine.load("new", each(-1, 0x7fff, Int.max_value()), [9, 9]) fails MapError.out_of_range
  expect machine.load("new", 0x7000, [9], spare: 1 << 56) fails MapError.out_of_range
  expect machine.pages_in_use() == 3 and bytes_in(machine, :base, weld - 1, 1) == [0]
  expect machine.load("new", paint + 16, [9]) succeeds
}

test "loading a routine takes no memory for a copy of its room" {
  size = 16 << 20
  tasks.isolated(limits: tasks.Limits { memory: 3 * size / 2 }, () => {
    var machine = Machine.new(size)
    machine.load("large", 0, [1], spare: size - 1)
    expect bytes_in(machine, :base, 0, 2) == [1, 0] and bytes_in(machine, :base, size - 1, 1) == [0]
  })
}

test "a routine is found by its name, and by any address in its room" {
  machine = plant()
  view = each(View.all)
  expect machine.room_of(view, "weld") == Room { address: weld, size: 16 }
  expect machine.room_of(view, "glue") is none
  expect machine.routine_at(view, weld + each(0, 15)) == "weld"
  expect machine.routine_at(view, each(Int.min_value(), weld - 1, data, Int.max_value())) is none
}
