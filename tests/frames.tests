// One checkpoint, with stacks of any depth and frames in each kind of place. test/frames.sh counts
// its work.
import livepatch { Change, Entry, Machine, Outcome, Stage, page_size }
import ./helpers { add, check_in, move }

// Puts `crowd` routines on one page, and switches one task if `reports`. Its stack has `depth`
// frames, which take turns in the first, the middle and the last of those routines.
fn switch_in_crowd(crowd: Size, depth: Size, reports: Bool) {
  var machine = Machine.new(2 * page_size)
  for n in 0..crowd { machine.load("r{n}", n, [1]) }
  machine.load("changed", page_size, [1])
  task = machine.spawn("arm")
  machine.begin([Change { routine: "changed", code: [2] }])
  returns = List.filled_by(depth - 1, n => n % 3 * (crowd - 1) / 2 + 1)
  if reports { check_in(edit machine, [task], 0, returns, :switched) }
}

test "a task switches with a deep stack, on a page that's full of routines" {
  switch_in_crowd(page_size, 3000, true)
}

// Switches a task if `reports`, from a marked frame on main's page, under a patch that adds `count`
// routines.
fn switch_beside_main(count: Size, reports: Bool) {
  var machine = Machine.new(1 << 28)
  machine.load("main", 0x1000, [1, 1, 1, 1])
  machine.mark_firmware(0x1800, 16)
  task = machine.spawn("arm")
  machine.begin_entries(List.filled_by(count, n => add("r{n}", 0x2000 + 16 * n, [7])))
  if reports { check_in(edit machine, [task], 0x1804, [], :switched) }
}

test "a task switches from a marked frame on a code page" { switch_beside_main(100, true) }

// Each kind of place that a marked frame can be. The patch's rooms have a byte each, 2 bytes apart
// from 0x2000 on, so that a larger patch also crowds that page.
table Place         | address: Int | outcome: Outcome {
  in_main           | 0x1002       | :switched
  beside_main       | 0x1804       | :switched
  between_new_rooms | 0x2001       | :switched
  in_new_room       | 0x2002       | :held
  between_old_rooms | 0x10_0001    | :switched
  in_data           | 0x20_0000    | :switched
  unmapped          | 0            | :switched
  outside           | 0xffff_fff8  | :switched
}

// Reports a frame at `place` if `reports`. Every address is marked, and the patch adds `count`
// routines and moves as many. It takes those from the pages after one that's the same for any
// count.
fn report_from(place: Place, stage: Stage, count: Size, reports: Bool) {
  var machine = Machine.new(1 << 22), patch = List<Entry>()
  machine.load("main", 0x1000, [1, 1, 1, 1])
  machine.load("stays", 0x10_0000, [1])
  machine.load("goes", 0x10_0002, [1])
  machine.map_data(0x20_0000, page_size)
  machine.mark_firmware(0, 1 << 32)
  patch.push(:remove("goes"))
  for n in 0..count {
    machine.load("r{n}", 0x10_1000 + n, [1])
    patch += [add("new {n}", 0x2000 + 4 * n, [7]), move("r{n}", 0x2002 + 4 * n, [1])]
  }

  task = machine.spawn("arm")
  machine.begin_entries(patch)
  if stage is :rolling_back {
    check_in(edit machine, [task], 0x1000, [], :switched)
    machine.roll_back()
  }

  if reports {
    check_in(edit machine, [task], place.address, [], place.outcome)
  }
}

test "a marked frame in each place has the outcome that's listed for it" {
  report_from(each(Place.all), each(Stage.trial, :rolling_back), 8, true)
}
