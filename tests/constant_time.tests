// The checkpoints of one update, on a machine of any size. test/constant_time.sh and test/frames.sh
// count their work.
import livepatch { Change, Entry, Machine, Outcome, Stage, TaskId, page_size }
import ./helpers { add, move }

// The parts of the update, in order.
type Phase =
  | prepare
  | switch_first  // It's the update's first checkpoint, of a task that was never held.
  | hold_first
  | hold_rest
  | switch_held
  | switch_middle
  | switch_last
  | settle_all

fn Machine.check_in(edit self, tasks: [TaskId], pc: Int, returns: [Int], expected: Outcome) {
  for task in tasks { expect @checkpoint(task, pc, returns) == expected }
}

// What the patch does to each routine that it changes.
type Kind =
  | in_place
  | relocating
  | under_firmware  // It relocates, and each stack has frames in marked data and past the machine.

fn entries_for(kind: Kind, n: Int) -> List<Entry> {
  if kind is :in_place { return [:change(Change { routine: "r{n}", code: [2] })] }
  if n % 2 == 1 { return [move("r{n}", n * page_size, [2, 2, 2])] }
  [:remove("r{n}"), add("new {n}", n * page_size, [2])]
}

// Runs each phase up to `last`. There are `size` tasks, routines and data pages, and as many tasks
// that have exited. Each routine has a page, and the patch changes all but the two in the middle.
fn run_until(last: Phase, stage: Stage, kind: Kind, size: Size) {
  var machine = Machine.new(2 * size * page_size), patch = List<Entry>()
  machine.map_data(size * page_size, size * page_size)
  for n in 0..size {
    machine.load("r{n}", n * page_size, [1, 1])
    if n / 2 != size / 4 { patch += entries_for(kind, n) }
  }

  exited = List.filled_by(size, _ => machine.spawn("exited"))
  tasks = List.filled_by(size, _ => machine.spawn("arm"))
  for task in exited { machine.exit(task) }

  changed = (size - 1) * page_size
  unchanged = size / 2 * page_size
  var returns: List<Int> = [unchanged + page_size + 1]
  if kind is :under_firmware {
    machine.mark_firmware(size * page_size, 16)
    machine.mark_firmware(0xffff_fff0, 16)
    returns += [size * page_size + 1, 0xffff_fff9]
  }

  machine.begin_entries(patch)
  if stage is :confirmed { machine.confirm() }
  if stage is :rolling_back {
    machine.check_in(tasks, unchanged, returns, :switched)
    machine.roll_back()
  }

  for phase in Phase.all[..=Int(last)] {
    match phase {
      :prepare => {}
      :switch_first => machine.check_in(tasks[..1], unchanged, returns, :switched)
      :hold_first => machine.check_in(tasks[1..2], changed, returns, :held)
      :hold_rest => machine.check_in(tasks[2..], changed, returns, :held)
      :switch_held => machine.check_in(tasks[1..2], unchanged, returns, :switched)
      :switch_middle => machine.check_in(tasks[2..size - 1], unchanged, returns, :switched)
      :switch_last => machine.check_in(tasks[size - 1..], unchanged, returns, :switched)
      :settle_all => machine.check_in(tasks, changed, returns, :settled)
    }
  }
}

test "each phase has the outcomes that it's named for" {
  run_until(:settle_all, each(Stage.trial, :confirmed, :rolling_back), each(Kind.all), 8)
}

// Puts `crowd` routines on one page, and switches one task if `reports`. Its stack has `depth`
// frames, which take turns in the first, the middle and the last of those routines.
fn switch_in_crowd(crowd: Size, depth: Size, reports: Bool) {
  var machine = Machine.new(2 * page_size)
  for n in 0..crowd { machine.load("r{n}", n, [1]) }
  machine.load("changed", page_size, [1])
  task = machine.spawn("arm")
  machine.begin([Change { routine: "changed", code: [2] }])
  returns = List.filled_by(depth - 1, n => n % 3 * (crowd - 1) / 2 + 1)
  if reports { machine.check_in([task], 0, returns, :switched) }
}

test "a task switches with a deep stack, on a page that's full of routines" {
  switch_in_crowd(page_size, 3000, true)
}

// Switches a task if `reports`, from a marked frame on main's page, under a patch that adds `count`
// routines.
fn switch_beside_main(count: Size, reports: Bool) {
  var machine = Machine.new(1 << 28)
  machine.load("main", 0x1000, [1, 1, 1, 1])
  machine.mark_firmware(0x1800, 16)
  task = machine.spawn("arm")
  machine.begin_entries(List.filled_by(count, n => add("r{n}", 0x2000 + 16 * n, [7])))
  if reports { machine.check_in([task], 0x1804, [], :switched) }
}

test "a task switches from a marked frame on a code page" { switch_beside_main(100, true) }

// Each kind of place that a marked frame can be. The patch's rooms have a byte each, 2 bytes apart
// from 0x2000 on, so that a larger patch also crowds that page.
table Place         | address: Int | outcome: Outcome {
  in_main           | 0x1002       | :switched
  beside_main       | 0x1804       | :switched
  between_new_rooms | 0x2001       | :switched
  in_new_room       | 0x2002       | :held
  between_old_rooms | 0x10_0001    | :switched
  in_data           | 0x20_0000    | :switched
  unmapped          | 0            | :switched
  outside           | 0xffff_fff8  | :switched
}

// Reports a frame at `place` if `reports`. Every address is marked, and the patch adds `count`
// routines and moves as many. It takes those from the pages after one that's the same for any
// count.
fn report_from(place: Place, stage: Stage, count: Size, reports: Bool) {
  var machine = Machine.new(1 << 22), patch = List<Entry>()
  machine.load("main", 0x1000, [1, 1, 1, 1])
  machine.load("stays", 0x10_0000, [1])
  machine.load("goes", 0x10_0002, [1])
  machine.map_data(0x20_0000, page_size)
  machine.mark_firmware(0, 1 << 32)
  patch.push(:remove("goes"))
  for n in 0..count {
    machine.load("r{n}", 0x10_1000 + n, [1])
    patch += [add("new {n}", 0x2000 + 4 * n, [7]), move("r{n}", 0x2002 + 4 * n, [1])]
  }

  task = machine.spawn("arm")
  machine.begin_entries(patch)
  if stage is :rolling_back {
    machine.check_in([task], 0x1000, [], :switched)
    machine.roll_back()
  }

  if reports { machine.check_in([task], place.address, [], place.outcome) }
}

test "a marked frame in each place has the outcome that's listed for it" {
  report_from(each(Place.all), each(Stage.trial, :rolling_back), 8, true)
}
