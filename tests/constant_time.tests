// The checkpoints of one update, on a machine of any size. test/constant_time.sh counts their
// work.
import livepatch { Change, Entry, Machine, Stage, page_size }
import ./helpers { add, check_in, move }

// The parts of the update, in order.
type Phase =
  | prepare
  | switch_first  // It's the update's first checkpoint, of a task that was never held.
  | hold_first
  | hold_rest
  | switch_held
  | switch_middle
  | switch_last
  | settle_all

// What the patch does to each routine that it changes.
type Kind =
  | in_place
  | relocating
  | under_firmware  // It relocates, and each stack has frames in marked data and past the machine.

fn entries_for(kind: Kind, n: Int) -> List<Entry> {
  if kind is :in_place { return [:change(Change { routine: "r{n}", code: [2] })] }
  if n % 2 == 1 { return [move("r{n}", n * page_size, [2, 2, 2])] }
  [:remove("r{n}"), add("new {n}", n * page_size, [2])]
}

// Runs each phase up to `last`. There are `size` tasks, routines and data pages, and as many tasks
// that have exited. Each routine has a page, and the patch changes all but the two in the middle.
fn run_until(last: Phase, stage: Stage, kind: Kind, size: Size) {
  var machine = Machine.new(2 * size * page_size), patch = List<Entry>()
  machine.map_data(size * page_size, size * page_size)
  for n in 0..size {
    machine.load("r{n}", n * page_size, [1, 1])
    if n / 2 != size / 4 { patch += entries_for(kind, n) }
  }

  exited = List.filled_by(size, _ => machine.spawn("exited"))
  tasks = List.filled_by(size, _ => machine.spawn("arm"))
  for task in exited { machine.exit(task) }

  changed = (size - 1) * page_size
  unchanged = size / 2 * page_size
  var returns: List<Int> = [unchanged + page_size + 1]
  if kind is :under_firmware {
    machine.mark_firmware(size * page_size, 16)
    machine.mark_firmware(0xffff_fff0, 16)
    returns += [size * page_size + 1, 0xffff_fff9]
  }

  machine.begin_entries(patch)
  if stage is :confirmed { machine.confirm() }
  if stage is :rolling_back {
    check_in(edit machine, tasks, unchanged, returns, :switched)
    machine.roll_back()
  }

  for phase in Phase.all[..=Int(last)] {
    match phase {
      :prepare => {}
      :switch_first => check_in(edit machine, tasks[..1], unchanged, returns, :switched)
      :hold_first => check_in(edit machine, tasks[1..2], changed, returns, :held)
      :hold_rest => check_in(edit machine, tasks[2..], changed, returns, :held)
      :switch_held => check_in(edit machine, tasks[1..2], unchanged, returns, :switched)
      :switch_middle => check_in(edit machine, tasks[2..size - 1], unchanged, returns, :switched)
      :switch_last => check_in(edit machine, tasks[size - 1..], unchanged, returns, :switched)
      :settle_all => check_in(edit machine, tasks, changed, returns, :settled)
    }
  }
}

test "the checkpoints in each phase of an update have the outcomes that it's named for" {
  run_until(:settle_all, each(Stage.trial, :confirmed, :rolling_back), each(Kind.all), 8)
}
