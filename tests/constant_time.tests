// The checkpoints of one update, on a machine of any size. test/constant_time.sh counts their work.
import livepatch { Change, Machine, Outcome, Stage, TaskId, page_size }

// The parts of the update, in order.
type Phase = prepare | hold_all | switch_first | switch_middle | switch_last | settle_all

fn Machine.check_in(edit self, tasks: [TaskId], pc: Int, returns: [Int], expected: Outcome) {
  for task in tasks { expect @checkpoint(task, pc, returns) == expected }
}

// Runs each phase up to `last`. There are `size` tasks, routines and data pages, and as many tasks
// that have exited. Each routine has a page, and the patch changes all but the two in the middle.
fn run_until(last: Phase, stage: Stage, size: Size) {
  var machine = Machine.new(2 * size * page_size), patch = List<Change>()
  machine.map_data(size * page_size, size * page_size)
  for n in 0..size {
    machine.load("r{n}", n * page_size, [1, 1])
    if n / 2 != size / 4 { patch.push(Change { routine: "r{n}", code: [2] }) }
  }

  exited = List.filled_by(size, _ => machine.spawn("exited"))
  tasks = List.filled_by(size, _ => machine.spawn("arm"))
  for task in exited { machine.exit(task) }

  changed = (size - 1) * page_size
  safe = size / 2 * page_size
  returns = [safe + page_size + 1]
  machine.begin(patch)
  if stage is :confirmed { machine.confirm() }
  if stage is :rolling_back {
    machine.check_in(tasks, safe, returns, :switched)
    machine.roll_back()
  }

  for phase in Phase.all[..=Int(last)] {
    match phase {
      :prepare => {}
      :hold_all => machine.check_in(tasks, changed, returns, :held)
      :switch_first => machine.check_in(tasks[..1], safe, returns, :switched)
      :switch_middle => machine.check_in(tasks[1..size - 1], safe, returns, :switched)
      :switch_last => machine.check_in(tasks[size - 1..], safe, returns, :switched)
      :settle_all => machine.check_in(tasks, changed, returns, :settled)
    }
  }
}

test "each phase has the outcomes that it's named for" {
  run_until(:settle_all, each(Stage.trial, :confirmed, :rolling_back), 8)
}
