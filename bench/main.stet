// Times each call on a small machine and on a large one, and checks the answers as it goes.
import livepatch { Change, Entry, Machine, Outcome, Placement, TaskId, page_size }

const routine_size = 256
const depth = 16
const accesses = 10_000_000

// Runs `work`, which makes `calls` calls, and prints the time for each.
fn time<E>(what: Str, calls: Int, work: fn() fails E) fails E {
  start = Clock.monotonic()
  work()
  nanoseconds = (Clock.monotonic() - start).float_seconds() * 1e9 / F64(calls)
  Console.print("  {what.pad_end(36)}{nanoseconds.to_fixed(1).pad_start(12)} ns")
}

fn insist(holds: Bool) {
  if not holds { panic("the machine gave a wrong answer") }
}

// Visits 0..count in a scattered order. The multiplier is a prime that's larger than any count.
fn scattered(n: Int, count: Int) -> Int { n * 15_485_863 % count }

// Every task reports a stack from `stacks`, and has to get the same outcome.
fn check_in(
  edit machine: Machine,
  tasks: [TaskId],
  pc: Int,
  stacks: [List<Int>],
  expected: Outcome,
) {
  for n, task in tasks {
    insist(machine.checkpoint(task, pc, stacks[n % stacks.size]) == expected)
  }
}

fn measure(routine_count: Int, task_count: Int) {
  Console.print("{routine_count.with_commas()} routines and {task_count.with_commas()} tasks")
  data = (routine_count * routine_size).round_up(page_size)
  var machine = Machine.new(1 << 32)
  machine.map_data(data, 16 * page_size)
  code = List.filled(routine_size, u8(1))
  time("load a routine", routine_count, () => {
    for n in 0..routine_count {
      number = scattered(n, routine_count)
      machine.load("r{number}", number * routine_size, code)
    }
  })

  // The patch changes every tenth routine, starting with the first, and the stacks avoid those.
  tasks = List.filled_by(task_count, _ => machine.spawn("task"))
  patch = List.filled_by(routine_count / 10, n => Change { routine: "r{10 * n}", code: [2] })
  stacks = List.filled_by(1024, stack => List.filled_by(depth, frame => {
    (scattered(stack * depth + frame, routine_count) | 1) * routine_size + 8
  }))

  pages = machine.pages_in_use()
  time("begin, for each changed routine", patch.size, () => machine.begin(patch))
  time(
    "checkpoint, held, 17 frames",
    task_count,
    () => check_in(edit machine, tasks, 0, stacks, :held),
  )
  time("holdouts, for each task", task_count, () => insist(machine.holdouts().size == task_count))
  time("checkpoint, switched, 17 frames", task_count, () => {
    check_in(edit machine, tasks, routine_size, stacks, :switched)
  })

  time("checkpoint, settled", task_count, () => check_in(edit machine, tasks, 0, stacks, :settled))
  time("read_u32 of patched code", accesses, () => {
    for n in 0..accesses {
      insist(machine.read_u32(tasks[0], (n % 32) * 4) == u32(Int(n % 32 == 0) * 2))
    }
  })

  time("write_u64 and read_u64 of data", accesses, () => {
    for n in 0..accesses {
      address = data + (n % 8192) * 8
      machine.write_u64(tasks[0], address, u64(n))
      insist(machine.read_u64(tasks[1], address) == u64(n))
    }
  })

  machine.roll_back()
  no_returns = [List<Int>()]
  time("checkpoint, switched, 1 frame", task_count, () => {
    check_in(edit machine, tasks, routine_size, no_returns, :switched)
  })

  forked = machine.pages_in_use() - pages
  time("finish, for each page freed", forked, () => insist(machine.finish() == forked))
  insist(machine.pages_in_use() == pages)

  under_firmware(edit machine, tasks)
  for task in tasks { machine.exit(task) }
  relocate(edit machine, routine_count, data + 16 * page_size)
  insist(machine.pages_in_use() == 16)
}

// Switches every task there and back, with a stack whose return addresses are all in the last of a
// handful of marks. The first mark is as large as one can be.
fn under_firmware(edit machine: Machine, tasks: [TaskId]) {
  machine.mark_firmware(Int.max_value(), Int.max_value())
  for n in 0..7 { machine.mark_firmware(0xffff_ff90 + 16 * n, 16) }
  stacks = [List.filled(depth, 0xffff_fff9)]
  machine.begin([Change { routine: "r0", code: [2] }])
  time("checkpoint, switched, 16 marked", tasks.size, () => {
    check_in(edit machine, tasks, routine_size, stacks, :switched)
  })

  machine.roll_back()
  check_in(edit machine, tasks, routine_size, stacks, :switched)
  insist(machine.finish() == 1)
}

// Moves every routine up to `base`, in a scattered order, and then removes them all.
fn relocate(edit machine: Machine, routine_count: Int, base: Int) {
  moves = List.filled_by(routine_count, n => {
    number = scattered(n, routine_count)
    Entry.move(Placement {
      routine: "r{number}",
      address: base + number * routine_size,
      code: [3],
      spare: routine_size - 1,
    })
  })

  time("begin, for each moved routine", routine_count, () => machine.begin_entries(moves))
  time("routine_at, of a moved routine", routine_count, () => {
    for n in 0..routine_count {
      number = scattered(n, routine_count)
      insist(machine.routine_at(:patched, base + number * routine_size) == "r{number}")
    }
  })

  machine.confirm()
  time("finish, for each moved routine", routine_count, () => insist(machine.finish() > 0))

  removals = List.filled_by(routine_count, n => Entry.remove("r{n}"))
  time("begin, for each removed routine", routine_count, () => machine.begin_entries(removals))
  machine.confirm()
  time("finish, for each removed routine", routine_count, () => insist(machine.finish() > 0))
}

fn main() {
  measure(100, 1000)
  measure(1_000_000, 1_000_000)
}
