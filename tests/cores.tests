// Real threads share a machine through a locked port.
import cores
import livepatch { Machine, TaskId, UpdateError }
import ./plant { data, main_loop, new_weld, plant, weld }

locked port Shared = Machine {
  begin,
  checkpoint,
  confirm,
  exit,
  finish,
  pages_in_use,
  read_u8,
  roll_back,
  spawn,
  write_u8,
}

const rounds = 3

// Calls weld a few times, and counts the calls in the data at `counter`.
fn work(task: TaskId, counter: Int) {
  for _ in 0..rounds {
    _ = Shared.checkpoint(task, main_loop, [])
    on_entry = Shared.read_u8(task, weld)
    _ = Shared.checkpoint(task, weld + 1, [main_loop + 4])
    Shared.write_u8(task, counter, Shared.read_u8(task, counter) + 1)
    expect Shared.read_u8(task, weld + 1) == on_entry
  }

  Shared.exit(task)
}

// Returns how many pages were freed, if the update could be finished straight away.
fn supervise(keeps_patch: Bool) -> Int {
  Shared.begin(new_weld())
  if keeps_patch { Shared.confirm() } else { Shared.roll_back() }
  Shared.finish() catch UpdateError.tasks_remain(_) { 0 }
}

test "no task sees a mix of old and new code, whatever order the cores run in" {
  keeps_patch = each(false, true)
  simulate(only: [], () => with Shared = plant() {
    freed = cores.map([0, 1, 2, 3], core => {
      if core == 3 { return supervise(keeps_patch) }
      work(Shared.spawn("arm"), data + core)
      0
    })

    expect (if freed[3] == 0 { Shared.finish() } else { freed[3] }) == 1
    expect Shared.pages_in_use() == 3
    observer = Shared.spawn("observer")
    expect Shared.read_u8(observer, weld) == if keeps_patch { 9 } else { 2 }
    for core in 0..3 { expect Shared.read_u8(observer, data + core) == rounds }
  })
}
