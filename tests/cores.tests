// Real threads share a machine through a locked port.
import cores
import livepatch { Machine, TaskId, UpdateError }
import ./helpers { add, move, new_weld }
import ./plant { data, main_loop, plant, weld }

locked port Shared = Machine {
  begin,
  begin_entries,
  checkpoint,
  confirm,
  exit,
  finish,
  mark_firmware,
  pages_in_use,
  read_u8,
  roll_back,
  room_seen_by,
  routine_seen_by,
  spawn,
  write_u8,
}

const rounds = 3

// Calls weld a few times, and counts the calls in the data at `counter`.
fn work(task: TaskId, counter: Int) {
  for _ in 0..rounds {
    _ = Shared.checkpoint(task, main_loop, [])
    on_entry = Shared.read_u8(task, weld)
    _ = Shared.checkpoint(task, weld + 1, [main_loop + 4])
    Shared.write_u8(task, counter, Shared.read_u8(task, counter) + 1)
    expect Shared.read_u8(task, weld + 1) == on_entry
  }

  Shared.exit(task)
}

// Returns how many pages were freed, if the update could be finished straight away.
fn supervise(keeps_patch: Bool) -> Int {
  Shared.begin(new_weld())
  if keeps_patch { Shared.confirm() } else { Shared.roll_back() }
  Shared.finish() catch UpdateError.tasks_remain(_) { 0 }
}

test "no task sees a mix of old and new code, whatever order the cores run in" {
  keeps_patch = each(false, true)
  simulate(only: [], () => with Shared = plant() {
    freed = cores.map([0, 1, 2, 3], core => {
      if core == 3 { return supervise(keeps_patch) }
      work(Shared.spawn("arm"), data + core)
      0
    })

    expect (if freed[3] == 0 { Shared.finish() } else { freed[3] }) == 1
    expect Shared.pages_in_use() == 3
    observer = Shared.spawn("observer")
    expect Shared.read_u8(observer, weld) == if keeps_patch { 9 } else { 2 }
    for core in 0..3 { expect Shared.read_u8(observer, data + core) == rounds }
  })
}

// Finds weld afresh for each call, and stays in it for two checkpoints.
fn follow_weld(task: TaskId) {
  for _ in 0..rounds {
    _ = Shared.checkpoint(task, main_loop, [])
    room = Shared.room_seen_by(task, "weld") else panic("both views have weld")
    for _ in 0..2 {
      expect Shared.checkpoint(task, room.address + 1, [main_loop + 4]) != :switched
      expect Shared.read_u8(task, room.address + 1) == if room.address == weld { 2 } else { 9 }
    }
  }

  Shared.exit(task)
}

test "no task loses a routine that's moved, whatever order the cores run in" {
  keeps_patch = each(false, true)
  simulate(only: [], () => with Shared = plant() {
    _ = cores.map([0, 1, 2, 3], core => {
      if core < 3 {
        follow_weld(Shared.spawn("arm"))
      } else {
        Shared.begin_entries([move("weld", 0x2000, [9, 9]), add("clamp", weld, [7, 7])])
        if keeps_patch { Shared.confirm() } else { Shared.roll_back() }
      }
    })

    expect Shared.finish() == if keeps_patch { 1 } else { 2 }
    expect Shared.read_u8(Shared.spawn("observer"), weld) == if keeps_patch { 7 } else { 2 }
  })
}

// Returns whether the update could be finished.
fn try_to_finish() -> Bool {
  _ = Shared.finish() catch UpdateError.tasks_remain(_) { return false }
  true
}

// Swaps weld and clamp each time that the last update can be finished.
fn keep_swapping() {
  var places = [0x2000, 0x2010]
  for _ in 0..2 * rounds {
    if try_to_finish() {
      places.reverse()
      Shared.begin_entries([move("weld", places[0], [2, 2]), move("clamp", places[1], [7, 7])])
      Shared.confirm()
    }
  }
}

test "an arm always finds weld while it's swapped, whatever order the cores run in" {
  var machine = plant()
  arm = machine.spawn("arm")
  machine.begin_entries([move("weld", 0x2000, [2, 2]), add("clamp", 0x2010, [7, 7])])
  machine.confirm()
  simulate(only: [], () => with Shared = copy machine {
    _ = cores.map([0, 1], core => {
      if core == 1 { return keep_swapping() }
      for _ in 0..rounds {
        _ = Shared.checkpoint(arm, main_loop, [])
        room = Shared.room_seen_by(arm, "weld") else panic("every view has weld")
        expect Shared.read_u8(arm, room.address) == 2
        expect Shared.routine_seen_by(arm, room.address) == "weld"
      }
    })
  })
}

const interrupt_return = 0xffff_fff9

// The stack under a handler, when main_loop was interrupted.
const in_main_loop = [main_loop + 3, interrupt_return]

// Reports from a handler that's in weld, from one that interrupted weld, and then from neither.
fn serve_interrupts(task: TaskId) {
  for _ in 0..rounds {
    expect Shared.checkpoint(task, weld + 1, in_main_loop) == :held
    expect Shared.checkpoint(task, main_loop, [main_loop + 4, weld + 2, interrupt_return]) == :held
    expect Shared.read_u8(task, weld) == 2
    if Shared.checkpoint(task, main_loop, in_main_loop) == :switched { return }
  }
}

test "marks free only the tasks that are outside weld, whatever order the cores run in" {
  var machine = plant()
  arms = List.filled_by(2, _ => machine.spawn("arm"))
  machine.begin(new_weld())
  machine.confirm()
  simulate(only: [], () => with Shared = copy machine {
    _ = cores.map([0, 1, 2, 3], core => match core {
      0 | 1 => serve_interrupts(arms[core])
      2 => Shared.mark_firmware(0xffff_fff0, 16)
      else => Shared.mark_firmware(weld, 16)
    })

    for arm in arms {
      expect Shared.checkpoint(arm, main_loop, in_main_loop) != :held
    }

    expect Shared.finish() == 1
  })
}
