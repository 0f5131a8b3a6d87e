import livepatch { Change, LoadError, NoSuchTask, PatchError }
import ./helpers { bytes_in, new_weld }
import ./plant { data, main_loop, paint, plant, weld }

test "each task sees the old code until it reports a clear stack" {
  var machine = plant()
  early = machine.spawn("early")
  late = machine.spawn("late")
  expect machine.checkpoint(early, main_loop, []) == :settled
  machine.begin(new_weld())
  expect machine.read_u8(early, weld) == 2 and machine.holdout_count() == 2

  expect machine.checkpoint(early, paint, [main_loop + 4]) == :switched
  expect machine.checkpoint(late, weld, [main_loop + 4]) == :held
  expect machine.read_u64(early, weld) == 0x0909 and machine.read_u64(late, weld) == 0x0202_0202
  expect machine.holdout_count() == 1

  expect machine.checkpoint(early, weld, [main_loop + 4]) == :settled
  expect machine.checkpoint(late, main_loop + 4, []) == :switched
  expect machine.view(late) == :patched and machine.holdout_count() == 0
}

fn is_held(pc: Int, returns: [Int]) -> Bool {
  var machine = plant()
  task = machine.spawn("arm")
  machine.begin(new_weld())
  machine.checkpoint(task, pc, returns) is :held
}

test is_held {
  weld, []                                    => true
  weld + 15, []                               => true
  paint, []                                   => false
  paint, [main_loop + 4, weld + 2, paint + 1] => true
  paint, [paint]                              => true  // The call was weld's last instruction.
  paint, [paint + 1, paint + 16]              => false
  paint, [paint + 17]                         => true
  paint, [main_loop]                          => true
  data, []                                    => true
  Int.min_value(), []                         => true
  paint, [Int.min_value()]                    => true
  paint, [Int.max_value()]                    => true
}

test "a frame that was interrupted at any byte of a changed routine holds its task" {
  var machine = plant()
  task = machine.spawn("arm")
  machine.begin([Change { routine: "paint", code: [8] }])
  resumes_at = paint + each(0..16)
  expect machine.checkpoint(task, main_loop, [resumes_at + 1]) == :held

  // Without the extra 1, paint's first byte stands for a call at the end of weld.
  expect machine.checkpoint(task, main_loop, [paint]) == :switched
}

test "data written through either view is visible through both" {
  var machine = plant()
  stayed = machine.spawn("stayed")
  machine.begin(new_weld())
  newcomer = machine.spawn("newcomer")
  machine.map_data(0x7000, 0x1000)
  expect machine.view(stayed) == :base and machine.view(newcomer) == :patched

  address = each(data, 0x7000)
  machine.write_u32(stayed, address, 11)
  expect machine.read_u32(newcomer, address) == 11
  machine.write_u32(newcomer, address, 22)
  expect machine.read_u32(stayed, address) == 22
}

test "a routine that's listed with the same bytes holds nobody up" {
  var machine = plant()
  task = machine.spawn("arm")
  machine.begin(new_weld() + [Change { routine: "main_loop", code: [1, 1, 1, 1] }])
  expect machine.checkpoint(task, main_loop, []) == :switched
}

test "a routine can grow into its spare room" {
  var machine = plant()
  machine.begin([Change { routine: "weld", code: List.filled(16, u8(9)) }])
  expect bytes_in(machine, :patched, weld + 15, 2) == [9, 3]
}

test "a bad patch is refused whole" {
  var machine = plant()
  unknown = Change { routine: "glue", code: [9] }
  large = Change { routine: "paint", code: List.filled(17, u8(9)) }
  same = Change { routine: "paint", code: [3, 3, 3, 3, 0] }
  expect machine.begin(new_weld() + [unknown]) fails PatchError.no_such_routine("glue")
  expect machine.begin(new_weld() + [large]) fails PatchError.too_large("paint", 16)
  expect machine.begin(new_weld() + new_weld()) fails PatchError.listed_twice("weld")
  expect machine.begin([same]) fails PatchError.changes_nothing
  expect machine.begin([]) fails PatchError.changes_nothing
  expect machine.stage == :idle and machine.pages_in_use() == 3
}

test "the code can't be changed again during an update" {
  var machine = plant()
  machine.begin(new_weld())
  expect machine.begin(new_weld()) fails PatchError.update_in_progress
  expect machine.load("glue", 0x2000, [9]) fails LoadError.update_in_progress
}

test "a task that exits no longer holds up the update" {
  var machine = plant()
  task = machine.spawn("arm")
  machine.begin(new_weld())
  machine.exit(task)
  expect machine.checkpoint(task, main_loop, []) fails NoSuchTask {}
  expect machine.holdout_count() == 0
}

// It wouldn't build if Change had another field, or `begin` another way to fail.
test "a caller that names every field of a change, and every error, still works" {
  var machine = plant()
  Change { routine, code } = new_weld()[0]
  machine.begin([Change { routine, code }]) catch error {
    match error {
      :update_in_progress
        | :no_such_routine(_)
        | :listed_twice(_)
        | :too_large(_, _)
        | :changes_nothing => {}
    }
  }

  expect machine.stage == :trial
}
