// Deciding on an update and finishing it.
import livepatch { Change, Holdout, UpdateError, View, page_size }
import ./helpers { bytes_in, new_weld, pages_held }
import ./plant { main_loop, paint, plant, weld }

test "old pages outlast the last task until the patch is confirmed" {
  var machine = plant()
  task = machine.spawn("arm")
  machine.begin(new_weld())
  _ = machine.checkpoint(task, main_loop, [])
  expect machine.finish() fails UpdateError.undecided
  expect machine.pages_in_use() == 4 and bytes_in(machine, :base, weld, 1) == [2]

  machine.confirm()
  expect machine.finish() == 1 and machine.pages_in_use() == 3
  expect machine.view(task) == :base and machine.read_u8(task, weld) == 9
}

test "old pages outlast the confirmation until the last task leaves" {
  var machine = plant()
  task = machine.spawn("arm")
  machine.begin(new_weld())
  machine.confirm()
  machine.confirm()
  expect machine.finish() fails UpdateError.tasks_remain(1)
  expect machine.pages_in_use() == 4 and machine.read_u8(task, weld) == 2

  if each(false, true) { machine.exit(task) } else { _ = machine.checkpoint(task, main_loop, []) }
  expect machine.finish() == 1 and bytes_in(machine, :base, weld, 1) == [9]
}

test "a rollback waits for the tasks that are in the new code" {
  var machine = plant()
  stayed = machine.spawn("stayed")
  moved = machine.spawn("moved")
  machine.begin(new_weld())
  _ = machine.checkpoint(stayed, weld, [])
  _ = machine.checkpoint(moved, main_loop, [])
  machine.roll_back()
  machine.roll_back()
  expect machine.holdouts() == [Holdout { task: moved, name: "moved", reason: :no_checkpoint }]
  expect machine.checkpoint(stayed, main_loop, []) == :settled
  expect machine.view(machine.spawn("newcomer")) == :base

  expect machine.checkpoint(moved, weld, []) == :held
  expect machine.finish() fails UpdateError.tasks_remain(1)
  expect machine.read_u8(moved, weld) == 9
  expect machine.checkpoint(moved, main_loop, []) == :switched
  expect machine.finish() == 1 and machine.read_u8(moved, weld) == 2
}

test "a machine with no tasks keeps the code that was decided on" {
  var machine = plant()
  for n in 0..each(0, 100) { machine.load("extra {n}", 0x2000 + n, [4]) }
  machine.begin(new_weld())
  keeps_patch = each(false, true)
  if keeps_patch { machine.confirm() } else { machine.roll_back() }
  expect machine.finish() == 1
  expected: List<u8> = if keeps_patch { [9, 9, 0, 0] } else { [2, 2, 2, 2] }
  expect View.all.all(view => bytes_in(machine, view, weld, 4) == expected)
}

test "a decision can't be reversed, or made without an update" {
  var machine = plant()
  expect machine.confirm() fails UpdateError.no_update
  expect machine.roll_back() fails UpdateError.no_update
  expect machine.finish() fails UpdateError.no_update

  machine.begin(new_weld())
  machine.confirm()
  expect machine.roll_back() fails UpdateError.already_confirmed
  _ = machine.finish()

  machine.begin([Change { routine: "paint", code: [8] }])
  machine.roll_back()
  expect machine.confirm() fails UpdateError.already_rolling_back
}

test "the next update starts from the last, and forgets what that changed" {
  var machine = plant()
  task = machine.spawn("arm")
  machine.begin(new_weld())
  _ = machine.checkpoint(task, weld, [])
  _ = machine.checkpoint(task, main_loop, [])
  machine.confirm()
  _ = machine.finish()

  machine.begin([Change { routine: "paint", code: [8] }])
  expect machine.holdouts()[0].reason == :no_checkpoint
  expect machine.checkpoint(task, weld, []) == :switched
  expect machine.read_u8(task, weld) == 9 and machine.read_u8(task, paint) == 8
}

test "a machine holds the old pages until finish, and not after" {
  var machine = plant()
  machine.load("long", 0x2000, [4], spare: 2 * page_size - 1)
  task = machine.spawn("arm")
  before = pages_held(machine)
  for round in 0..20 {
    machine.begin([Change { routine: "long", code: List.filled(2 * page_size, u8(round + 1)) }])
    expect machine.checkpoint(task, main_loop, []) == :switched
    if round % 2 == 0 { machine.confirm() } else { machine.roll_back() }
    _ = machine.checkpoint(task, main_loop, [])
    expect pages_held(machine) == before + 2
    _ = machine.finish()
    expect pages_held(machine) == before
  }
}
