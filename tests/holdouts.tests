import livepatch { Change, Holdout, UpdateError }
import ./helpers { new_weld }
import ./plant { main_loop, paint, plant, weld }

test "the supervisor sees who is holding up the update, and why" {
  var machine = plant()
  asleep = machine.spawn("asleep")
  busy = machine.spawn("busy")
  lost = machine.spawn("lost")
  done = machine.spawn("done")
  expect machine.holdouts() == []

  // A report from before the update says nothing about where the task is now.
  _ = machine.checkpoint(asleep, main_loop, [])
  machine.begin(new_weld())
  _ = machine.checkpoint(busy, paint, [main_loop + 4, weld + 3])
  _ = machine.checkpoint(lost, paint, [99])
  _ = machine.checkpoint(done, paint, [])

  expect machine.holdouts() == [
    Holdout { task: asleep, name: "asleep", reason: :no_checkpoint },
    Holdout { task: busy, name: "busy", reason: :inside("weld", weld + 3) },
    Holdout { task: lost, name: "lost", reason: :unknown_address(99) },
  ]

  expect machine.holdouts().map(holdout => "{holdout}") == [
    "asleep hasn't reached a checkpoint",
    "busy is inside weld, at address 4355",
    "lost has address 99 on its stack, in no known routine",
  ]
}

test "a holdout's reason is the outermost changed routine at the latest checkpoint" {
  var machine = plant()
  task = machine.spawn("arm")
  machine.begin(new_weld() + [Change { routine: "paint", code: [8] }])
  _ = machine.checkpoint(task, weld, [main_loop + 4, paint + 2])
  expect machine.holdouts()[0].reason == :inside("paint", paint + 2)
  _ = machine.checkpoint(task, weld, [main_loop + 4])
  expect machine.holdouts()[0].reason == :inside("weld", weld)
}

test "a crowd of holdouts stays on the list until each one leaves" {
  var machine = plant()
  crowd = List.filled_by(300, n => machine.spawn("arm {n}"))
  machine.begin(new_weld())
  machine.confirm()
  for left, task in crowd {
    expect machine.holdouts().map(holdout => holdout.task) == crowd[left..]
    expect machine.finish() fails UpdateError.tasks_remain(count) and count == crowd.size - left
    if left % 2 == 0 { machine.exit(task) } else { _ = machine.checkpoint(task, main_loop, []) }
  }

  expect machine.finish() == 1
}
