// Takes updates to their end. It isn't a .tests file, since the programs in peak/ use it too.
import livepatch { Entry, Machine, TaskId }

// Where an arm reports from: the controller's main, which no patch here changes.
const in_main = 0x1002

// Begins a patch, and then concludes it.
pub fn update(
  edit machine: Machine,
  patch: [Entry],
  keeps_patch: Bool = true,
  arm: TaskId? = none,
) {
  machine.begin_entries(patch)
  conclude(edit machine, keeps_patch, arm)
}

// Confirms the patch or rolls it back, and finishes. If the machine has a task, pass it as `arm`.
// It has to switch before the decision, and reports again after it.
pub fn conclude(edit machine: Machine, keeps_patch: Bool, arm: TaskId? = none) {
  if arm is some(task) and machine.checkpoint(task, in_main, []) != :switched {
    panic("the arm didn't switch")
  }

  if keeps_patch { machine.confirm() } else { machine.roll_back() }
  if arm is some(task) { _ = machine.checkpoint(task, in_main, []) }
  _ = machine.finish()
}
