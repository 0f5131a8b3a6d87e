// What the tests share, whichever machine they use. It sees only what a user of the package does.
import bytes
import livepatch { Change, Entry, Machine, Outcome, Placement, Reason, TaskId, View, page_size }

pub fn new_weld() -> List<Change> { [Change { routine: "weld", code: [9, 9] }] }

pub fn add(routine: Str, address: Int, code: [u8], spare: Size = 0) -> Entry {
  :add(Placement { routine, address, code, spare })
}

pub fn move(routine: Str, address: Int, code: [u8], spare: Size = 0) -> Entry {
  :move(Placement { routine, address, code, spare })
}

pub fn bytes_in(machine: Machine, view: View, address: Int, size: Size) -> List<u8> {
  var into = List.filled(size, u8(0))
  machine.inspect(view, address, edit into)
  into
}

// Reports the same stack for each task, and expects the same outcome.
pub fn check_in(
  edit machine: Machine,
  tasks: [TaskId],
  pc: Int,
  returns: [Int],
  expected: Outcome,
) {
  for task in tasks { expect machine.checkpoint(task, pc, returns) == expected }
}

// Reports a stack that has to hold the only task, and returns why it does.
pub fn hold(edit machine: Machine, arm: TaskId, pc: Int, returns: [Int]) -> Reason {
  expect machine.checkpoint(arm, pc, returns) == :held
  machine.holdouts()[0].reason
}

// Unlike `pages_in_use`, this counts what the machine holds outside the page table too. It leaves
// out spare capacity, which test/growth.sh counts.
pub fn bytes_held(machine: Machine) -> Int {
  bytes.memory_size(machine) else panic("a machine can be measured")
}

pub fn pages_held(machine: Machine) -> Int { bytes_held(machine) / page_size }
