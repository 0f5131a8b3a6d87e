// Runs of calls from start to end, with each answer and message as a user gets it.
import livepatch { Change, Machine, Room }
import ./controller { controller }
import ./helpers { add, new_weld }

// Returns the message that a call is refused with.
fn refusal<E: Shown>(call: fn() fails E) -> Text {
  call() catch error { return "{error}" }
  "accepted"
}

const outside = "the range isn't inside the machine's memory"

test "a load with several faults is refused for the one that's checked first" {
  var (machine, _) = controller()
  expect refusal(() => machine.load("weld", 0xffff, [1, 1])) == outside
  expect refusal(() => machine.load("weld", 0x1000, [1])) == "a routine already has that name"
  expect refusal(() => machine.load("x", 0x1005, [1], spare: 0x8000))
    == "the routine would overlap weld"
  expect refusal(() => machine.load("x", 0x7fff, [1, 1]))
    == "the page at address 32768 is already mapped"

  machine.begin(new_weld())
  expect refusal(() => machine.load("weld", 0xffff, []))
    == "a routine can't be loaded during an update"
}

test "a loaded routine has its code and then zeros, on just the pages that its room touches" {
  var (machine, arm) = controller()
  expect machine.room_seen_by(arm, "big") is none
  machine.load("big", 0x2fff, [7, 8], spare: 4096)
  expect machine.pages_in_use() == 5
  expect machine.room_seen_by(arm, "big") == Room { address: 0x2fff, size: 4098 }
  expect machine.routine_seen_by(arm, 0x4000) == "big"
  expect machine.routine_seen_by(arm, 0x4001) is none

  var bytes = [u8(9); 4]
  machine.read(arm, 0x2ffe, edit bytes)
  expect bytes == [0, 7, 8, 0] and machine.read_u8(arm, 0x4fff) == 0
  expect refusal(() => { _ = machine.read_u8(arm, 0x5000) }) == "address 20480 isn't mapped"
  expect refusal(() => machine.write_u8(arm, 0x4fff, 1))
    == "address 20479 holds code, which can't be written"
}

test "a call that's made at the wrong stage of an update says why it's refused" {
  var (machine, arm) = controller()
  belt = machine.spawn("belt")
  expect refusal(() => machine.confirm()) == "no update is in progress"

  machine.begin(new_weld())
  expect refusal(() => machine.begin(new_weld())) == "the last update hasn't finished"
  expect refusal(() => { _ = machine.finish() })
    == "the patch has been neither confirmed nor rolled back"

  machine.confirm()
  expect refusal(() => machine.roll_back()) == "the patch has been confirmed"
  expect refusal(() => { _ = machine.finish() }) == "still waiting for 2 tasks"
  machine.exit(belt)
  expect refusal(() => machine.exit(belt)) == "the task has exited"
  expect machine.checkpoint(arm, 0x1002, []) == :switched and machine.finish() == 1

  machine.begin([Change { routine: "weld", code: [8] }])
  machine.roll_back()
  expect refusal(() => machine.confirm()) == "the patch is being rolled back"
}

test "finishing an update in a copy of a machine leaves the original as it was" {
  var (machine, arm) = controller()
  machine.begin(new_weld())
  expect machine.checkpoint(arm, 0x1005, []) == :held

  var twin = copy machine
  expect twin.checkpoint(arm, 0x1002, []) == :switched
  twin.write_u8(arm, 0x8000, 5)
  twin.confirm()
  expect twin.finish() == 1 and twin.pages_in_use() == 2
  expect twin.read_u8(arm, 0x1004) == 9 and twin.read_u8(arm, 0x8000) == 5

  expect machine.read_u8(arm, 0x1004) == 2 and machine.read_u8(arm, 0x8000) == 0
  expect machine.pages_in_use() == 3 and machine.stage == :trial
  expect "{machine.holdouts()[0]}" == "arm is inside weld, at address 4101"
}

test "a new room holds marked frames on each of its pages, and not after it's rolled back" {
  var machine = Machine.new(0x10_0000)
  machine.load("main", 0x1000, [1, 1, 1, 1])
  arm = machine.spawn("arm")
  machine.mark_firmware(0x3_0000, 0x2_0000)
  machine.begin_entries([add("wide", 0x3_efff, [7], spare: 0x2001)])
  expect machine.pages_in_use() == 5
  for pc in [0x3_efff, 0x3_ffff, 0x4_0000, 0x4_1000] {
    expect machine.checkpoint(arm, pc, []) == :held
    expect machine.holdouts()[0].reason == :in_firmware("wide", pc)
  }

  expect machine.checkpoint(arm, 0x4_1001, [0x3_efff]) == :switched
  machine.roll_back()
  expect machine.checkpoint(arm, 0x1002, []) == :switched and machine.finish() == 4

  machine.begin([Change { routine: "main", code: [2] }])
  expect machine.checkpoint(arm, 0x4_0000, []) == :switched
}

test "a machine's size is rounded up to whole pages" {
  var empty = Machine.new(0)
  expect empty.pages_in_use() == 0 and refusal(() => empty.load("x", 0, [1])) == outside

  var tiny = Machine.new(1)
  tiny.load("last", 4095, [1])
  expect refusal(() => tiny.load("past", 4096, [1])) == outside
  task = tiny.spawn("arm")
  expect tiny.read_u8(task, 4095) == 1
  expect refusal(() => { _ = tiny.read_u8(task, 4096) }) == "address 4096 isn't mapped"
}
