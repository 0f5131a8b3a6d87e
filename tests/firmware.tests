// Ranges that are marked as firmware.
import livepatch { Change, Fault, Holdout, Machine, MarkError, Reason, View }
import tasks
import ./controller { controller }
import ./helpers { add, hold, move, new_weld }

const rom = 0xf000

fn Machine.mark_rom(edit self) { @mark_firmware(rom, 0x100) }

test "a mark frees a task that's stuck, from its next checkpoint" {
  var (machine, arm) = controller()
  machine.begin(new_weld())
  stuck = Reason.unknown_address(0xffff_fff9)
  expect hold(edit machine, arm, 0x1002, [0xffff_fff9]) == stuck
  machine.mark_firmware(0xffff_fff0, 16)
  expect machine.holdouts() == [Holdout { task: arm, name: "arm", reason: stuck }]
  expect machine.read_u8(arm, 0x1004) == 2
  expect machine.checkpoint(arm, 0x1002, [0xffff_fff9]) == :switched
  expect machine.read_u8(arm, 0x1004) == 9
}

test "a checkpoint with a frame in firmware goes by the rest of the stack" {
  var (machine, arm) = controller()
  machine.mark_rom()
  machine.begin(new_weld())
  expect hold(edit machine, arm, 0x1005, [0xf010]) == :inside("weld", 0x1005)
  expect hold(edit machine, arm, 0xf020, [0x1002, 0x1006]) == :inside("weld", 0x1006)
  expect machine.checkpoint(arm, 0xf020, [0x1002]) == :switched
}

test "an arm that was interrupted in weld is held, and one that was interrupted in main switches" {
  var (machine, arm) = controller()
  machine.mark_firmware(0xffff_fff0, 16)
  machine.begin(new_weld())
  expect hold(edit machine, arm, 0x1001, [0x1002, 0x1006, 0xffff_fff9]) == :inside("weld", 0x1006)
  expect machine.checkpoint(arm, 0x1001, [0x1003, 0xffff_fff9]) == :switched
}

test "a return address belongs to the marked range that has the byte before it" {
  var (machine, arm) = controller()
  machine.mark_rom()
  machine.begin(new_weld())
  expect hold(edit machine, arm, 0xefff, []) == :unknown_address(0xefff)
  expect hold(edit machine, arm, 0xf100, []) == :unknown_address(0xf100)
  expect hold(edit machine, arm, 0x1002, [0xf000]) == :unknown_address(0xf000)
  expect hold(edit machine, arm, 0x1002, [0xf101]) == :unknown_address(0xf101)
  expect machine.checkpoint(arm, 0xf0ff, [0xf001, 0xf100]) == :switched
}

test "a frame in no routine and no marked range holds its task" {
  var (machine, arm) = controller()
  machine.mark_rom()
  machine.begin(new_weld())
  expect hold(edit machine, arm, 0x1002, [0xf010, 0x5000]) == :unknown_address(0x5000)
}

test "a mark counts in a rollback, and in later updates" {
  var (machine, arm) = controller()
  machine.mark_rom()
  machine.begin(new_weld())
  expect machine.checkpoint(arm, rom, []) == :switched
  machine.roll_back()
  expect machine.checkpoint(arm, rom, []) == :switched and machine.finish() == 1
  machine.begin(new_weld())
  expect machine.checkpoint(arm, rom, []) == :switched
}

test "marked ranges may overlap, be on data or leave the machine, and they map nothing" {
  var (machine, arm) = controller()
  machine.mark_rom()
  machine.mark_firmware(0xf0c0, 0x80)
  machine.mark_firmware(0x8000, 16)
  machine.mark_firmware(0xff00, 1 << 40)
  expect machine.pages_in_use() == 2
  expect machine.read_u8(arm, rom) fails Fault.unmapped(0xf000)
  expect machine.routine_at(each(View.base, :patched), rom) is none
  expect machine.write_u8(arm, 0x8000, 1) succeeds
  machine.begin(new_weld())
  expect machine.checkpoint(arm, 0xf13f, [0x2_0000, 0x8004]) == :switched
}

test "marking takes no memory for the range's size" {
  tasks.isolated(limits: tasks.Limits { memory: 1 << 16 }, () => {
    var (machine, _) = controller()
    machine.mark_firmware(0, each(1 << 32, 1 << 40, Int.max_value()))
  })
}

test "a mark that's empty or starts below 0 is refused" {
  var (machine, arm) = controller()
  expect machine.mark_firmware(rom, 0) fails MarkError.empty
  expect machine.mark_firmware(-1, 2) fails MarkError.negative_address
  machine.begin(new_weld())
  expect hold(edit machine, arm, rom, []) == :unknown_address(rom)
  expect hold(edit machine, arm, 0, []) == :unknown_address(0)
}

test "the largest mark has no address below 0" {
  var (machine, arm) = controller()
  machine.mark_firmware(0, Int.max_value())
  machine.begin(new_weld())
  low = each(0, -1, Int.min_value())
  expect hold(edit machine, arm, rom, [low]) == :unknown_address(low)
  expect hold(edit machine, arm, Int.max_value(), []) == :unknown_address(Int.max_value())
  expect machine.checkpoint(arm, 0, [1, Int.max_value()]) == :switched
}

test "a changed routine holds its task even if it's marked" {
  var (machine, arm) = controller()
  marks_first = each(false, true)
  if marks_first { machine.mark_firmware(0x1000, 0x100) }
  machine.begin(new_weld())
  if not marks_first { machine.mark_firmware(0x1000, 0x100) }
  expect hold(edit machine, arm, 0x1005, [0x1002]) == :inside("weld", 0x1005)
  expect machine.checkpoint(arm, 0x1006, [0x1002]) == :switched
  machine.roll_back()
  expect hold(edit machine, arm, 0x1002, [0x1006]) == :inside("weld", 0x1006)
}

test "a changed routine holds its task even if it was loaded into a marked range" {
  var (machine, arm) = controller()
  machine.mark_rom()
  machine.load("shim", rom, [5, 5])
  machine.begin([Change { routine: "shim", code: [6, 6] }])
  expect hold(edit machine, arm, rom + 1, []) == :inside("shim", rom + 1)
}

test "a task switches neither into nor out of a routine that a patch puts in a marked range" {
  var (machine, arm) = controller()
  machine.mark_rom()
  name = each("clamp", "weld")
  machine.begin_entries([
    if name == "weld" { move(name, rom, [7, 7]) } else { add(name, rom, [7, 7]) },
  ])
  expect hold(edit machine, arm, rom + 1, []) == :in_firmware(name, rom + 1)
  expect machine.checkpoint(arm, rom + 2, []) == :switched
  machine.roll_back()
  expect hold(edit machine, arm, rom + 1, []) == :inside(name, rom + 1)
  expect machine.checkpoint(arm, rom + 2, []) == :switched
}

test "a removed routine's addresses only become firmware once the update is finished" {
  var (machine, arm) = controller()
  machine.mark_firmware(0x1004, 2)
  machine.begin_entries([:remove("weld")])
  expect hold(edit machine, arm, 0x1005, []) == :inside("weld", 0x1005)
  expect machine.checkpoint(arm, 0x1002, []) == :switched
  if each(false, true) {
    machine.roll_back()
    expect hold(edit machine, arm, 0x1005, []) == :in_firmware("weld", 0x1005)
  } else {
    machine.confirm()
    _ = machine.finish()
    machine.begin([Change { routine: "main", code: [3] }])
    expect machine.checkpoint(arm, 0x1005, []) == :switched
  }
}

// What the supervisor is told of each holdout.
fn Machine.told(self) -> List<Text> { @holdouts().map(holdout => "{holdout}") }

test "the supervisor hears that a patch is in the way of a marked frame" {
  var (machine, arm) = controller()
  machine.begin_entries([add("clamp", rom, [7], spare: 255)])
  expect hold(edit machine, arm, 0x1002, [0xf010]) == :unknown_address(61456)
  machine.mark_rom()
  expect machine.told() == ["arm has address 61456 on its stack, in no known routine"]

  expect machine.checkpoint(arm, 0x1002, [0xf010]) == :held
  expect machine.told() == ["arm is in firmware at address 61456, where the other view has clamp"]
  expect machine.checkpoint(arm, 0x1002, [0xf100]) == :held
  expect machine.told() == ["arm is in firmware at address 61696, where the other view has clamp"]
  expect hold(edit machine, arm, 0xf020, [0x5000]) == :unknown_address(20480)
  expect machine.checkpoint(arm, 0x1002, []) == :switched
}

test "the supervisor hears that the old code is in the way of a marked frame, in a rollback" {
  var (machine, arm) = controller()
  machine.load("rom", rom, [0], spare: 255)
  machine.mark_rom()
  machine.begin_entries([:remove("rom")])
  expect hold(edit machine, arm, 0x1002, [0xf010]) == :inside("rom", 61456)

  belt = machine.spawn("belt")
  machine.roll_back()
  expect machine.checkpoint(belt, 0x1002, [0xf010]) == :held
  expect machine.told() == ["belt is in firmware at address 61456, where the other view has rom"]
  expect machine.checkpoint(belt, 0x1002, []) == :switched
  expect machine.finish() succeeds
}
