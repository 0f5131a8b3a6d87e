// Runs the same steps on a Machine and on the model, and compares all that can be seen after each.
import livepatch {
  Change, Entry, Fault, Holdout, Machine, PatchError, Placement, PlacementError, Room, Stage, View,
  page_size,
}
import ./model {
  Model, ModelTask, Program, Routine, code_page, data_size, data_start, name_at, page_count,
  routine_of,
}
import ./steps { Step, change_of, code_start, names }

// A machine, and the model that has had the same calls. Each method makes one call on both, and
// compares what they answer.
data Pair { machine: Machine, model: Model }

fn error_of<E: Owned>(call: fn() fails E) -> E? {
  call() catch error { return error }
  none
}

fn Pair.take_step(edit self, step: Step) {
  if step is :exit(who) | :write(who, _, _) | :checkpoint(who, _, _) and who >= @model.tasks.size {
    return
  }

  match step {
    :spawn => @spawn()
    :exit(who) => @exit(who)
    :write(who, spot, value) => @write(who, data_start + spot, value)
    :checkpoint(who, pc, returns) =>
      @checkpoint(who, pc.address(), returns.map(spot => spot.address()))
    :load(name, place) => @load(place.of(name))
    :map_data(page) => @map_page(page)
    :mark(extent) => @mark(extent.address(), extent.length.size)
    :begin(patch) => @begin(patch.map(((name, code)) => change_of(name, code)))
    :begin_entries(items) => @begin_entries(items.map(item => item.entry()))
    :confirm => @confirm()
    :roll_back => @roll_back()
    :finish => @finish()
  }
}

// A step can only name four tasks, so any more would hold up every update.
fn Pair.spawn(edit self) {
  if @model.tasks.size < 4 { @model.spawn(@machine.spawn("task")) }
}

fn Pair.exit(edit self, who: Int) { @machine.exit(@model.tasks.remove(who).id) }

fn Pair.write(edit self, who: Int, address: Int, value: u32) {
  @machine.write_u32(@model.tasks[who].id, address, value)
  @model.write_u32(address, value)
}

fn Pair.checkpoint(edit self, who: Int, pc: Int, returns: [Int]) {
  outcome = @machine.checkpoint(@model.tasks[who].id, pc, returns)
  expect outcome == @model.checkpoint(who, pc, returns)
}

fn Pair.load(edit self, new: Placement) {
  if @model.load(new.routine, routine_of(new)) {
    @machine.load(new.routine, new.address, new.code, new.spare)
  } else {
    expect @machine.load(new.routine, new.address, new.code, new.spare) fails _
  }
}

fn Pair.map_page(edit self, number: Int) {
  expect error_of(() => @machine.map_data(number * page_size, page_size)) == @model.map_page(number)
}

fn Pair.mark(edit self, address: Int, size: Int) {
  expect error_of(() => @machine.mark_firmware(address, size)) == @model.mark(address, size)
}

fn Pair.begin(edit self, patch: [Change]) {
  refusals = @model.begin(patch.map(change => Entry.change(change)))
  @machine.begin(patch) catch error {
    expect refusals == [:patch(error)]
    return
  }

  expect refusals == []
}

fn Pair.begin_entries(edit self, patch: [Entry]) {
  refusals = @model.begin(patch)
  @machine.begin_entries(patch) catch error {
    expect refusals.has(match error {
      PatchError(why) => :patch(why)
      PlacementError(why) => :placement(why)
    })

    return
  }

  expect refusals == []
}

fn Pair.confirm(edit self) {
  expect error_of(() => @machine.confirm()) == @model.confirm()
}

fn Pair.roll_back(edit self) {
  expect error_of(() => @machine.roll_back()) == @model.roll_back()
}

fn Pair.finish(edit self) {
  before = @model.pages_in_use()
  if @model.finish() is some(refusal) {
    expect @machine.finish() fails error and error == refusal
  } else {
    expect @machine.finish() == before - @model.pages_in_use()
  }
}

fn room_in(program: Program, name: Str) -> Room? {
  program.get(name).map(routine => Room { address: routine.address, size: routine.bytes.size })
}

// The addresses on both sides of each end of every routine, in either program.
fn edges_in(model: Model) -> List<Int> {
  (model.old_code.values() + model.new_code.values()).flat_map(routine => {
    [routine.address - 1, routine.address, routine.end() - 1, routine.end()]
  })
}

// Compares a task's lookups with its own copy of the routines.
fn compare_lookups(machine: Machine, model: Model, task: ModelTask) {
  for name in names {
    expect machine.room_seen_by(task.id, name) == room_in(task.code, name)
  }

  for at in edges_in(model) {
    expect machine.routine_seen_by(task.id, at) == name_at(task.code, at)
  }
}

// Compares a view's routines and pages with a program.
fn compare_view(machine: Machine, model: Model, view: View, program: Program) {
  for name in names { expect machine.room_of(view, name) == room_in(program, name) }
  for at in edges_in(model) { expect machine.routine_at(view, at) == name_at(program, at) }

  var page = List.filled(page_size, u8(0))
  for number in 0..page_count {
    start = number * page_size
    if code_page(program, number) is some(code) {
      machine.inspect(view, start, edit page)
      expect page == code
    } else if not model.data_pages.has(number) {
      expect machine.inspect(view, start, edit page) fails Fault.unmapped(at) and at == start
    }
  }
}

fn compare(machine: Machine, model: Model) {
  expect machine.stage == model.stage
  expect machine.pages_in_use() == model.pages_in_use()
  compare_view(machine, model, :base, model.old_code)
  compare_view(machine, model, :patched, model.new_code)

  var data = List.filled(data_size, u8(0))
  for task in model.tasks {
    machine.read(task.id, data_start, edit data)
    expect data == model.data
    expect machine.view(task.id)
      == if task.code == model.old_code { View.base } else { View.patched }
    compare_lookups(machine, model, task)
    for _, routine in task.code {
      var code = List.filled(routine.bytes.size, u8(0))
      machine.read(task.id, routine.address, edit code)
      expect code == routine.bytes
    }
  }

  listed = machine.holdouts()
  expect listed.size == model.holdouts().size and machine.holdout_count() == listed.size
  for task in model.holdouts() {
    expect listed.has(Holdout { task: task.id, name: "task", reason: task.reason })
  }
}

// What a run got through, so that a walk can be checked to reach what it's for.
pub data Tally {
  // Updates that were finished. The last two only count patches that add, move or remove a routine.
  kept_in_place: Int = 0,
  kept_moves: Int = 0,
  rolled_back_moves: Int = 0,
  // Checkpoints with a frame in firmware.
  switched_in_firmware: Int = 0,
  held_in_firmware: Int = 0,
}

pub fn run(steps: [Step]) -> Tally {
  var pair = Pair { machine: Machine.new(page_count * page_size), model: Model {} }
  var tally = Tally {}
  for number, name in names[..4] {
    address = code_start + 8 * number
    pair.machine.load(name, address, [], spare: 8)
    expect pair.model.load(name, Routine { address, bytes: List.filled(8, 0) })
  }

  pair.machine.map_data(0x2000, 0x2000)
  for step in steps {
    before = progress_of(pair.machine)
    pair.take_step(step)
    compare(pair.machine, pair.model)
    tally.count(step, before, pair.model)
  }

  tally
}

// Where an update stands.
data Progress { stage: Stage, has_moves: Bool, holdout_count: Int }

fn progress_of(machine: Machine) -> Progress {
  has_moves = names.any(name => machine.room_of(:base, name) != machine.room_of(:patched, name))
  Progress { stage: machine.stage, has_moves, holdout_count: machine.holdout_count() }
}

fn Tally.count(edit self, step: Step, before: Progress, after: Model) {
  if step is :checkpoint(who, pc, _) and after.tasks.get(who) is some(task) {
    if after.holdouts().size < before.holdout_count {
      @switched_in_firmware += Int(after.is_firmware(pc.address()))
    } else if task.code != after.wanted() {
      @held_in_firmware += Int(task.reason is :in_firmware(_, _))
    }
  }

  if after.stage is :idle {
    @kept_in_place += Int(before.stage is :confirmed and not before.has_moves)
    @kept_moves += Int(before.stage is :confirmed and before.has_moves)
    @rolled_back_moves += Int(before.stage is :rolling_back and before.has_moves)
  }
}

test "a machine agrees with the model" (steps: List<Step>) { _ = run(steps) }
