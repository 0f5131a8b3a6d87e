// Runs the same steps on a Machine and on a plain model of the spec, and compares all that can be
// seen after each. The model has no pages or counts: each task has its own copy of all the code.
import livepatch {
  Change, Holdout, Machine, Outcome, PatchError, Reason, Stage, TaskId, UpdateError,
}
import random

// Four routines of 8 bytes, end to end. The second crosses a page boundary.
const names: List<Text> = ["a", "b", "c", "d"]
const code_start = 0x1000 - 12
const code_size = 32

// Sixteen bytes of data, which cross one too.
const data_start = 0x3000 - 8
const data_size = 16

type Few = u8 where it < 4
type Spot = Int where -2 <= it < code_size + 2  // An offset in the code, or just outside it.
type DataSpot = Int where 0 <= it <= data_size - 4
type Code = List<Few> where it.size <= 9

type Step =
  | spawn
  | exit(Few)
  | write(Few, DataSpot, u32)
  | checkpoint(Few, Spot, List<Spot>)
  | begin(List<(Few, Code)>)
  | confirm
  | roll_back
  | finish

data ModelTask { id: TaskId, code: List<u8>, reason: Reason = :no_checkpoint }

data Model {
  old_code: List<u8> = List.filled(code_size, 0),
  new_code: List<u8> = List.filled(code_size, 0),
  data: List<u8> = List.filled(data_size, 0),
  stage: Stage = :idle,
  tasks: List<ModelTask> = [],
}

fn Model.wanted(self) -> List<u8> {
  if @stage is :rolling_back { @old_code } else { @new_code }
}

fn Model.holdouts(self) -> List<ModelTask> { @tasks.filter(task => task.code != @wanted()) }

// The code's first 12 bytes are on one page, and the rest are on the next.
fn Model.differing_pages(self) -> Int {
  Int(@old_code[..12] != @new_code[..12]) + Int(@old_code[12..] != @new_code[12..])
}

fn Model.objection(self, executing: Int, reported: Int) -> Reason? {
  if not 0 <= executing < code_size { return :unknown_address(code_start + reported) }
  start = executing / 8 * 8
  if @old_code[start..start + 8] == @new_code[start..start + 8] { return none }
  :inside(names[executing / 8], code_start + reported)
}

fn Model.checkpoint(edit self, who: Int, pc: Int, returns: [Spot]) -> Outcome {
  if @tasks[who].code == @wanted() { return :settled }
  objections = returns.filter_map(spot => @objection(spot - 1, spot))
  if (objections.first() else @objection(pc, pc)) is some(reason) {
    @tasks[who].reason = reason
    return :held
  }

  @tasks[who].code = @wanted()
  :switched
}

fn Model.forget_reasons(edit self) {
  for edit task in @tasks { task.reason = :no_checkpoint }
}

// Returns why the patch is refused, if it is.
fn Model.begin(edit self, patch: [(Few, Code)]) -> PatchError? {
  if @stage is not :idle { return :update_in_progress }
  var code = copy @old_code
  for position, (routine, bytes) in patch {
    if patch[..position].any(other => other.0 == routine) { return :listed_twice(names[routine]) }
    if bytes.size > 8 { return :too_large(names[routine], 8) }
    for k in 0..8 { code[Int(routine) * 8 + k] = bytes.get(k) else 0 }
  }

  if code == @old_code { return :changes_nothing }
  @new_code = code
  @stage = :trial
  @forget_reasons()
  none
}

// Why a patch can't be confirmed or rolled back, when it can't.
fn Model.decision_refusal(self) -> UpdateError {
  match @stage {
    :idle => :no_update
    :trial => panic("either decision is open during a trial")
    :confirmed => :already_confirmed
    :rolling_back => :already_rolling_back
  }
}

// Why an update can't be finished, when it can't.
fn Model.finish_refusal(self) -> UpdateError {
  match @stage {
    :idle => :no_update
    :trial => :undecided
    :confirmed | :rolling_back => :tasks_remain(@holdouts().size)
  }
}

fn take_step(edit machine: Machine, edit model: Model, step: Step) {
  match step {
    :spawn => if model.tasks.size < 4 {
      model.tasks.push(ModelTask { id: machine.spawn("task"), code: model.wanted() })
    }
    :exit(who) => if who < model.tasks.size { machine.exit(model.tasks.remove(who).id) }
    :write(who, spot, value) => if who < model.tasks.size {
      machine.write_u32(model.tasks[who].id, data_start + spot, value)
      for k in 0..4 { model.data[spot + k] = u8.wrap(value >> (8 * k)) }
    }
    :checkpoint(who, pc, returns) => if who < model.tasks.size {
      stack = returns.map(spot => code_start + spot)
      outcome = machine.checkpoint(model.tasks[who].id, code_start + pc, stack)
      expect outcome == model.checkpoint(who, pc, returns)
    }
    :begin(patch) => {
      changes = patch.map(((at, code)) => Change { routine: names[at], code: code.map(b => u8(b)) })
      if model.begin(patch) is some(refusal) {
        expect machine.begin(changes) fails error and error == refusal
      } else {
        machine.begin(changes)
      }
    }
    :confirm => if model.stage is :trial | :confirmed {
      machine.confirm()
      model.stage = :confirmed
    } else {
      expect machine.confirm() fails error and error == model.decision_refusal()
    }
    :roll_back => if model.stage is :trial | :rolling_back {
      machine.roll_back()
      if model.stage is :trial { model.forget_reasons() }
      model.stage = :rolling_back
    } else {
      expect machine.roll_back() fails error and error == model.decision_refusal()
    }
    :finish => if model.stage is :confirmed | :rolling_back and model.holdouts().is_empty() {
      expect machine.finish() == model.differing_pages()
      kept = model.wanted()
      model = Model { ..model, old_code: kept, new_code: kept, stage: :idle }
    } else {
      expect machine.finish() fails error and error == model.finish_refusal()
    }
  }
}

fn compare(machine: Machine, model: Model) {
  expect machine.stage == model.stage
  expect machine.pages_in_use() == 4 + model.differing_pages()

  var code = List.filled(code_size, u8(0)), data = List.filled(data_size, u8(0))
  machine.inspect(:base, code_start, edit code)
  expect code == model.old_code
  machine.inspect(:patched, code_start, edit code)
  expect code == model.new_code
  for task in model.tasks {
    machine.read(task.id, code_start, edit code)
    machine.read(task.id, data_start, edit data)
    expect code == task.code and data == model.data
  }

  listed = machine.holdouts()
  expect listed.size == model.holdouts().size and machine.holdout_count() == listed.size
  for task in model.holdouts() {
    expect listed.has(Holdout { task: task.id, name: "task", reason: task.reason })
  }
}

// Returns how many confirmed patches were finished.
fn run(steps: [Step]) -> Int {
  var machine = Machine.new(0x4000), model = Model {}, finished = 0
  for number, name in names { machine.load(name, code_start + 8 * number, [], spare: 8) }
  machine.map_data(0x2000, 0x2000)
  for step in steps {
    was = model.stage
    take_step(edit machine, edit model, step)
    compare(machine, model)
    finished += Int(was is :confirmed and model.stage is :idle)
  }

  finished
}

test "a machine agrees with the model" (steps: List<Step>) { _ = run(steps) }

// Generated lists are too short to get through several updates, so these are drawn by hand.
fn long_walk(seed: u64, size: Size) -> List<Step> {
  var rng = random.new(seed)
  List.filled_by(size, _ => {
    who = Few(rng.below(4))
    match rng.below(16) {
      0 | 1 => Step.spawn
      2 => :exit(who)
      3 => :write(who, rng.below(data_size - 3), u32(rng.below(1 << 32)))
      4 => :begin(List.filled_by(1 + rng.below(2), _ => {
        (Few(rng.below(4)), Code(List.filled_by(rng.below(10), _ => Few(rng.below(2)))))
      }))
      5 => :confirm
      6 => :roll_back
      7 | 8 => :finish
      else => {
        returns = List.filled_by(rng.below(3), _ => Spot(rng.below(code_size + 4) - 2))
        :checkpoint(who, rng.below(code_size + 4) - 2, returns)
      }
    }
  })
}

test "they agree through many updates" (seed: u64) { _ = run(long_walk(seed, 300)) }

test "a long walk does finish updates" { expect run(long_walk(1, 3000)) >= 10 }
