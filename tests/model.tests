// Runs the same steps on a Machine and on a plain model of the spec, and compares all that can be
// seen after each. The model has no page table or counts: each task has its own copy of all the
// routines, and a page's bytes are worked out from those.
import livepatch {
  Change, Entry, Fault, Holdout, Machine, MarkError, Outcome, PatchError, Placement, PlacementError,
  Reason, Room, Stage, TaskId, UpdateError, View, page_size,
}
import random

const page_count = 7

// At first there are four routines of 8 bytes, end to end. The second crosses a page boundary.
const names: List<Text> = ["a", "b", "c", "d", "e", "f"]
const code_start = 0x1000 - 12
const code_size = 32

// Sixteen bytes of data, which cross one too.
const data_start = 0x3000 - 8
const data_size = 16

// Addresses are drawn from around the first routines, the start of data, two pages that begin
// unmapped, and the end of the machine.
const zones = [code_start, 0x2000 - 28, 0x5000 - 12, page_count * page_size - 28]

type Few = u8 where it < 4
type Name = u8 where it < 6
type Offset = Int where -2 <= it < code_size + 2
type PageNumber = u8 where it < page_count
type DataSpot = Int where 0 <= it <= data_size - 4
type Code = List<Few> where it.size <= 9

data Spot { zone: Few, offset: Offset }

fn Spot.address(self) -> Int { zones[@zone] + @offset }

data Place { spot: Spot, code: Code, spare: Few }

fn Place.of(self, name: Name) -> Placement {
  spare = [0, 0, 3, page_size + 1][@spare]
  Placement { routine: names[name], address: @spot.address(), code: bytes_of(@code), spare }
}

fn bytes_of(code: Code) -> List<u8> { code.map(byte => u8(byte)) }

// A range to mark. It starts at a spot, or else at -1.
data Extent { spot: Spot?, length: Length }

table Length | size: Int {
  negative   | -1
  zero       | 0
  one        | 1
  few        | 12
  page       | 4096
  huge       | 1 << 40
}

type Item = change(Name, Code) | add(Name, Place) | move(Name, Place) | remove(Name)

fn Item.entry(self) -> Entry {
  match self {
    :change(name, code) => :change(Change { routine: names[name], code: bytes_of(code) })
    :add(name, place) => :add(place.of(name))
    :move(name, place) => :move(place.of(name))
    :remove(name) => :remove(names[name])
  }
}

type Step =
  | spawn
  | exit(Few)
  | write(Few, DataSpot, u32)
  | checkpoint(Few, Spot, List<Spot>)
  | load(Name, Place)
  | map_data(PageNumber)
  | mark(Extent)
  | begin(List<(Name, Code)>)
  | begin_entries(List<Item>)
  | confirm
  | roll_back
  | finish

// `bytes` fills the routine's room.
data Routine { address: Int, bytes: List<u8> }

fn Routine.end(self) -> Int { @address + @bytes.size }

fn Routine.meets(self, start: Int, end: Int) -> Bool { @address < end and start < @end() }

fn routine_of(new: Placement) -> Routine {
  Routine { address: new.address, bytes: new.code + List.filled(new.spare, u8(0)) }
}

type Program = Map<Text, Routine>

fn name_at(program: Program, address: Int) -> Text? {
  program.keys().first_where(name => program[name].meets(address, address + 1))
}

// A page's bytes, or none if no routine touches it.
fn code_page(program: Program, number: Int) -> List<u8>? {
  start = number * page_size
  end = start + page_size
  here = program.values().filter(routine => routine.meets(start, end))
  if here.is_empty() { return none }
  var page = List.filled(page_size, u8(0))
  for Routine { address, bytes } in here {
    (from, to) = (max(address, start), min(address + bytes.size, end))
    page[from - start..to - start].copy_from(bytes[from - address..to - address])
  }

  page
}

data ModelTask { id: TaskId, code: Program, reason: Reason = :no_checkpoint }

data Model {
  old_code: Program = Map(),
  new_code: Program = Map(),
  data_pages: List<Int> = [2, 3],
  data: List<u8> = List.filled(data_size, 0),
  marks: List<(Int, Int)> = [],  // Each has a start and an end.
  stage: Stage = :idle,
  tasks: List<ModelTask> = [],
}

fn Model.wanted(self) -> Program {
  if @stage is :rolling_back { @old_code } else { @new_code }
}

fn Model.holdouts(self) -> List<ModelTask> { @tasks.filter(task => task.code != @wanted()) }

fn Model.pages_in_use(self) -> Int {
  var count = @data_pages.size
  for number in 0..page_count {
    (base, patched) = (code_page(@old_code, number), code_page(@new_code, number))
    count += Int(base is not none) + Int(patched is not none and patched != base)
  }

  count
}

fn Model.is_marked(self, address: Int) -> Bool {
  @marks.any(((start, end)) => start <= address < end)
}

fn Model.is_firmware(self, address: Int) -> Bool {
  @is_marked(address)
    and name_at(@old_code, address) is none
    and name_at(@new_code, address) is none
}

fn Model.objection(self, who: Int, executing: Int, reported: Int) -> Reason? {
  if @is_firmware(executing) { return none }
  name = name_at(@tasks[who].code, executing) else {
    if @is_marked(executing) and name_at(@wanted(), executing) is some(other) {
      return :in_firmware(other, reported)
    }

    return :unknown_address(reported)
  }

  if @old_code.get(name) == @new_code.get(name) { none } else { :inside(name, reported) }
}

fn Model.checkpoint(edit self, who: Int, pc: Int, returns: [Int]) -> Outcome {
  if @tasks[who].code == @wanted() { return :settled }
  objections = returns.filter_map(address => @objection(who, address - 1, address))
  if (objections.first() else @objection(who, pc, pc)) is some(reason) {
    @tasks[who].reason = reason
    return :held
  }

  @tasks[who].code = @wanted()
  :switched
}

fn Model.forget_reasons(edit self) {
  for edit task in @tasks { task.reason = :no_checkpoint }
}

type Refusal = patch(PatchError) | placement(PlacementError)

fn Model.room_refusal(self, name: Str, new: Routine) -> PlacementError? {
  if new.bytes.is_empty() { return :empty(name) }
  if new.address < 0 or new.end() > page_count * page_size { return :out_of_range(name) }
  page = try @data_pages.filter(n => new.meets(n * page_size, (n + 1) * page_size)).min()
  :touches_data(name, page * page_size)
}

fn overlaps_in(program: Program) -> List<Refusal> {
  var found = List<Refusal>()
  for name, one in program {
    for other_name, other in program {
      if name != other_name and one.meets(other.address, other.end()) {
        found.push(:placement(:overlaps(name, other_name)))
      }
    }
  }

  found
}

// Returns the errors that the patch may be refused with. There's only a choice among overlaps.
fn Model.begin(edit self, patch: [Entry]) -> List<Refusal> {
  if @stage is not :idle { return [:patch(:update_in_progress)] }
  var code = copy @old_code, listed = Set<Text>()
  for entry in patch {
    name = match entry {
      :change(change) => change.routine
      :add(new) | :move(new) => new.routine
      :remove(gone) => gone
    }

    if not listed.add(name) { return [:patch(:listed_twice(name))] }
    if entry is :add(_) {
      if code.has(name) { return [:placement(:name_taken(name))] }
    } else if not code.has(name) {
      return [:patch(:no_such_routine(name))]
    }

    match entry {
      :change(change) => {
        room = code[name].bytes.size
        if change.code.size > room { return [:patch(:too_large(name, room))] }
        code[name].bytes = change.code + List.filled(room - change.code.size, u8(0))
      }
      :add(new) | :move(new) => {
        if @room_refusal(name, routine_of(new)) is some(error) { return [:placement(error)] }
        code[name] = routine_of(new)
      }
      :remove(_) => code.swap_remove(name)
    }
  }

  if not overlaps_in(code).is_empty() { return overlaps_in(code) }
  if code == @old_code { return [:patch(:changes_nothing)] }
  @new_code = code
  @stage = :trial
  @forget_reasons()
  []
}

// Returns whether the routine could be loaded.
fn Model.load(edit self, name: Str, new: Routine) -> Bool {
  if @stage is not :idle or @old_code.has(name) or @room_refusal(name, new) is not none {
    return false
  }

  if @old_code.any((_, other) => other.meets(new.address, new.end())) { return false }
  @old_code[name] = new
  @new_code = @old_code
  for edit task in @tasks { task.code = @old_code }
  true
}

// Why a patch can't be confirmed or rolled back, when it can't.
fn Model.decision_refusal(self) -> UpdateError {
  match @stage {
    :idle => :no_update
    :trial => panic("either decision is open during a trial")
    :confirmed => :already_confirmed
    :rolling_back => :already_rolling_back
  }
}

// Why an update can't be finished, when it can't.
fn Model.finish_refusal(self) -> UpdateError {
  match @stage {
    :idle => :no_update
    :trial => :undecided
    :confirmed | :rolling_back => :tasks_remain(@holdouts().size)
  }
}

fn take_step(edit machine: Machine, edit model: Model, step: Step) {
  match step {
    :spawn => if model.tasks.size < 4 {
      model.tasks.push(ModelTask { id: machine.spawn("task"), code: model.wanted() })
    }
    :exit(who) => if who < model.tasks.size { machine.exit(model.tasks.remove(who).id) }
    :write(who, spot, value) => if who < model.tasks.size {
      machine.write_u32(model.tasks[who].id, data_start + spot, value)
      for k in 0..4 { model.data[spot + k] = u8.wrap(value >> (8 * k)) }
    }
    :checkpoint(who, pc, returns) => if who < model.tasks.size {
      stack = returns.map(spot => spot.address())
      outcome = machine.checkpoint(model.tasks[who].id, pc.address(), stack)
      expect outcome == model.checkpoint(who, pc.address(), stack)
    }
    :load(name, place) => {
      new = place.of(name)
      if model.load(new.routine, routine_of(new)) {
        machine.load(new.routine, new.address, new.code, new.spare)
      } else {
        expect machine.load(new.routine, new.address, new.code, new.spare) fails _
      }
    }
    :map_data(page) => if model.data_pages.has(page)
        or code_page(model.old_code, page) is not none
        or code_page(model.new_code, page) is not none {
      expect machine.map_data(Int(page) * page_size, page_size) fails :already_mapped(_)
    } else {
      machine.map_data(Int(page) * page_size, page_size)
      model.data_pages.push(page)
    }
    :mark(extent) => {
      (address, size) = (extent.spot.map(spot => spot.address()) else -1, extent.length.size)
      if size < 1 {
        expect machine.mark_firmware(address, size) fails MarkError.empty
      } else if address < 0 {
        expect machine.mark_firmware(address, size) fails MarkError.negative_address
      } else {
        machine.mark_firmware(address, size)
        model.marks.push((address, address + size))
      }
    }
    :begin(patch) => {
      changes = patch.map(((at, code)) => Change { routine: names[at], code: bytes_of(code) })
      refusals = model.begin(changes.map(change => Entry.change(change)))
      machine.begin(changes) catch error {
        expect refusals == [:patch(error)]
        return
      }

      expect refusals == []
    }
    :begin_entries(items) => {
      patch = items.map(item => item.entry())
      refusals = model.begin(patch)
      machine.begin_entries(patch) catch error {
        expect refusals.has(match error {
          PatchError(why) => :patch(why)
          PlacementError(why) => :placement(why)
        })

        return
      }

      expect refusals == []
    }
    :confirm => if model.stage is :trial | :confirmed {
      machine.confirm()
      model.stage = :confirmed
    } else {
      expect machine.confirm() fails error and error == model.decision_refusal()
    }
    :roll_back => if model.stage is :trial | :rolling_back {
      machine.roll_back()
      if model.stage is :trial { model.forget_reasons() }
      model.stage = :rolling_back
    } else {
      expect machine.roll_back() fails error and error == model.decision_refusal()
    }
    :finish => if model.stage is :confirmed | :rolling_back and model.holdouts().is_empty() {
      before = model.pages_in_use()
      kept = model.wanted()
      model = Model { ..model, old_code: kept, new_code: kept, stage: :idle }
      expect machine.finish() == before - model.pages_in_use()
    } else {
      expect machine.finish() fails error and error == model.finish_refusal()
    }
  }
}

fn room_in(program: Program, name: Str) -> Room? {
  program.get(name).map(routine => Room { address: routine.address, size: routine.bytes.size })
}

// The addresses on both sides of each end of every routine, in either program.
fn Model.edges(self) -> List<Int> {
  (@old_code.values() + @new_code.values()).flat_map(routine => {
    [routine.address - 1, routine.address, routine.end() - 1, routine.end()]
  })
}

// Compares a task's lookups with its own copy of the routines.
fn compare_lookups(machine: Machine, model: Model, task: ModelTask) {
  for name in names {
    expect machine.room_seen_by(task.id, name) == room_in(task.code, name)
  }

  for at in model.edges() {
    expect machine.routine_seen_by(task.id, at) == name_at(task.code, at)
  }
}

// Compares a view's routines and pages with a program.
fn compare_view(machine: Machine, model: Model, view: View, program: Program) {
  for name in names { expect machine.room_of(view, name) == room_in(program, name) }
  for at in model.edges() { expect machine.routine_at(view, at) == name_at(program, at) }

  var page = List.filled(page_size, u8(0))
  for number in 0..page_count {
    start = number * page_size
    if code_page(program, number) is some(code) {
      machine.inspect(view, start, edit page)
      expect page == code
    } else if not model.data_pages.has(number) {
      expect machine.inspect(view, start, edit page) fails Fault.unmapped(at) and at == start
    }
  }
}

fn compare(machine: Machine, model: Model) {
  expect machine.stage == model.stage
  expect machine.pages_in_use() == model.pages_in_use()
  compare_view(machine, model, :base, model.old_code)
  compare_view(machine, model, :patched, model.new_code)

  var data = List.filled(data_size, u8(0))
  for task in model.tasks {
    machine.read(task.id, data_start, edit data)
    expect data == model.data
    expect machine.view(task.id)
      == if task.code == model.old_code { View.base } else { View.patched }
    compare_lookups(machine, model, task)
    for _, routine in task.code {
      var code = List.filled(routine.bytes.size, u8(0))
      machine.read(task.id, routine.address, edit code)
      expect code == routine.bytes
    }
  }

  listed = machine.holdouts()
  expect listed.size == model.holdouts().size and machine.holdout_count() == listed.size
  for task in model.holdouts() {
    expect listed.has(Holdout { task: task.id, name: "task", reason: task.reason })
  }
}

// How many updates were finished, of each kind, and how many checkpoints switched a task that was
// in firmware, or held it there.
data Tally {
  in_place: Int = 0,
  moved: Int = 0,
  rolled_back: Int = 0,
  in_firmware: Int = 0,
  held_in_firmware: Int = 0,
}

fn run(steps: [Step]) -> Tally {
  var machine = Machine.new(page_count * page_size), model = Model {}, tally = Tally {}
  for number, name in names[..4] {
    machine.load(name, code_start + 8 * number, [], spare: 8)
    expect model.load(name, Routine { address: code_start + 8 * number, bytes: List.filled(8, 0) })
  }

  machine.map_data(0x2000, 0x2000)
  for step in steps {
    was = model.stage
    moves = names.any(name => machine.room_of(:base, name) != machine.room_of(:patched, name))
    behind = machine.holdout_count()
    take_step(edit machine, edit model, step)
    compare(machine, model)
    if step is :checkpoint(_, pc, _) and machine.holdout_count() < behind {
      tally.in_firmware += Int(model.is_firmware(pc.address()))
    }

    if step is :checkpoint(who, _, _)
        and model.tasks.get(who) is some(task)
        and task.code != model.wanted() {
      tally.held_in_firmware += Int(task.reason is :in_firmware(_, _))
    }

    if model.stage is :idle {
      tally.in_place += Int(was is :confirmed and not moves)
      tally.moved += Int(was is :confirmed and moves)
      tally.rolled_back += Int(was is :rolling_back and moves)
    }
  }

  tally
}

test "a machine agrees with the model" (steps: List<Step>) { _ = run(steps) }

fn draw_name(edit rng: random.Rng) -> Name { Name(rng.below(6)) }

fn draw_code(edit rng: random.Rng) -> Code {
  Code(List.filled_by(rng.below(10), _ => Few(rng.below(2))))
}

fn draw_spot(edit rng: random.Rng) -> Spot {
  Spot { zone: Few(max(rng.below(7) - 3, 0)), offset: rng.below(code_size + 4) - 2 }
}

fn draw_place(edit rng: random.Rng) -> Place {
  Place { spot: draw_spot(edit rng), code: draw_code(edit rng), spare: Few(rng.below(4)) }
}

fn draw_item(edit rng: random.Rng) -> Item {
  name = draw_name(edit rng)
  match rng.below(7) {
    0 => :change(name, draw_code(edit rng))
    1..=3 => :add(name, draw_place(edit rng))
    4 | 5 => :move(name, draw_place(edit rng))
    else => :remove(name)
  }
}

// Generated lists are too short to get through several updates, so these are drawn by hand. A walk
// without `moves` only has new code in place.
fn long_walk(seed: u64, size: Size, moves: Bool) -> List<Step> {
  var rng = random.new(seed)
  List.filled_by(size, _ => {
    who = Few(rng.below(4))
    match rng.below(if moves { 26 } else { 16 }) {
      0 | 1 => Step.spawn
      2 => :exit(who)
      3 => :write(who, rng.below(data_size - 3), u32(rng.below(1 << 32)))
      4 => :begin(List.filled_by(1 + rng.below(2), _ => (Name(rng.below(4)), draw_code(edit rng))))
      5 => :confirm
      6 => :roll_back
      7 | 8 => :finish
      9..=15 => {
        spots = List.filled_by(1 + rng.below(3), _ => {
          spot = draw_spot(edit rng)
          if moves { spot } else { Spot { ..spot, zone: 0 } }
        })

        :checkpoint(who, spots[0], spots[1..])
      }
      16 => if rng.below(8) == 0 {
        :map_data(PageNumber(rng.below(page_count)))
      } else {
        :load(draw_name(edit rng), draw_place(edit rng))
      }
      17 | 18 => :exit(0)
      else => :begin_entries(List.filled_by(1 + rng.below(3), _ => draw_item(edit rng)))
    }
  })
}

test "they agree through many updates" (seed: u64, moves: Bool) {
  _ = run(long_walk(seed, 300, moves))
}

// A long walk with a handful of marks, at any points in it.
fn marked_walk(seed: u64, size: Size) -> List<Step> {
  var steps = long_walk(seed, size, true), rng = random.new(~seed)
  for _ in 0..6 {
    extent = Extent { spot: draw_spot(edit rng), length: Length.all[rng.below(Length.all.size)] }
    steps.insert(rng.below(size / 2), :mark(extent))
  }

  steps
}

test "they agree when some addresses are marked" (seed: u64) { _ = run(marked_walk(seed, 300)) }

test "a marked walk does switch tasks that are in firmware" {
  expect run(marked_walk(1, 4000)).in_firmware >= 10
}

// A marked walk seldom has a frame where only the other view has a routine. In this one, each patch
// adds or removes a routine that covers every frame. Those addresses are marked partway through.
fn covering_walk(seed: u64, size: Size) -> List<Step> {
  spot = Spot { zone: 2, offset: -2 }
  var rng = random.new(~seed)
  var steps = long_walk(seed, size, true).map(step => match step {
    :checkpoint(who, pc, returns) =>
      Step.checkpoint(who, Spot { ..pc, zone: 2 }, returns.map(frame => Spot { ..frame, zone: 2 }))
    :begin(_) | :begin_entries(_) => :begin_entries([
      if rng.below(2) == 0 { :add(5, Place { spot, code: [], spare: 3 }) } else { :remove(5) },
    ])
    :load(_, _) | :map_data(_) => :spawn  // They could take that routine's place for good.
    else => step
  })

  steps.insert(rng.below(size / 2), :mark(Extent { spot, length: :page }))
  steps
}

test "they agree when patches are in the way of marked frames" (seed: u64) {
  _ = run(covering_walk(seed, 100))
}

test "a covering walk does hold tasks that are in firmware" {
  expect run(covering_walk(1, 1000)).held_in_firmware >= 10
}

test "a long walk does finish updates" {
  expect run(long_walk(1, 3000, false)).in_place >= 10
  tally = run(long_walk(1, 8000, true))
  expect tally.moved >= 10 and tally.rolled_back >= 10
}
