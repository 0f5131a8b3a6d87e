// A plain model of the spec. It has no page table or counts: each task has its own copy of all the
// routines, and a page's bytes are worked out from those. It takes only types from the package.
import livepatch {
  Entry, MapError, MarkError, Outcome, PatchError, Placement, PlacementError, Reason, Stage, TaskId,
  UpdateError, page_size,
}

pub const page_count = 7

// Tasks write only to these sixteen bytes of data, which cross a page boundary.
pub const data_start = 0x3000 - 8
pub const data_size = 16

// `bytes` fills the routine's room.
pub data Routine { address: Int, bytes: List<u8> }

pub fn Routine.end(self) -> Int { @address + @bytes.size }

fn Routine.meets(self, start: Int, end: Int) -> Bool { @address < end and start < @end() }

pub fn routine_of(new: Placement) -> Routine {
  Routine { address: new.address, bytes: new.code + List.filled(new.spare, u8(0)) }
}

pub type Program = Map<Text, Routine>

pub fn name_at(program: Program, address: Int) -> Text? {
  program.keys().first_where(name => program[name].meets(address, address + 1))
}

// A page's bytes, or none if no routine touches it.
pub fn code_page(program: Program, number: Int) -> List<u8>? {
  start = number * page_size
  end = start + page_size
  here = program.values().filter(routine => routine.meets(start, end))
  if here.is_empty() { return none }
  var page = List.filled(page_size, u8(0))
  for Routine { address, bytes } in here {
    (from, to) = (max(address, start), min(address + bytes.size, end))
    page[from - start..to - start].copy_from(bytes[from - address..to - address])
  }

  page
}

pub data ModelTask { id: TaskId, code: Program, reason: Reason = :no_checkpoint }

pub data Model {
  old_code: Program = Map(),
  new_code: Program = Map(),
  data_pages: List<Int> = [2, 3],
  data: List<u8> = List.filled(data_size, 0),
  marks: List<(Int, Int)> = [],  // Each has a start and an end.
  stage: Stage = :idle,
  tasks: List<ModelTask> = [],
}

// The code that every task should end up with.
pub fn Model.wanted(self) -> Program {
  if @stage is :rolling_back { @old_code } else { @new_code }
}

pub fn Model.holdouts(self) -> List<ModelTask> { @tasks.filter(task => task.code != @wanted()) }

// A new task has the code that the others are moving to.
pub fn Model.spawn(edit self, id: TaskId) { @tasks.push(ModelTask { id, code: @wanted() }) }

pub fn Model.write_u32(edit self, address: Int, value: u32) {
  for k in 0..4 { @data[address - data_start + k] = u8.wrap(value >> (8 * k)) }
}

pub fn Model.pages_in_use(self) -> Int {
  var count = @data_pages.size
  for number in 0..page_count {
    (base, patched) = (code_page(@old_code, number), code_page(@new_code, number))
    count += Int(base is not none) + Int(patched is not none and patched != base)
  }

  count
}

fn Model.is_marked(self, address: Int) -> Bool {
  @marks.any(((start, end)) => start <= address < end)
}

pub fn Model.is_firmware(self, address: Int) -> Bool {
  @is_marked(address)
    and name_at(@old_code, address) is none
    and name_at(@new_code, address) is none
}

// Why one frame holds a task, if it does.
fn Model.objection(self, who: Int, executing: Int, reported: Int) -> Reason? {
  if @is_firmware(executing) { return none }
  name = name_at(@tasks[who].code, executing) else {
    if @is_marked(executing) and name_at(@wanted(), executing) is some(other) {
      return :in_firmware(other, reported)
    }

    return :unknown_address(reported)
  }

  if @old_code.get(name) == @new_code.get(name) { none } else { :inside(name, reported) }
}

pub fn Model.checkpoint(edit self, who: Int, pc: Int, returns: [Int]) -> Outcome {
  if @tasks[who].code == @wanted() { return :settled }
  objections = returns.filter_map(address => @objection(who, address - 1, address))
  if (objections.first() else @objection(who, pc, pc)) is some(reason) {
    @tasks[who].reason = reason
    return :held
  }

  @tasks[who].code = @wanted()
  :switched
}

fn Model.forget_reasons(edit self) {
  for edit task in @tasks { task.reason = :no_checkpoint }
}

pub type Refusal = patch(PatchError) | placement(PlacementError)

fn Model.room_refusal(self, name: Str, new: Routine) -> PlacementError? {
  if new.bytes.is_empty() { return :empty(name) }
  if new.address < 0 or new.end() > page_count * page_size { return :out_of_range(name) }
  page = try @data_pages.filter(n => new.meets(n * page_size, (n + 1) * page_size)).min()
  :touches_data(name, page * page_size)
}

fn overlaps_in(program: Program) -> List<Refusal> {
  var found = List<Refusal>()
  for name, one in program {
    for other_name, other in program {
      if name != other_name and one.meets(other.address, other.end()) {
        found.push(:placement(:overlaps(name, other_name)))
      }
    }
  }

  found
}

// Returns the errors that the patch may be refused with. There's only a choice among overlaps.
pub fn Model.begin(edit self, patch: [Entry]) -> List<Refusal> {
  if @stage is not :idle { return [:patch(:update_in_progress)] }
  var code = copy @old_code, listed = Set<Text>()
  for entry in patch {
    name = match entry {
      :change(change) => change.routine
      :add(new) | :move(new) => new.routine
      :remove(gone) => gone
    }

    if not listed.add(name) { return [:patch(:listed_twice(name))] }
    if entry is :add(_) {
      if code.has(name) { return [:placement(:name_taken(name))] }
    } else if not code.has(name) {
      return [:patch(:no_such_routine(name))]
    }

    match entry {
      :change(change) => {
        room = code[name].bytes.size
        if change.code.size > room { return [:patch(:too_large(name, room))] }
        code[name].bytes = change.code + List.filled(room - change.code.size, u8(0))
      }
      :add(new) | :move(new) => {
        if @room_refusal(name, routine_of(new)) is some(error) { return [:placement(error)] }
        code[name] = routine_of(new)
      }
      :remove(_) => code.swap_remove(name)
    }
  }

  if not overlaps_in(code).is_empty() { return overlaps_in(code) }
  if code == @old_code { return [:patch(:changes_nothing)] }
  @new_code = code
  @stage = :trial
  @forget_reasons()
  []
}

// Returns whether the routine could be loaded.
pub fn Model.load(edit self, name: Str, new: Routine) -> Bool {
  if @stage is not :idle or @old_code.has(name) or @room_refusal(name, new) is not none {
    return false
  }

  if @old_code.any((_, other) => other.meets(new.address, new.end())) { return false }
  @old_code[name] = new
  @new_code = @old_code
  for edit task in @tasks { task.code = @old_code }
  true
}

// Each of the calls from here on returns the error that it's refused with, if any.

pub fn Model.map_page(edit self, number: Int) -> MapError? {
  if @data_pages.has(number)
      or code_page(@old_code, number) is not none
      or code_page(@new_code, number) is not none {
    return :already_mapped(number * page_size)
  }

  @data_pages.push(number)
  none
}

pub fn Model.mark(edit self, address: Int, size: Int) -> MarkError? {
  if size < 1 { return :empty }
  if address < 0 { return :negative_address }
  @marks.push((address, address + size))
  none
}

pub fn Model.confirm(edit self) -> UpdateError? {
  if @stage is :idle { return :no_update }
  if @stage is :rolling_back { return :already_rolling_back }
  @stage = :confirmed
  none
}

pub fn Model.roll_back(edit self) -> UpdateError? {
  if @stage is :idle { return :no_update }
  if @stage is :confirmed { return :already_confirmed }
  if @stage is :trial { @forget_reasons() }
  @stage = :rolling_back
  none
}

pub fn Model.finish(edit self) -> UpdateError? {
  if @stage is :idle { return :no_update }
  if @stage is :trial { return :undecided }
  if not @holdouts().is_empty() { return :tasks_remain(@holdouts().size) }
  kept = @wanted()
  self = Model { ..self, old_code: kept, new_code: kept, stage: :idle }
  none
}
