// What a patch is, and how it's checked and begun.

part of livepatch

// New code for one routine. If it's shorter than the routine's room, the rest becomes zeros.
pub data Change { routine: Text, code: List<u8> }

// A routine at an address, followed by `spare` zeros that a later patch can grow it into.
pub data Placement { routine: Text, address: Int, code: List<u8>, spare: Size = 0 }

pub type Entry =
  | change(Change)
  | add(Placement)
  | move(Placement)  // The address may be the routine's present one, to resize it.
  | remove(Text)

pub type PatchError =
  | update_in_progress
  | no_such_routine(Text)
  | listed_twice(Text)
  | too_large(Text, Int)  // The number is the routine's room, in bytes.
  | changes_nothing

PatchError is Shown {
  fn text(self) -> Text {
    match self {
      :update_in_progress => "the last update hasn't finished"
      :no_such_routine(name) => "there's no routine named {name}"
      :listed_twice(name) => "the patch has {name} twice"
      :too_large(name, room) => "the new code for {name} doesn't fit in its {room} bytes"
      :changes_nothing => "the patch has the same code as the machine"
    }
  }
}

// Why a routine can't be added or moved. Each case starts with its name.
pub type PlacementError =
  | name_taken(Text)
  | empty(Text)
  | out_of_range(Text)
  | touches_data(Text, Int)  // The number is the address of the data page.
  | overlaps(Text, Text)

PlacementError is Shown {
  fn text(self) -> Text {
    match self {
      :name_taken(name) => "there's already a routine named {name}"
      :empty(name) => "the room for {name} has to be at least 1 byte"
      :out_of_range(name) => "the room for {name} isn't inside the machine's memory"
      :touches_data(name, page) => "the room for {name} touches the data page at address {page}"
      :overlaps(name, other) => "{name} would overlap {other}"
    }
  }
}

// Prepares the patched view, from new code in place. No task sees it until that task reports a
// clear stack. A routine whose bytes stay the same doesn't count as changed, so a patch may list
// every routine.
pub fn Machine.begin(edit self, patch: [Change]) fails PatchError {
  claim succeeds
    == (old @stage is :idle
      and (old self).fits(patch)
      and any change in patch { not (old self).shows(change) })

  claim if succeeds {
    every address: Int { @memory.views_agree(address) or @is_listed(patch, address) }
  }

  claim if succeeds {
    @stage is :trial and every change in patch { @shows(change) }
  }

  claim if succeeds {
    every task: TaskId { @reason_for(task) is :no_checkpoint }
  }

  claim every task: TaskId, address: Int { @seen(task, address) == (old self).seen(task, address) }

  spec was = old self
  requests = patch.map(change => change.request())
  proof in_place_is_accepted(was, patch, requests)
  @start(requests) catch PlacementError(_) { panic("new code in place needs no new room") }
  prove every name: Text { @room_of(:patched, name) == was.room_of(:base, name) }
  proof same_rooms_differ_inside(self)
}

// Like `begin`, for a patch that may also add, move and remove routines. The order of its entries
// doesn't matter, and a room may use addresses that the same patch vacates.
//
// The machine doesn't know what code or data means. So it's for the caller to fix each call and
// stored pointer to a routine that's moved or removed.
pub fn Machine.begin_entries(edit self, patch: [Entry]) fails PatchError | PlacementError {
  spec was = old self
  spec requests = patch.map(entry => entry.request())

  claim succeeds == was.accepts(requests)
  claim if succeeds { @stage is :trial and @carries_out(requests) }

  // The same in the entries' own words, in case a request misreads one.
  claim if succeeds {
    every entry in patch { @has_entry(entry) }
  }

  claim if succeeds {
    every task: TaskId { @reason_for(task) is :no_checkpoint }
  }

  claim every task: TaskId, address: Int { @seen(task, address) == was.seen(task, address) }

  @start(patch.map(entry => entry.request()))
}

// A request that's been looked up: the routine's id and room in the base view, if it's there, and
// its room in the patched view.
data Step { name: Str, code: [u8], id: Size?, from: Room?, to: Room? }

// What `begin` and `begin_entries` both do. Nothing changes until the last check has passed.
fn Machine.start(edit self, patch: [Request]) fails PatchError | PlacementError {
  spec was = old self

  claim succeeds == was.accepts(patch)
  claim if succeeds { @stage is :trial and @carries_out(patch) }
  claim if succeeds {
    every task: TaskId { @reason_for(task) is :no_checkpoint }
  }

  claim every task: TaskId {
    @view(task) == was.view(task)
      and @name_of(task) == was.name_of(task)
      and @has_exited(task) == was.has_exited(task)
  }

  claim identical(@layout.base, was.layout.base) and keeps_base(@memory, was.memory)
  claim if fails { identical(self, old self) }

  if @stage is not :idle { fail PatchError.update_in_progress }
  steps = @resolve(patch)
  prove has_distinct_names(steps) and has_sound_rooms(steps, @memory) by {
    steps_are_sound(was, patch, steps)
  }

  moves = moves_in(steps)
  changed = changed_by(steps, @memory)
  proof steps_match_patch(was, patch, steps, moves, changed)
  if moves.is_empty() and changed.is_empty() { fail PatchError.changes_nothing }
  @layout.propose(moves) catch Overlap { routine, other } {
    fail PlacementError.overlaps(routine, other)
  }

  prove every name: Text {
    @layout.room(:base, name) == was.room_of(:base, name)
      and @layout.room(:patched, name) == was.room_after(patch, name)
  }

  prove lead_to(steps, @layout)
  build_view(steps, @layout, edit @memory)
  proof changed_is_right(steps, @layout, was.memory, @memory, changed)
  @changed = changed
  @stage = :trial
  @tasks.turn_around()
}

// Checks all of a patch but its overlaps, before any of it is applied.
fn Machine.resolve(self, patch: [Request]) -> List<Step> fails PatchError | PlacementError {
  from patch
  claim succeeds == @allows_each(patch)
  claim if succeeds { @are_steps_for(result, patch) }

  var steps = List<Step>(), seen = Set<Text>()
  for position, request in patch {
    // Each request so far was right by itself, and has its step.
    invariant steps.size == position
      and every i in 0..position { @is_step_for(steps[i], patch[i]) and @allows(patch[i]) }
    invariant every name: Text {
      seen.has(name) == any i in 0..position { patch[i].name == name }
    }

    invariant every i in 0..position {
      every j in 0..i { patch[j].name != patch[i].name }
    }

    if not seen.add(request.name) { fail PatchError.listed_twice(request.name) }
    steps.push(@step_for(request))
  }

  steps
}

fn Machine.step_for(self, request: Request) -> Step fails PatchError | PlacementError {
  from request
  claim succeeds == @allows(request)
  claim if succeeds { @is_step_for(result, request) }

  Request { name, action, code } = request
  proof room_holds_code(@memory, @layout, :base, name)
  id = @layout.base.named(name)
  from = id.map(known => @layout.base.get(known).room)
  if action is :add(_) and id is not none { fail PlacementError.name_taken(name) }
  if action is not :add(_) and id is none { fail PatchError.no_such_routine(name) }
  if action is :add(room) | :move(room) { @check_room(name, room) }
  if action is :change and from is some(room) and code.size > room.size {
    fail PatchError.too_large(name, room.size)
  }

  to: Room? = match action {
    :change => from
    :add(room) | :move(room) => room
    :remove => none
  }

  Step { name, code, id, from, to }
}

fn Machine.check_room(self, name: Str, room: Room) fails PlacementError {
  claim succeeds == can_hold_code(@memory, room)

  {
    @memory.check_range(room.address, room.size)
    @memory.check_no_data(room.address, room.size)
  } catch error {
    match error {
      :empty => fail :empty(name)
      :out_of_range => fail :out_of_range(name)
      :already_mapped(page) => fail :touches_data(name, page)
      :not_aligned => panic("code needn't be aligned")
    }
  }
}

fn moves_in(steps: [Step]) -> Moves {
  proved require has_distinct_names(steps)
  claim are_moves_in(result, steps)

  var moves: Moves = Map()
  for step in steps {
    if step.from != step.to { moves[step.name] = step.to }
  }

  moves
}

// Returns the ids of the base view's routines that some steps would change, move or remove.
fn changed_by(steps: [Step], pages: Memory) -> BitSet {
  proved require has_sound_rooms(steps, pages)
  claim are_changed_by(result, steps, pages)

  var changed = BitSet.new()
  for step in steps {
    if step.id is some(id) and step.from is some(room) {
      if step.to != room or not pages.has_code(room.address, step.code, room.size) {
        changed.add(id)
      }
    }
  }

  changed
}
