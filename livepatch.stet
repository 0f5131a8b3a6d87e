// Patches the code of a simulated machine while its tasks keep running.

pub module

part patch, building, update, terms
part proofs/patch, proofs/building, proofs/update

import bitset { BitSet }
import ./layout { Layout, Moves, Overlap, room_after }
import ./marks { Marks }
import ./memory { Access, Memory }
import ./rooms { are_apart }
import ./roster { Blocker, Roster, Side }

pub const page_size = memory.page_size

pub type View = memory.View
pub type Fault = memory.Fault
pub type MapError = memory.MapError
pub type MarkError = marks.MarkError
pub type Room = rooms.Room
pub type TaskId = roster.TaskId
pub type NoSuchTask = roster.NoSuchTask

pub type LoadError = update_in_progress | name_taken | overlaps(Text)

LoadError is Shown {
  fn text(self) -> Text {
    match self {
      :update_in_progress => "a routine can't be loaded during an update"
      :name_taken => "a routine already has that name"
      :overlaps(name) => "the routine would overlap {name}"
    }
  }
}

pub type Machine {
  memory: Memory,
  layout: Layout,
  tasks: Roster,
  marks: Marks = Marks.new(),
  // The tasks on this side see the base view, and the rest see the patched one.
  base_side: Side,
  pub readonly stage: Stage = :idle,
  // The ids of the base view's routines that the patch has changed, moved or removed.
  changed: BitSet = BitSet.new(),
}
  claim (@base_side == @tasks.target) == (@stage is :idle | :rolling_back)
  claim if @stage is :idle {
    @tasks.behind == 0
      and not @memory.has_patch()
      and not @layout.has_moves()
      and every id: Int { not @changed.has(id) }
  }

  claim maps_its_routines(@memory, @layout, :base)
  claim maps_its_routines(@memory, @layout, :patched)

  // `changed` is right about every routine that the base view has.
  claim every name: Text {
    if @layout.base.named(name) is some(id) { @changed.has(id) == @is_changed(name) }
  }

  // A page is only held twice if the views differ in it.
  claim @memory.copies_only_changes()

  // A call that's refused changes nothing.
  claim every pub method {
    if fails { identical(self, old self) }
  }

  // Only `confirm` confirms a patch.
  claim every pub method except [confirm] { old @stage is :confirmed or @stage is not :confirmed }

  // Only the supervisor's calls move an update along.
  claim every pub method except [begin, begin_entries, confirm, roll_back, finish] {
    @stage == old @stage
  }

  // Only `spawn` starts a task, and only `exit` ends one.
  claim every pub method except [spawn, exit] {
    every task: TaskId { @is_alive(task) == (old self).is_alive(task) }
  }

  // The id of a task that has exited never comes back to life.
  claim every pub method {
    every task: TaskId {
      if (old self).has_exited(task) { @has_exited(task) and not @is_alive(task) }
    }
  }

  // Only a checkpoint moves a task. `finish` renames the task's view, and has its own claim.
  claim every pub method except [checkpoint, finish] {
    every task: TaskId {
      (old self).view(task) is none or @view(task) is none or @view(task) == (old self).view(task)
    }
  }

  // Whatever its view is called, a task's routines stay where they are until it switches or exits,
  // or one is loaded. `checkpoint` has its own claim.
  claim every pub method except [checkpoint, load] {
    every task: TaskId, name: Text {
      if (old self).is_alive(task) and @is_alive(task) {
        @seen_room(task, name) == (old self).seen_room(task, name)
      }
    }
  }

  // A task keeps its name.
  claim every pub method {
    every task: TaskId {
      if (old self).is_alive(task) and @is_alive(task) {
        @name_of(task) == (old self).name_of(task)
      }
    }
  }

  // A holdout keeps its reason until it reports again, or the update changes direction.
  claim every pub method except [begin, begin_entries, checkpoint, roll_back] {
    every task: TaskId {
      if @is_holdout(task) { @reason_for(task) == (old self).reason_for(task) }
    }
  }

  // Only a write changes data, and nothing unmaps it.
  claim every pub method except [write, write_u8, write_u32, write_u64] {
    every view: View, address: Int {
      if (old self).is_data(address) { @byte(view, address) == (old self).byte(view, address) }
    }
  }

  // Only `map_data` changes which addresses can be written.
  claim every pub method except [map_data] {
    every address: Int { @is_data(address) == (old self).is_data(address) }
  }

  // No other call maps a page or unmaps one, so a wild address stays a fault.
  claim every pub method except [map_data, load, begin_entries, finish] {
    every view: View, address: Int {
      (@byte(view, address) is none) == ((old self).byte(view, address) is none)
    }
  }

  // Only `mark_firmware` marks an address, and nothing takes a mark away.
  claim every pub method except [mark_firmware] { identical(@marks, old @marks) }

  // A machine keeps the size that it was made with.
  claim every pub method { @memory.page_count() == (old @memory).page_count() }

  // Only `load` and `finish` change which routines the base view has, or where.
  claim every pub method except [finish, load] {
    every name: Text { @room_of(:base, name) == (old self).room_of(:base, name) }
  }

  // Only they and `begin_entries` do so for the patched view.
  claim every pub method except [begin_entries, finish, load] {
    every name: Text {
      @room_of(:patched, name) == (old self).room_of(:patched, name)
    }
  }

  // Only `finish` takes old code away, and only it and `load`, which is refused during an update,
  // change the base view's code or its code pages at all.
  claim every pub method except [finish, load] {
    every address: Int {
      @is_data(address) or @byte(:base, address) == (old self).byte(:base, address)
    }
  }

  // From `begin` until `finish`, the patched view keeps its code too.
  claim every pub method except [finish] {
    every address: Int {
      old @stage is :idle
        or (old self).byte(:patched, address) is none
        or (old self).is_data(address)
        or @byte(:patched, address) == (old self).byte(:patched, address)
    }
  }

// Returns a machine with nothing mapped, whose addresses run from 0 up to `size`, rounded up to
// whole pages. A page that isn't mapped only costs its entry in the page table.
pub fn Machine.new(size: Size) -> Machine {
  claim result.stage is :idle and every task: TaskId { not result.is_alive(task) }
  claim every view: View, name: Text { result.room_of(view, name) is none }
  claim result.memory.is_blank(size)
  claim every address: Int { not result.is_marked(address) }

  tasks = Roster.new()
  Machine { memory: Memory.new(size), layout: Layout.new(), base_side: tasks.target, tasks }
}

// Maps whole pages of zeros, which every task can read and write.
pub fn Machine.map_data(edit self, address: Int, size: Int) fails MapError {
  spec was = old self

  claim succeeds
    == (was.memory.has_room(address, size)
      and address % page_size == 0
      and size % page_size == 0
      and every at in address..address + size { was.memory.is_free(at) })
  claim if succeeds {
    every view: View, at: Int {
      if address <= at < address + size {
        @is_data(at) and @byte(view, at) == 0
      } else {
        @is_data(at) == was.is_data(at) and @byte(view, at) == was.byte(view, at)
      }
    }
  }

  @memory.map_data(address, size)
}

// Puts a routine at `address`, followed by `spare` zeros that a patch can grow it into. The pages
// that it touches become code pages, which can't also hold data.
pub fn Machine.load(edit self, name: Str, address: Int, code: [u8], spare: Size = 0)
    fails LoadError | MapError {
  spec was = old self
  spec asked = Room { address, size: code.size + spare }

  claim succeeds
    == (was.stage is :idle
      and was.memory.has_room(address, asked.size)
      and (every at in address..address + asked.size { not was.is_data(at) })
      and was.room_of(:base, name) is none
      and every other: Text { are_apart(was.room_of(:base, other), asked) })

  claim if succeeds {
    every view: View, other: Text {
      @room_of(view, other) == if other == name { asked } else { was.room_of(view, other) }
    }
  }

  claim if succeeds {
    every view: View, at: Int {
      if asked.has(at) {
        @byte(view, at) == (code.get(at - address) else 0)
      } else {
        @byte(view, at) == was.memory.byte_once_mapped(address, address + asked.size, view, at)
      }
    }
  }

  // The harm that loading could do: no routine that's already there has a byte change.
  claim every view: View, other: Text, at: Int {
    if was.is_in(view, other, at) { @byte(view, at) == was.byte(view, at) }
  }

  if @stage is not :idle { fail LoadError.update_in_progress }
  room = Room { address, size: code.size + spare }
  @memory.check_range(address, room.size)
  if @layout.base.named(name) is not none { fail LoadError.name_taken }
  if @layout.base.overlapping(room) is some(id) {
    fail LoadError.overlaps(@layout.base.get(id).name)
  }

  @memory.check_no_data(address, room.size)

  // Data comes in whole pages, so the rest of the room's pages have none either.
  prove every at: Int {
    if room.touches_page_of(at) { not @memory.is_data(at) }
  } by {
    touched_page_is_not_data(@memory, room, at)
  }

  @memory.load_code(address, code, room.size)
  @layout.add(name, room)
}

// Marks `size` addresses as firmware, for as long as the machine lasts. From each task's next
// checkpoint on, a frame there doesn't hold it. The range needn't be mapped, or inside the machine.
//
// A mark makes no difference at an address that a routine has in either view.
pub fn Machine.mark_firmware(edit self, address: Int, size: Int) fails MarkError {
  claim succeeds == (size >= 1 and address >= 0)
  claim if succeeds {
    every at: Int {
      @is_marked(at) == ((old self).is_marked(at) or address <= at < address + size)
    }
  }

  // It changes nothing else: no page, no routine, and no task's view or reason.
  claim identical(self, Machine { ..old self, marks: @marks })
  claim never panics

  @marks.add(address, size)
}

// Returns the address and the room that a routine has in a view, or none if it isn't there. To find
// one for a task, use `room_seen_by`.
pub fn Machine.room_of(self, view: View, name: Str) -> Room? { @layout.room(view, name) }

// Returns the name of the routine whose room has an address in a view, if there is one.
pub fn Machine.routine_at(self, view: View, address: Int) -> Text? {
  claim if result is some(name) { @is_in(view, name, address) }
  claim every name: Text {
    if @is_in(view, name, address) { result == name }
  }

  try @layout.name_at(view, address)
}

// Returns the address and the room that a routine has in the code that a task reads, or none if it
// isn't there. The answer holds until the task switches or exits, or a routine is loaded.
pub fn Machine.room_seen_by(self, task: TaskId, name: Str) -> Room? fails NoSuchTask {
  claim succeeds == @is_alive(task)
  claim if succeeds { result == @seen_room(task, name) }

  @room_of(@view(task) else fail NoSuchTask {}, name)
}

// Returns the name of the routine that has an address in the code that a task reads, if there is
// one. The answer holds for as long as those of `room_seen_by` do.
pub fn Machine.routine_seen_by(self, task: TaskId, address: Int) -> Text? fails NoSuchTask {
  claim succeeds == @is_alive(task)
  claim if succeeds {
    every name: Text {
      (result == name) == (@seen_room(task, name) is some(room) and room.has(address))
    }
  }

  @routine_at(@view(task) else fail NoSuchTask {}, address)
}

// How many pages are allocated, counting both copies of a patched one. It walks the page table.
pub fn Machine.pages_in_use(self) -> Int {
  claim result == @memory.frame_count()

  @memory.pages_in_use()
}

// Adds a task whose stack is empty, so during an update it starts in the view that the others are
// moving to. The name is only for reports, and needn't be unique.
pub fn Machine.spawn(edit self, name: Str) -> TaskId {
  claim not (old self).is_alive(result) and @name_of(result) == name
  claim @view(result) == if @stage is :trial | :confirmed { View.patched } else { View.base }
  claim every other: TaskId { other == result or @view(other) == (old self).view(other) }
  claim @holdout_count() == (old self).holdout_count()

  @tasks.add(name)
}

pub fn Machine.exit(edit self, task: TaskId) fails NoSuchTask {
  claim succeeds == (old self).is_alive(task)
  claim if succeeds { @has_exited(task) and not @is_alive(task) }
  claim every other: TaskId { other == task or @view(other) == (old self).view(other) }

  @tasks.remove(task)
}

// Returns the view that a task sees, or none if it has exited. That name only holds until the
// update is finished, when the task's view becomes the base.
pub inline fn Machine.view(self, task: TaskId) -> View? {
  if try @tasks.side(task) == @base_side { :base } else { :patched }
}

// Fills `into` with the code or data that a task sees from `address` on.
pub inline fn Machine.read(self, task: TaskId, address: Int, edit into: [u8])
    fails Fault | NoSuchTask {
  claim succeeds == @can_read(task, address, into.size)
  claim if succeeds { @sees(task, address, into) } else { into == old into }
  claim if fails Fault(fault) { @meets_fault(task, fault, :reading, address) }
  claim if fails NoSuchTask(_) { not @is_alive(task) }
  claim never panics

  @memory.read(@view(task) else fail NoSuchTask {}, address, edit into)
}

// Writes data, which every task sees at once. After a fault, nothing has been written.
pub inline fn Machine.write(edit self, task: TaskId, address: Int, bytes: [u8])
    fails Fault | NoSuchTask {
  claim succeeds == (old self).can_write(task, address, bytes.size)
  claim if succeeds { @memory.is_after_write(old @memory, address, bytes) }
  claim if fails Fault(fault) { @meets_fault(task, fault, :writing, address) }
  claim if fails NoSuchTask(_) { not @is_alive(task) }
  claim never panics

  view = @view(task) else fail NoSuchTask {}
  @memory.write(view, address, bytes)
}

// Reads through a view without being a task, as a supervisor or a debugger does.
pub fn Machine.inspect(self, view: View, address: Int, edit into: [u8]) fails Fault {
  claim succeeds == every at in address..address + into.size { @byte(view, at) is not none }
  claim if succeeds {
    every i in 0..into.size { @byte(view, address + i) == into[i] }
  } else {
    into == old into
  }

  claim if fails Fault(fault) { @memory.is_first_fault(fault, view, :reading, address) }
  claim never panics

  @memory.read(view, address, edit into)
}

// These read and write one number. It's little-endian, and needn't be aligned.

pub fn Machine.read_u8(self, task: TaskId, address: Int) -> u8 fails Fault | NoSuchTask {
  claim succeeds == @can_read(task, address, 1)
  claim if succeeds { @sees(task, address, [result]) }
  claim if fails Fault(fault) { @meets_fault(task, fault, :reading, address) }
  claim if fails NoSuchTask(_) { not @is_alive(task) }
  claim never panics

  var bytes = [u8(0); 1]
  @read(task, address, edit bytes)
  bytes[0]
}

pub fn Machine.read_u32(self, task: TaskId, address: Int) -> u32 fails Fault | NoSuchTask {
  claim succeeds == @can_read(task, address, 4)
  claim if succeeds { @sees(task, address, result.le_bytes()) }
  claim if fails Fault(fault) { @meets_fault(task, fault, :reading, address) }
  claim if fails NoSuchTask(_) { not @is_alive(task) }
  claim never panics

  var bytes = [u8(0); 4]
  @read(task, address, edit bytes)
  bytes.load_le32(0)
}

pub fn Machine.read_u64(self, task: TaskId, address: Int) -> u64 fails Fault | NoSuchTask {
  claim succeeds == @can_read(task, address, 8)
  claim if succeeds { @sees(task, address, result.le_bytes()) }
  claim if fails Fault(fault) { @meets_fault(task, fault, :reading, address) }
  claim if fails NoSuchTask(_) { not @is_alive(task) }
  claim never panics

  var bytes = [u8(0); 8]
  @read(task, address, edit bytes)
  bytes.load_le64(0)
}

pub fn Machine.write_u8(edit self, task: TaskId, address: Int, value: u8) fails Fault | NoSuchTask {
  claim succeeds == (old self).can_write(task, address, 1)
  claim if succeeds { @memory.is_after_write(old @memory, address, [value]) }
  claim if fails Fault(fault) { @meets_fault(task, fault, :writing, address) }
  claim if fails NoSuchTask(_) { not @is_alive(task) }
  claim never panics

  @write(task, address, [value])
}

pub fn Machine.write_u32(edit self, task: TaskId, address: Int, value: u32)
    fails Fault | NoSuchTask {
  claim succeeds == (old self).can_write(task, address, 4)
  claim if succeeds {
    @memory.is_after_write(old @memory, address, value.le_bytes())
  }

  claim if fails Fault(fault) { @meets_fault(task, fault, :writing, address) }
  claim if fails NoSuchTask(_) { not @is_alive(task) }
  claim never panics

  @write(task, address, value.le_bytes())
}

pub fn Machine.write_u64(edit self, task: TaskId, address: Int, value: u64)
    fails Fault | NoSuchTask {
  claim succeeds == (old self).can_write(task, address, 8)
  claim if succeeds {
    @memory.is_after_write(old @memory, address, value.le_bytes())
  }

  claim if fails Fault(fault) { @meets_fault(task, fault, :writing, address) }
  claim if fails NoSuchTask(_) { not @is_alive(task) }
  claim never panics

  @write(task, address, value.le_bytes())
}
