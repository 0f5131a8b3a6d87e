// The terms that the machine's claims are written in. They're defined by the bytes that tasks see,
// and not by the machine's own record of what changed.

part of livepatch

// What a view has at an address, or none if that isn't mapped.
pub spec fn Machine.byte(self, view: View, address: Int) -> u8? { @memory.byte(view, address) }

// The same, for the view that a task is in.
pub spec fn Machine.seen(self, task: TaskId, address: Int) -> u8? {
  if @view(task) is some(view) { @byte(view, address) } else { none }
}

// The room that a routine has in the view that a task is in.
pub spec fn Machine.seen_room(self, task: TaskId, name: Str) -> Room? {
  if @view(task) is some(view) { @room_of(view, name) } else { none }
}

// Whether a task sees `bytes` from `address` on.
pub spec fn Machine.sees(self, task: TaskId, address: Int, bytes: [u8]) -> Bool {
  every i in 0..bytes.size { @seen(task, address + i) == bytes[i] }
}

pub spec fn Machine.is_data(self, address: Int) -> Bool { @memory.is_data(address) }

pub spec fn Machine.can_read(self, task: TaskId, address: Int, size: Int) -> Bool {
  @is_alive(task) and every at in address..address + size { @seen(task, at) is not none }
}

pub spec fn Machine.can_write(self, task: TaskId, address: Int, size: Int) -> Bool {
  @is_alive(task) and every at in address..address + size { @is_data(at) }
}

// Whether a fault is the first that a task meets from `start` on, in the view that it's in.
spec fn Machine.meets_fault(self, task: TaskId, fault: Fault, access: Access, start: Int) -> Bool {
  @view(task) is some(view) and @memory.is_first_fault(fault, view, access, start)
}

pub spec fn Machine.is_alive(self, task: TaskId) -> Bool { @view(task) is not none }

// Unlike `not is_alive`, it's false for an id that `spawn` has yet to return.
pub spec fn Machine.has_exited(self, task: TaskId) -> Bool { @tasks.has_exited(task) }

// Whether an address is in the room that a routine has in a view.
pub spec fn Machine.is_in(self, view: View, name: Str, address: Int) -> Bool {
  @layout.is_in(view, name, address)
}

// Whether a view has code on just the pages that its rooms touch, and zeros outside those rooms.
// Every room is on code pages, so no task can write to it.
spec fn maps_its_routines(pages: Memory, rooms: Layout, view: View) -> Bool {
  (every name: Text, at: Int {
    if rooms.touches_page_of(view, name, at) {
      pages.byte(view, at) is not none and not pages.is_data(at)
    }
  })
    and (every at: Int {
      if pages.byte(view, at) is not none and not pages.is_data(at) {
        any name: Text { rooms.touches_page_of(view, name, at) }
      }
    })
    and every at: Int {
      if pages.byte(view, at) is some(byte) and byte != 0 and not pages.is_data(at) {
        any name: Text { rooms.is_in(view, name, at) }
      }
    }
}

// Whether a routine is in just one view, or its address, its room or its bytes differ.
pub spec fn Machine.is_changed(self, name: Str) -> Bool { differs(@memory, @layout, name) }

spec fn differs(pages: Memory, rooms: Layout, name: Str) -> Bool {
  rooms.room(:base, name) != rooms.room(:patched, name) or any address: Int {
    rooms.is_in(:base, name, address) and not pages.views_agree(address)
  }
}

// Outside the changed routines, the views only differ where one has a zero and the other no page.
pub proof fn views_differ_only_in_changes(machine: Machine, at: Int) {
  claim (machine.byte(:base, at) else 0) == (machine.byte(:patched, at) else 0)
    or any view: View, name: Text { machine.is_in(view, name, at) and machine.is_changed(name) }
}

spec fn Machine.is_in_unchanged_routine(self, view: View, address: Int) -> Bool {
  any name: Text { @is_in(view, name, address) and not @is_changed(name) }
}

// Whether an address is in a range that `mark_firmware` has accepted.
pub spec fn Machine.is_marked(self, address: Int) -> Bool { @marks.covers(address) }

// Whether an address is marked, and no routine has it in either view.
pub spec fn Machine.is_firmware(self, address: Int) -> Bool {
  @is_marked(address) and every view: View, name: Text { not @is_in(view, name, address) }
}

// Whether a frame that's executing at an address is clear, and so lets its task switch.
spec fn Machine.is_clear_at(self, view: View, address: Int) -> Bool {
  @is_in_unchanged_routine(view, address) or @is_firmware(address)
}

// Whether a stack has a frame that's executing at an address.
spec fn has_frame_at(pc: Int, return_addresses: [Int], at: Int) -> Bool {
  at == pc or any address in return_addresses { at == address - 1 }
}

// Whether every frame of a task's stack is clear.
pub spec fn Machine.is_clear(self, task: TaskId, pc: Int, return_addresses: [Int]) -> Bool {
  @view(task) is some(view)
    and @is_clear_at(view, pc)
    and every address in return_addresses { @is_clear_at(view, address - 1) }
}

// Whether a task is in the view that the update is leaving.
pub spec fn Machine.is_holdout(self, task: TaskId) -> Bool {
  match @stage {
    :idle => false
    :trial | :confirmed => @view(task) == :base
    :rolling_back => @view(task) == :patched
  }
}

// Whether each change names a different routine, and has no more code than that has room for.
spec fn Machine.fits(self, patch: [Change]) -> Bool {
  every i, change in patch {
    @room_of(:base, change.routine) is some(room)
      and change.code.size <= room.size
      and every j in 0..i { patch[j].routine != change.routine }
  }
}

// Whether the patched view has a change's code, and then zeros, where its routine is.
pub spec fn Machine.shows(self, change: Change) -> Bool {
  @room_of(:patched, change.routine) is some(room)
    and @memory.holds(:patched, room.address, change.code, room.size)
}

// Whether the views differ as an entry says that they should, in the routine that it names.
pub spec fn Machine.has_entry(self, entry: Entry) -> Bool {
  match entry {
    :change(change) =>
      @shows(change) and @room_of(:patched, change.routine) == @room_of(:base, change.routine)
    :add(new) => @has_placed(new) and @room_of(:base, new.routine) is none
    :move(new) => @has_placed(new) and @room_of(:base, new.routine) is not none
    :remove(name) => @room_of(:patched, name) is none and @room_of(:base, name) is not none
  }
}

spec fn Machine.has_placed(self, new: Placement) -> Bool {
  @room_of(:patched, new.routine) is some(room)
    and room.address == new.address
    and room.size == new.code.size + new.spare
    and @memory.holds(:patched, room.address, new.code, room.size)
}

// Whether an address is in one of the routines that a patch names.
pub spec fn Machine.is_listed(self, patch: [Change], address: Int) -> Bool {
  any change in patch { @is_in(:base, change.routine, address) }
}

// The room that a request asks for its routine.
spec fn Machine.room_asked(self, request: Request) -> Room? {
  match request.action {
    :change => @room_of(:base, request.name)
    :add(room) | :move(room) => room
    :remove => none
  }
}

// Whether a request would be right by itself, if there were no other routines in the way.
spec fn Machine.allows(self, request: Request) -> Bool {
  (@room_of(:base, request.name) is none) == (request.action is :add(_))
    and if @room_asked(request) is some(room) {
      can_hold_code(@memory, room)
        and if request.action is :change { request.code.size <= room.size }
    }
}

// Whether a room has at least a byte, is inside the machine, and touches no data.
spec fn can_hold_code(pages: Memory, room: Room) -> Bool {
  pages.has_room(room.address, room.size)
    and every at in room.address..room.address + room.size { not pages.is_data(at) }
}

// Whether each request is right by itself, and names a different routine.
spec fn Machine.allows_each(self, patch: [Request]) -> Bool {
  every i, request in patch {
    @allows(request) and every j in 0..i { patch[j].name != request.name }
  }
}

// The room that a routine would have after a patch.
spec fn Machine.room_after(self, patch: [Request], name: Str) -> Room? {
  if patch.find_where(request => request.name == name) is some(i) {
    @room_asked(patch[i])
  } else {
    @room_of(:base, name)
  }
}

// Whether a request would leave its routine with the same address, room and bytes.
spec fn Machine.has_already(self, request: Request) -> Bool {
  @room_asked(request) is some(room)
    and @room_of(:base, request.name) == room
    and @memory.holds(:base, room.address, request.code, room.size)
}

// Whether a patch can begin.
spec fn Machine.accepts(self, patch: [Request]) -> Bool {
  @stage is :idle
    and @allows_each(patch)
    and (every one: Text, other: Text {
      one == other or are_apart(@room_after(patch, one), @room_after(patch, other))
    })
    and any request in patch { not @has_already(request) }
}

// Whether the patched view has the rooms and the code that a patch asks for, and every routine that
// it doesn't name is as the base view has it.
spec fn Machine.carries_out(self, patch: [Request]) -> Bool {
  (every request in patch {
    @room_of(:patched, request.name) == @room_asked(request)
      and if @room_asked(request) is some(room) {
        @memory.holds(:patched, room.address, request.code, room.size)
      }
  })
    and every name: Text {
      not @is_changed(name) or any request in patch { request.name == name }
    }
}

// A task's name, or none if it isn't alive.
pub spec fn Machine.name_of(self, task: TaskId) -> Text? { @tasks.name(task) }

// The reason that `holdouts` gives for a task. The claims of the other calls say what that is.
pub spec fn Machine.reason_for(self, task: TaskId) -> Reason {
  view = @view(task) else return :no_checkpoint
  reason_in(@layout, view, @tasks.blocker(task))
}

// Whether a reason is true of a stack in a view, and is about the outermost frame that isn't clear.
pub spec fn Machine.explains(
  self,
  view: View,
  reason: Reason,
  pc: Int,
  return_addresses: [Int],
) -> Bool {
  (any depth, address in return_addresses {
    @is_true_of(view, reason, address, address - 1)
      and every outer in 0..depth { @is_clear_at(view, return_addresses[outer] - 1) }
  })
    or (@is_true_of(view, reason, pc, pc)
      and every address in return_addresses { @is_clear_at(view, address - 1) })
}

// Whether a reason is true of one frame, which was reported as `reported` and is executing `at`.
spec fn Machine.is_true_of(self, view: View, reason: Reason, reported: Int, at: Int) -> Bool {
  match reason {
    :no_checkpoint => false
    :inside(name, address) => address == reported and @is_in(view, name, at) and @is_changed(name)
    :unknown_address(address) => address == reported
      and not @is_marked(at)
      and every name: Text { not @is_in(view, name, at) }
    :in_firmware(name, address) => address == reported
      and @is_marked(at)
      and every either: View, routine: Text {
        @is_in(either, routine, at) == (either != view and routine == name)
      }
  }
}
