// The terms that the machine's public promises are written in. They're defined by the bytes that
// tasks see, and not by the machine's own record of what changed.

part of livepatch

// ---- Tasks.

pub spec fn Machine.is_alive(self, task: TaskId) -> Bool { @view(task) is not none }

// Unlike `not is_alive`, it's false for an id that `spawn` has yet to return.
pub spec fn Machine.has_exited(self, task: TaskId) -> Bool { @tasks.has_exited(task) }

// A task's name, or none if it isn't alive.
pub spec fn Machine.name_of(self, task: TaskId) -> Text? { @tasks.name(task) }

// Whether a task is in the view that the update is leaving.
pub spec fn Machine.is_holdout(self, task: TaskId) -> Bool {
  match @stage {
    :idle => false
    :trial | :confirmed => @view(task) == :base
    :rolling_back => @view(task) == :patched
  }
}

// ---- Memory, and what a task can do with it.

// What a view has at an address, or none if that isn't mapped.
pub spec fn Machine.byte(self, view: View, address: Int) -> u8? { @memory.byte(view, address) }

// The same, for the view that a task is in.
pub spec fn Machine.seen(self, task: TaskId, address: Int) -> u8? {
  if @view(task) is some(view) { @byte(view, address) } else { none }
}

// Whether a task sees `bytes` from `address` on.
pub spec fn Machine.sees(self, task: TaskId, address: Int, bytes: [u8]) -> Bool {
  every i in 0..bytes.size { @seen(task, address + i) == bytes[i] }
}

pub spec fn Machine.is_data(self, address: Int) -> Bool { @memory.is_data(address) }

pub spec fn Machine.can_read(self, task: TaskId, address: Int, size: Int) -> Bool {
  @is_alive(task) and every at in address..address + size { @seen(task, at) is not none }
}

pub spec fn Machine.can_write(self, task: TaskId, address: Int, size: Int) -> Bool {
  @is_alive(task) and every at in address..address + size { @is_data(at) }
}

// Whether a fault is the first that a task meets from `start` on, in the view that it's in.
spec fn Machine.meets_fault(self, task: TaskId, fault: Fault, access: Access, start: Int) -> Bool {
  @view(task) is some(view) and @memory.is_first_fault(fault, view, access, start)
}

// ---- Routines.

// The room that a routine has in the view that a task is in.
pub spec fn Machine.seen_room(self, task: TaskId, name: Str) -> Room? {
  if @view(task) is some(view) { @room_of(view, name) } else { none }
}

// Whether an address is in the room that a routine has in a view.
pub spec fn Machine.is_in(self, view: View, name: Str, address: Int) -> Bool {
  @layout.is_in(view, name, address)
}

// Whether a view has code on just the pages that its rooms touch, and zeros outside those rooms.
// Every room is on code pages, so no task can write to it.
spec fn maps_its_routines(pages: Memory, rooms: Layout, view: View) -> Bool {
  (every name: Text, at: Int {
    if rooms.touches_page_of(view, name, at) {
      pages.byte(view, at) is not none and not pages.is_data(at)
    }
  })
    and (every at: Int {
      if pages.byte(view, at) is not none and not pages.is_data(at) {
        any name: Text { rooms.touches_page_of(view, name, at) }
      }
    })
    and every at: Int {
      if pages.byte(view, at) is some(byte) and byte != 0 and not pages.is_data(at) {
        any name: Text { rooms.is_in(view, name, at) }
      }
    }
}

// Whether a routine is in just one view, or its address, its room or its bytes differ.
pub spec fn Machine.is_changed(self, name: Str) -> Bool { differs(@memory, @layout, name) }

spec fn differs(pages: Memory, rooms: Layout, name: Str) -> Bool {
  rooms.room(:base, name) != rooms.room(:patched, name) or any address: Int {
    rooms.is_in(:base, name, address) and not pages.views_agree(address)
  }
}

// Outside the changed routines, the views only differ where one has a zero and the other no page.
pub proof fn views_differ_only_in_changes(machine: Machine, at: Int) {
  claim (machine.byte(:base, at) else 0) == (machine.byte(:patched, at) else 0)
    or any view: View, name: Text { machine.is_in(view, name, at) and machine.is_changed(name) }
}

// ---- Patches.

// Whether each change names a different routine, and has no more code than that has room for.
spec fn Machine.fits(self, patch: [Change]) -> Bool {
  every i, change in patch {
    @room_of(:base, change.routine) is some(room)
      and change.code.size <= room.size
      and every j in 0..i { patch[j].routine != change.routine }
  }
}

// Whether the patched view has a change's code, and then zeros, where its routine is.
pub spec fn Machine.shows(self, change: Change) -> Bool {
  @room_of(:patched, change.routine) is some(room)
    and @memory.holds(:patched, room.address, change.code, room.size)
}

// Whether the views differ as an entry says that they should, in the routine that it names.
pub spec fn Machine.has_entry(self, entry: Entry) -> Bool {
  match entry {
    :change(change) =>
      @shows(change) and @room_of(:patched, change.routine) == @room_of(:base, change.routine)
    :add(new) => @has_placed(new) and @room_of(:base, new.routine) is none
    :move(new) => @has_placed(new) and @room_of(:base, new.routine) is not none
    :remove(name) => @room_of(:patched, name) is none and @room_of(:base, name) is not none
  }
}

spec fn Machine.has_placed(self, new: Placement) -> Bool {
  @room_of(:patched, new.routine) is some(room)
    and room.address == new.address
    and room.size == new.code.size + new.spare
    and @memory.holds(:patched, room.address, new.code, room.size)
}

// Whether an address is in one of the routines that a patch names.
pub spec fn Machine.is_listed(self, patch: [Change], address: Int) -> Bool {
  any change in patch { @is_in(:base, change.routine, address) }
}

// ---- Firmware.

// Whether an address is in a range that `mark_firmware` has accepted.
pub spec fn Machine.is_marked(self, address: Int) -> Bool { @marks.covers(address) }

// Whether an address is marked, and no routine has it in either view.
pub spec fn Machine.is_firmware(self, address: Int) -> Bool {
  @is_marked(address) and every view: View, name: Text { not @is_in(view, name, address) }
}

// ---- Stacks.

// Whether a stack has a frame that's executing at an address.
spec fn has_frame_at(pc: Int, return_addresses: [Int], at: Int) -> Bool {
  at == pc or any address in return_addresses { at == address - 1 }
}

spec fn Machine.is_in_unchanged_routine(self, view: View, address: Int) -> Bool {
  any name: Text { @is_in(view, name, address) and not @is_changed(name) }
}

// Whether a frame that's executing at an address is clear, and so lets its task switch.
spec fn Machine.is_clear_at(self, view: View, address: Int) -> Bool {
  @is_in_unchanged_routine(view, address) or @is_firmware(address)
}

// Whether every frame of a task's stack is clear.
pub spec fn Machine.is_clear(self, task: TaskId, pc: Int, return_addresses: [Int]) -> Bool {
  @view(task) is some(view)
    and @is_clear_at(view, pc)
    and every address in return_addresses { @is_clear_at(view, address - 1) }
}

// ---- Why a task is held.

// The reason that `holdouts` gives for a task. The claims of the other calls say what that is.
pub spec fn Machine.reason_for(self, task: TaskId) -> Reason {
  view = @view(task) else return :no_checkpoint
  reason_in(@layout, view, @tasks.blocker(task))
}

// Whether a reason is true of a stack in a view, and is about the outermost frame that isn't clear.
pub spec fn Machine.explains(
  self,
  view: View,
  reason: Reason,
  pc: Int,
  return_addresses: [Int],
) -> Bool {
  (any depth, address in return_addresses {
    @is_true_of(view, reason, address, address - 1)
      and every outer in 0..depth { @is_clear_at(view, return_addresses[outer] - 1) }
  })
    or (@is_true_of(view, reason, pc, pc)
      and every address in return_addresses { @is_clear_at(view, address - 1) })
}

// Whether a reason is true of one frame, which was reported as `reported` and is executing `at`.
spec fn Machine.is_true_of(self, view: View, reason: Reason, reported: Int, at: Int) -> Bool {
  match reason {
    :no_checkpoint => false
    :inside(name, address) => address == reported and @is_in(view, name, at) and @is_changed(name)
    :unknown_address(address) => address == reported
      and not @is_marked(at)
      and every name: Text { not @is_in(view, name, at) }
    :in_firmware(name, address) => address == reported
      and @is_marked(at)
      and every either: View, routine: Text {
        @is_in(either, routine, at) == (either != view and routine == name)
      }
  }
}
