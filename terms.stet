// The terms that the machine's claims are written in. They're defined by the bytes that tasks see,
// and not by the machine's own record of what changed.

part of livepatch

// What a view has at an address, or none if that isn't mapped.
pub spec fn Machine.byte(self, view: View, address: Int) -> u8? { @memory.byte(view, address) }

// The same, for the view that a task is in.
pub spec fn Machine.seen(self, task: TaskId, address: Int) -> u8? {
  if @view(task) is some(view) { @byte(view, address) } else { none }
}

// Whether a task sees `bytes` from `address` on.
pub spec fn Machine.sees(self, task: TaskId, address: Int, bytes: [u8]) -> Bool {
  every i in 0..bytes.size { @seen(task, address + i) == bytes[i] }
}

pub spec fn Machine.is_data(self, address: Int) -> Bool { @memory.is_data(address) }

pub spec fn Machine.can_read(self, task: TaskId, address: Int, size: Int) -> Bool {
  @is_alive(task) and every at in address..address + size { @seen(task, at) is not none }
}

pub spec fn Machine.can_write(self, task: TaskId, address: Int, size: Int) -> Bool {
  @is_alive(task) and every at in address..address + size { @is_data(at) }
}

// Whether a fault is the first that a task meets from `start` on, in the view that it's in.
spec fn Machine.meets_fault(self, task: TaskId, fault: Fault, access: Access, start: Int) -> Bool {
  @view(task) is some(view) and @memory.is_first_fault(fault, view, access, start)
}

pub spec fn Machine.is_alive(self, task: TaskId) -> Bool { @view(task) is not none }

// Unlike `not is_alive`, it's false for an id that `spawn` has yet to return.
pub spec fn Machine.has_exited(self, task: TaskId) -> Bool { @tasks.has_exited(task) }

// Whether an address is in the room that a routine has in a view.
pub spec fn Machine.is_in(self, view: View, name: Str, address: Int) -> Bool {
  @layout.is_in(view, name, address)
}

// Whether a routine is in just one view, or its address, its room or its bytes differ.
pub spec fn Machine.is_changed(self, name: Str) -> Bool {
  @room_of(:base, name) != @room_of(:patched, name) or any address: Int {
    @is_in(:base, name, address) and not @memory.views_agree(address)
  }
}

spec fn Machine.is_in_unchanged_routine(self, view: View, address: Int) -> Bool {
  any name: Text { @is_in(view, name, address) and not @is_changed(name) }
}

// Whether every frame of a task's stack is in a routine that's the same in both views.
pub spec fn Machine.is_clear(self, task: TaskId, pc: Int, return_addresses: [Int]) -> Bool {
  @view(task) is some(view)
    and @is_in_unchanged_routine(view, pc)
    and every address in return_addresses { @is_in_unchanged_routine(view, address - 1) }
}

// Whether a task is in the view that the update is leaving.
pub spec fn Machine.is_holdout(self, task: TaskId) -> Bool {
  match @stage {
    :idle => false
    :trial | :confirmed => @view(task) == :base
    :rolling_back => @view(task) == :patched
  }
}

// Whether each change names a different routine, and has no more code than that has room for.
spec fn Machine.fits(self, patch: [Change]) -> Bool {
  every i, change in patch {
    @room_of(:base, change.routine) is some(room)
      and change.code.size <= room.size
      and every j in 0..i { patch[j].routine != change.routine }
  }
}

// Whether the patched view has a change's code, and then zeros, where its routine is.
pub spec fn Machine.shows(self, change: Change) -> Bool {
  @room_of(:patched, change.routine) is some(room)
    and @memory.holds(:patched, room.address, change.code, room.size)
}

// Whether an address is in one of the routines that a patch names.
pub spec fn Machine.is_listed(self, patch: [Change], address: Int) -> Bool {
  any change in patch { @is_in(:base, change.routine, address) }
}

// A task's name, or none if it isn't alive.
pub spec fn Machine.name_of(self, task: TaskId) -> Text? { @tasks.name(task) }

// The reason that `holdouts` gives for a task. The claims of the other calls say what that is.
pub spec fn Machine.reason_for(self, task: TaskId) -> Reason {
  view = @view(task) else return :no_checkpoint
  @reason(view, @tasks.blocker(task))
}

// Whether a task's reason is true of a stack, as its own view has the routines, and is about the
// outermost frame that isn't clear.
pub spec fn Machine.explains(self, task: TaskId, pc: Int, return_addresses: [Int]) -> Bool {
  view = @view(task) else return false
  reason = @reason_for(task)
  (any depth, address in return_addresses {
    @is_true_of(view, reason, address, address - 1)
      and every outer in 0..depth { @is_in_unchanged_routine(view, return_addresses[outer] - 1) }
  })
    or (@is_true_of(view, reason, pc, pc)
      and every address in return_addresses { @is_in_unchanged_routine(view, address - 1) })
}

// Whether a reason is true of one frame, which was reported as `reported` and is executing `at`.
spec fn Machine.is_true_of(self, view: View, reason: Reason, reported: Int, at: Int) -> Bool {
  match reason {
    :no_checkpoint => false
    :inside(name, address) => address == reported and @is_in(view, name, at) and @is_changed(name)
    :unknown_address(address) => address == reported
      and every name: Text { not @is_in(view, name, at) }
  }
}
