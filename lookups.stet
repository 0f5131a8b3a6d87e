// Finding a routine by its name or by an address, for a view or for a task.

part of livepatch

// Returns the address and the room that a routine has in a view, or none if it isn't there. To find
// one for a task, use `room_seen_by`.
pub fn Machine.room_of(self, view: View, name: Str) -> Room? { @layout.room(view, name) }

// Returns the name of the routine whose room has an address in a view, if there is one.
pub fn Machine.routine_at(self, view: View, address: Int) -> Text? {
  claim if result is some(name) { @is_in(view, name, address) }
  claim every name: Text {
    if @is_in(view, name, address) { result == name }
  }

  try @layout.name_at(view, address)
}

// Returns the address and the room that a routine has in the code that a task reads, or none if it
// isn't there. The answer holds until the task switches or exits, or a routine is loaded.
pub fn Machine.room_seen_by(self, task: TaskId, name: Str) -> Room? fails NoSuchTask {
  claim succeeds == @is_alive(task)
  claim if succeeds { result == @seen_room(task, name) }

  @room_of(@view(task) else fail NoSuchTask {}, name)
}

// Returns the name of the routine that has an address in the code that a task reads, if there is
// one. The answer holds for as long as those of `room_seen_by` do.
pub fn Machine.routine_seen_by(self, task: TaskId, address: Int) -> Text? fails NoSuchTask {
  claim succeeds == @is_alive(task)
  claim if succeeds {
    every name: Text {
      (result == name) == (@seen_room(task, name) is some(room) and room.has(address))
    }
  }

  @routine_at(@view(task) else fail NoSuchTask {}, address)
}
