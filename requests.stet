// The private form that `begin` and `begin_entries` both put a patch in, and the terms for saying
// which requests are accepted and what they do.

part of livepatch

// A change or an entry, in a form that borrows its code.
data Request { name: Str, action: Action, code: [u8] }

type Action = change | add(Room) | move(Room) | remove

fn Change.request(self) -> Request { Request { name: @routine, action: :change, code: @code } }

fn Placement.room(self) -> Room { Room { address: @address, size: @code.size + @spare } }

fn Entry.request(self) -> Request {
  match self {
    :change(change) => change.request()
    :add(new) => Request { name: new.routine, action: :add(new.room()), code: new.code }
    :move(new) => Request { name: new.routine, action: :move(new.room()), code: new.code }
    :remove(name) => Request { name, action: :remove, code: [] }
  }
}

// The room that a request asks for its routine.
spec fn Machine.room_asked(self, request: Request) -> Room? {
  match request.action {
    :change => @room_of(:base, request.name)
    :add(room) | :move(room) => room
    :remove => none
  }
}

// Whether a request would be right by itself, if there were no other routines in the way.
spec fn Machine.allows(self, request: Request) -> Bool {
  (@room_of(:base, request.name) is none) == (request.action is :add(_))
    and if @room_asked(request) is some(room) {
      can_hold_code(@memory, room)
        and if request.action is :change { request.code.size <= room.size }
    }
}

// Whether a room has at least a byte, is inside the machine, and touches no data.
spec fn can_hold_code(pages: Memory, room: Room) -> Bool {
  pages.has_room(room.address, room.size)
    and every at in room.address..room.address + room.size { not pages.is_data(at) }
}

// Whether each request is right by itself, and names a different routine.
spec fn Machine.allows_each(self, patch: [Request]) -> Bool {
  every i, request in patch {
    @allows(request) and every j in 0..i { patch[j].name != request.name }
  }
}

// The room that a routine would have after a patch.
spec fn Machine.room_after(self, patch: [Request], name: Str) -> Room? {
  if patch.find_where(request => request.name == name) is some(i) {
    @room_asked(patch[i])
  } else {
    @room_of(:base, name)
  }
}

// Whether a request would leave its routine with the same address, room and bytes.
spec fn Machine.has_already(self, request: Request) -> Bool {
  @room_asked(request) is some(room)
    and @room_of(:base, request.name) == room
    and @memory.holds(:base, room.address, request.code, room.size)
}

// Whether a patch can begin.
spec fn Machine.accepts(self, patch: [Request]) -> Bool {
  @stage is :idle
    and @allows_each(patch)
    and (every one: Text, other: Text {
      one == other or are_apart(@room_after(patch, one), @room_after(patch, other))
    })
    and any request in patch { not @has_already(request) }
}

// Whether the patched view has the rooms and the code that a patch asks for, and every routine that
// it doesn't name is as the base view has it.
spec fn Machine.carries_out(self, patch: [Request]) -> Bool {
  (every request in patch {
    @room_of(:patched, request.name) == @room_asked(request)
      and if @room_asked(request) is some(room) {
        @memory.holds(:patched, room.address, request.code, room.size)
      }
  })
    and every name: Text {
      not @is_changed(name) or any request in patch { request.name == name }
    }
}
