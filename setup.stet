// What the supervisor puts in a machine: data pages, routines and marks.

part of livepatch

// Maps whole pages of zeros, which every task can read and write.
pub fn Machine.map_data(edit self, address: Int, size: Int) fails MapError {
  spec was = old self

  claim succeeds
    == (was.memory.has_room(address, size)
      and address % page_size == 0
      and size % page_size == 0
      and every at in address..address + size { was.memory.is_free(at) })
  claim if succeeds {
    every view: View, at: Int {
      if address <= at < address + size {
        @is_data(at) and @byte(view, at) == 0
      } else {
        @is_data(at) == was.is_data(at) and @byte(view, at) == was.byte(view, at)
      }
    }
  }

  @memory.map_data(address, size)
}

pub type LoadError = update_in_progress | name_taken | overlaps(Text)

LoadError is Shown {
  fn text(self) -> Text {
    match self {
      :update_in_progress => "a routine can't be loaded during an update"
      :name_taken => "a routine already has that name"
      :overlaps(name) => "the routine would overlap {name}"
    }
  }
}

// Puts a routine at `address`, followed by `spare` zeros that a patch can grow it into. The pages
// that it touches become code pages, which can't also hold data.
pub fn Machine.load(edit self, name: Str, address: Int, code: [u8], spare: Size = 0)
    fails LoadError | MapError {
  spec was = old self
  spec asked = Room { address, size: code.size + spare }

  claim succeeds
    == (was.stage is :idle
      and was.memory.has_room(address, asked.size)
      and (every at in address..address + asked.size { not was.is_data(at) })
      and was.room_of(:base, name) is none
      and every other: Text { are_apart(was.room_of(:base, other), asked) })

  claim if succeeds {
    every view: View, other: Text {
      @room_of(view, other) == if other == name { asked } else { was.room_of(view, other) }
    }
  }

  claim if succeeds {
    every view: View, at: Int {
      if asked.has(at) {
        @byte(view, at) == (code.get(at - address) else 0)
      } else {
        @byte(view, at) == was.memory.byte_once_mapped(address, address + asked.size, view, at)
      }
    }
  }

  // The harm that loading could do: no routine that's already there has a byte change.
  claim every view: View, other: Text, at: Int {
    if was.is_in(view, other, at) { @byte(view, at) == was.byte(view, at) }
  }

  if @stage is not :idle { fail LoadError.update_in_progress }
  room = Room { address, size: code.size + spare }
  @memory.check_range(address, room.size)
  if @layout.base.named(name) is not none { fail LoadError.name_taken }
  if @layout.base.overlapping(room) is some(id) {
    fail LoadError.overlaps(@layout.base.get(id).name)
  }

  @memory.check_no_data(address, room.size)

  // Data comes in whole pages, so the rest of the room's pages have none either.
  prove every at: Int {
    if room.touches_page_of(at) { not @memory.is_data(at) }
  } by {
    touched_page_is_not_data(@memory, room, at)
  }

  @memory.load_code(address, code, room.size)
  @layout.add(name, room)
}

// Marks `size` addresses as firmware, for as long as the machine lasts. From each task's next
// checkpoint on, a frame there doesn't hold it. The range needn't be mapped, or inside the machine.
//
// A mark makes no difference at an address that a routine has in either view.
pub fn Machine.mark_firmware(edit self, address: Int, size: Int) fails MarkError {
  claim succeeds == (size >= 1 and address >= 0)
  claim if succeeds {
    every at: Int {
      @is_marked(at) == ((old self).is_marked(at) or address <= at < address + size)
    }
  }

  // It changes nothing else: no page, no routine, and no task's view or reason.
  claim identical(self, Machine { ..old self, marks: @marks })
  claim never panics

  @marks.add(address, size)
}
