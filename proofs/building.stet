// Why erasing the old rooms and filling the new ones leaves the patched view with just the pages
// and bytes that it should have.

part of livepatch

// Whether all but the patched view's code is as it was.
spec fn keeps_base(pages: Memory, before: Memory) -> Bool {
  pages.page_count() == before.page_count() and every at: Int {
    pages.byte(:base, at) == before.byte(:base, at) and pages.is_data(at) == before.is_data(at)
  }
}

// Whether the steps are what separates a layout's two views.
spec fn lead_to(steps: [Step], rooms: Layout) -> Bool {
  has_distinct_names(steps)
    and (every step in steps {
      step.from == rooms.room(:base, step.name) and step.to == rooms.room(:patched, step.name)
    })
    and every name: Text {
      rooms.stays(name) or any step in steps { step.name == name }
    }
}

// Whether the patched view has the routines that stay where they are, and nothing else.
spec fn has_only_staying(pages: Memory, rooms: Layout) -> Bool {
  (every name: Text, at: Int {
    if rooms.stays(name) and rooms.is_in(:base, name, at) { pages.views_agree(at) }
  })
    and (every name: Text, at: Int {
      if rooms.stays(name) and rooms.touches_page_of(:base, name, at) {
        pages.byte(:patched, at) is not none
      }
    })
    and (every at: Int {
      if pages.byte(:patched, at) is not none and not pages.is_data(at) {
        any name: Text { rooms.stays(name) and rooms.touches_page_of(:base, name, at) }
      }
    })
    and every at: Int {
      if pages.byte(:patched, at) is some(byte) and byte != 0 and not pages.is_data(at) {
        any name: Text { rooms.stays(name) and rooms.is_in(:base, name, at) }
      }
    }
}

// Whether each step's new room has its code, and all else is as it was, but for the rest of a page
// that had to be mapped.
spec fn is_filled(steps: [Step], pages: Memory, before: Memory) -> Bool {
  keeps_base(pages, before)
    and (every step in steps {
      if step.to is some(room) { pages.holds(:patched, room.address, step.code, room.size) }
    })
    and every at: Int {
      (any step in steps { step.to is some(room) and room.has(at) })
        or pages.byte(:patched, at)
          == if before.byte(:patched, at) is none
              and any step in steps { step.to is some(room) and room.touches_page_of(at) } {
                0
              } else {
                before.byte(:patched, at)
              }
    }
}

// Whether the patched view has each step's code, and every other routine's bytes are the same.
spec fn has_just_the_code_of(steps: [Step], rooms: Layout, pages: Memory) -> Bool {
  (every step in steps {
    if step.to is some(room) { pages.holds(:patched, room.address, step.code, room.size) }
  })
    and every name: Text, at: Int {
      if rooms.is_in(:base, name, at) {
        pages.views_agree(at) or any step in steps { step.name == name }
      }
    }
}

proof fn touched_page_is_not_data(pages: Memory, room: Room, at: Int) {
  require can_hold_code(pages, room) and room.touches_page_of(at)
  claim not pages.is_data(at)
}

proof fn filling_maps_routines(steps: [Step], rooms: Layout, before: Memory, pages: Memory) {
  require lead_to(steps, rooms) and has_sound_rooms(steps, before)
  require maps_its_routines(before, rooms, :base) and has_only_staying(before, rooms)
  require is_filled(steps, pages, before)
  claim maps_its_routines(pages, rooms, :patched)
  claim has_just_the_code_of(steps, rooms, pages)

  prove every step in steps {
    every at: Int {
      if step.to is some(room) and room.touches_page_of(at) { not before.is_data(at) }
    }
  } by {
    if step.to is some(room) { touched_page_is_not_data(before, room, at) }
  }

  prove every name: Text, at: Int {
    if rooms.touches_page_of(:patched, name, at) {
      pages.byte(:patched, at) is not none and not pages.is_data(at)
    }
  }

  prove every step in steps {
    every at: Int {
      if step.to is some(room) and room.has(at) {
        rooms.is_in(:patched, step.name, at) and rooms.touches_page_of(:patched, step.name, at)
      }
    }
  }

  prove every name: Text, at: Int {
    if rooms.is_in(:base, name, at) and (every step in steps { step.name != name }) {
      pages.views_agree(at)
    }
  } by {
    // A routine that no step names wasn't erased.
    prove rooms.stays(name) and before.views_agree(at)

    // Nor was it overwritten, since no new room overlaps it.
    prove every step in steps {
      are_apart(rooms.room(:patched, name), rooms.room(:patched, step.name))
    }
  }
}
