// Building the patched view's pages, from the steps of a patch that's been accepted.

part of livepatch

// Makes the patched view's pages match its layout. Every old room is erased before any new one is
// filled, so the order of the steps doesn't matter.
fn build_view(steps: [Step], rooms: Layout, edit pages: Memory) {
  proved require lead_to(steps, rooms) and has_sound_rooms(steps, pages)
  proved require maps_its_routines(pages, rooms, :base) and every at: Int { pages.views_agree(at) }
  claim keeps_base(pages, old pages) and pages.copies_only_changes()
  claim maps_its_routines(pages, rooms, :patched)
  claim has_just_the_code_of(steps, rooms, pages)

  unmap_vacated(steps, rooms, edit pages)
  erase_vacated(steps, edit pages)
  prove has_only_staying(pages, rooms)
  spec vacated = pages
  fill_rooms(steps, edit pages)
  proof filling_maps_routines(steps, rooms, vacated, pages)
  pages.share_equal_pages()
}

// The room that a step moves its routine out of, or removes it from.
fn Step.vacated(self) -> Room? {
  if @from == @to { none } else { @from }
}

// Takes each page out of the patched view that all of its routines have left.
fn unmap_vacated(steps: [Step], rooms: Layout, edit pages: Memory) {
  proved require every step in steps {
    if step.from is some(room) { room.is_valid() }
  }

  claim keeps_base(pages, old pages)
  claim every at: Int {
    pages.byte(:patched, at)
      == if (any step in steps { step.vacated() is some(room) and room.touches_page_of(at) })
          and not any name: Text { rooms.stays(name) and rooms.touches_page_of(:base, name, at) } {
            none
          } else {
            (old pages).byte(:patched, at)
          }
  }

  vacated = vacated_pages(steps)
  for page in vacated {
    invariant keeps_base(pages, old pages)
    invariant every at: Int {
      pages.byte(:patched, at)
        == if at >= 0
            and vacated.has(at / page_size)
            and not _rest.has(at / page_size)
            and not any name: Text {
              rooms.stays(name) and rooms.touches_page_of(:base, name, at)
            } {
              none
            } else {
              (old pages).byte(:patched, at)
            }
    }

    if not rooms.stays_on(page) { pages.unmap_patched(page) }
  }
}

fn vacated_pages(steps: [Step]) -> Set<Int> {
  proved require every step in steps {
    if step.from is some(room) { room.is_valid() }
  }

  claim every page: Int {
    result.has(page) == any step in steps {
      step.vacated() is some(room) and room.touches_page_of(page * page_size)
    }
  }

  var touched = Set<Int>()
  for step in steps {
    if step.vacated() is some(room) {
      for page in room.first_page()..room.end_page() { touched.add(page) }
    }
  }

  touched
}

fn erase_vacated(steps: [Step], edit pages: Memory) {
  proved require has_sound_rooms(steps, pages)
  claim keeps_base(pages, old pages)
  claim every at: Int {
    pages.byte(:patched, at)
      == if (old pages).byte(:patched, at) is not none
          and any step in steps { step.vacated() is some(room) and room.has(at) } {
            0
          } else {
            (old pages).byte(:patched, at)
          }
  }

  for step in steps {
    if step.vacated() is some(room) { pages.erase(room.address, room.size) }
  }
}

fn fill_rooms(steps: [Step], edit pages: Memory) {
  proved require has_sound_rooms(steps, pages)
  proved require every i in 0..steps.size {
    every j in 0..i { are_apart(steps[j].to, steps[i].to) }
  }

  claim is_filled(steps, pages, old pages)

  for step in steps {
    if step.to is some(room) { pages.patch_code(room.address, step.code, room.size) }
  }
}
