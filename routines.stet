// The symbol table: which routine each code address belongs to.

import ./memory { page_size }
import ./rooms { Room, ValidRoom, are_apart }

pub data Routine { name: Text, room: ValidRoom }

// An entry in a page's index. It has a routine's bounds worked out, so that a checkpoint's search
// stays inside one short list and has nothing to add up.
data Span { start: Size, end: Size, id: Size }

// A routine's id is its position in `all`. Once it's removed, a later one takes that position.
pub type Routines {
  pub readonly all: List<Routine?> = [],
  vacant: List<Size> = [],
  by_name: Map<Text, Size> = Map(),
  // For each page, the routines that touch it, in the order of their addresses. A page has room for
  // only so many, so a lookup takes no longer in a larger program.
  by_page: List<List<Span>> = [],
}
  claim every slot in @all {
    if slot is some(routine) {
      routine.room.address + routine.room.size <= @by_page.size * page_size
    }
  }

  claim every name, id in @by_name {
    id < @all.size and @all[id] is some(routine) and routine.name == name
  }

  claim every id, slot in @all {
    if slot is some(routine) { @by_name.get(routine.name) == id }
  }

  claim every page, spans in @by_page { is_index_of(spans, page, @all) }
  // No two routines share an address.
  claim every i, a in @all {
    every j, b in @all {
      if i != j and a is some(one) and b is some(other) { one.room.is_apart_from(other.room) }
    }
  }

  claim every id in @vacant { id < @all.size and @all[id] is none }
  claim every i in 0..@vacant.size {
    every j in 0..i { @vacant[i] != @vacant[j] }
  }

// Whether `spans` has, in order, just the routines that touch the page.
spec fn is_index_of(spans: [Span], page: Int, all: [Routine?]) -> Bool {
  (every span in spans {
    span.id < all.size
      and all[span.id] is some(routine)
      and span.start == routine.room.address
      and span.end == routine.room.address + routine.room.size
      and routine.room.touches_page_of(page * page_size)
  })
    and (every i in 0..spans.size {
      every j in 0..i { spans[j].end <= spans[i].start }
    })
    and every id, slot in all {
      if slot is some(routine) and routine.room.touches_page_of(page * page_size) {
        any span in spans { span.id == id }
      }
    }
}

pub fn Routines.new() -> Routines {
  claim every name: Text { result.room(name) is none }

  Routines {}
}

// The id has to be that of a routine that's still there.
pub inline fn Routines.get(self, id: Size) -> read Routine {
  @all[id] else panic("the routine hasn't been removed")
}

pub fn Routines.named(self, name: Str) -> Size? {
  claim if result is some(id) {
    id < @all.size and @all[id] is some(routine) and routine.name == name
  }

  claim every id, slot in @all {
    if slot is some(routine) and routine.name == name { result == id }
  }

  @by_name.get(name)
}

pub fn Routines.room(self, name: Str) -> Room? { @get(try @named(name)).room }

// Returns the id of the routine that has this address.
pub fn Routines.at(self, address: Int) -> Size? {
  claim if result is some(id) {
    id < @all.size and @all[id] is some(routine) and routine.room.has(address)
  }

  claim every id, slot in @all {
    if slot is some(routine) and routine.room.has(address) { result == id }
  }

  if address < 0 { return none }
  spans = try @by_page.get(address / page_size)
  span = try spans.get(first_ending_after(spans, address))
  if span.start <= address { span.id } else { none }
}

// Returns the id of the first routine that has any of a room's addresses.
pub fn Routines.overlapping(self, room: ValidRoom) -> Size? {
  claim if result is some(id) {
    id < @all.size and @all[id] is some(routine) and not routine.room.is_apart_from(room)
  }

  claim every slot in @all {
    if slot is some(routine) and not routine.room.is_apart_from(room) {
      result is some(id) and @all[id] is some(first) and first.room.address <= routine.room.address
    }
  }

  for page in room.first_page()..min(room.end_page(), @by_page.size) {
    invariant every slot in @all {
      if slot is some(routine) {
        routine.room.is_apart_from(room)
          or page * page_size <= max(routine.room.address, room.address)
      }
    }

    spans = @by_page[page]
    if spans.get(first_ending_after(spans, room.address)) is some(span)
        and span.start < room.end() {
      return span.id
    }
  }

  none
}

// The routine's name and addresses have to be free.
pub fn Routines.add(edit self, name: Str, room: ValidRoom) {
  proved require @named(name) is none
  proved require every other: Text { are_apart(@room(other), room) }
  claim @room(name) == room
  claim every other: Text { other == name or @room(other) == (old self).room(other) }

  id = @vacant.pop() else {
    @all.push(none)
    @all.size - 1
  }

  routine = Routine { name, room }
  added = Span { start: room.address, end: room.end(), id }
  spec after = @all.with_item_at(id, routine)
  @by_page.grow_to(room.end_page(), [])
  prove every slot in @all {
    if slot is some(other) { other.room.is_apart_from(room) }
  }

  prove every number, spans in @by_page { is_index_of(spans, number, @all) }
  spec before = @by_page
  for page in room.first_page()..room.end_page() {
    invariant @by_page.size == before.size
    invariant every number, spans in @by_page {
      if room.first_page() <= number < page {
        is_index_of(spans, number, after)
      } else {
        spans == before[number]
      }
    }

    edit spans = @by_page[page]
    position = first_ending_after(spans, room.address)
    proof inserting_keeps_index(spans, page, @all, added, routine, position)
    spans.insert(position, added)
  }

  @by_name[name] = id
  @all[id] = routine
}

proof fn inserting_keeps_index(
  spans: [Span],
  page: Int,
  all: [Routine?],
  added: Span,
  new: Routine,
  position: Int,
) {
  require is_index_of(spans, page, all) and added.id < all.size and all[added.id] is none
  require new.room.touches_page_of(page * page_size)
  require every slot in all {
    if slot is some(other) { other.room.is_apart_from(new.room) }
  }

  require 0 <= position <= spans.size
  require every i, span in spans { (span.end <= new.room.address) == (i < position) }

  require added.start == new.room.address and added.end == new.room.address + new.room.size
  claim is_index_of(
    spans[..position] + [added] + spans[position..],
    page,
    all.with_item_at(added.id, new),
  )
}

// Frees a routine's name, id and addresses. It does nothing if no routine has that name.
pub fn Routines.remove(edit self, name: Str) {
  claim @room(name) is none
  claim every other: Text { other == name or @room(other) == (old self).room(other) }

  id = @by_name.swap_remove(name) else return
  Routine { room, .. } = @all[id].take() else panic("each name has a routine")
  for page in room.first_page()..room.end_page() {
    edit spans = @by_page[page]
    _ = spans.remove(first_ending_after(spans, room.address))

    // Otherwise each page would keep room for the most routines that it ever had. A list grows by
    // doubling, so shrinking it at each power of two, and at 0, undoes just that.
    if (spans.size & (spans.size - 1)) == 0 { spans.shrink_to_fit() }
  }

  @vacant.push(id)
}

inline fn first_ending_after(spans: [Span], address: Int) -> Int {
  spans.partition_point(span => span.end <= address)
}
