// The symbol table: which routine each code address belongs to.

import ./memory { page_size }

// A routine has the addresses from `start` up to, but not including, `end`.
pub data Routine { name: Text, start: Size, end: Size }

// Where a routine is, and how many bytes it has room for, counting the spare ones.
pub data Room { address: Int, size: Int }

pub fn Routine.room(self) -> Room { Room { address: @start, size: @end - @start } }

// Whether a room has at least a byte, and no negative address.
pub spec fn Room.is_valid(self) -> Bool { 0 <= @address < @address + @size }

pub spec fn Room.has(self, at: Int) -> Bool { @address <= at < @address + @size }

pub spec fn Room.is_clear_of(self, start: Int, end: Int) -> Bool {
  @address + @size <= start or end <= @address
}

// A copy of a routine's bounds, so that a search stays inside one short list.
data Span { start: Size, end: Size, id: Size }

// A routine's id is its position in `all`. Once it's removed, a later one takes that position.
pub type Routines {
  pub readonly all: List<Routine?> = [],
  vacant: List<Size> = [],
  by_name: Map<Text, Size> = Map(),
  // For each page, the routines that touch it, in the order of their addresses. A page has room for
  // only so many, so a lookup takes no longer in a larger program.
  by_page: List<List<Span>> = [],
}
  claim every slot in @all {
    if slot is some(routine) { routine.start < routine.end <= @by_page.size * page_size }
  }

  claim every name, id in @by_name {
    id < @all.size and @all[id] is some(routine) and routine.name == name
  }

  claim every id, slot in @all {
    if slot is some(routine) { @by_name.get(routine.name) == id }
  }

  claim every page, spans in @by_page { is_index_of(spans, page, @all) }
  // No two routines share an address.
  claim every i, a in @all {
    every j, b in @all {
      if i != j and a is some(one) and b is some(other) { one.is_clear_of(other.start, other.end) }
    }
  }

  claim every id in @vacant { id < @all.size and @all[id] is none }
  claim every i in 0..@vacant.size {
    every j in 0..i { @vacant[i] != @vacant[j] }
  }

// Whether `spans` has, in order, just the routines that touch the page.
spec fn is_index_of(spans: [Span], page: Int, all: [Routine?]) -> Bool {
  (every span in spans {
    span.id < all.size
      and all[span.id] is some(routine)
      and span.start == routine.start
      and span.end == routine.end
      and routine.touches(page)
  })
    and (every i in 0..spans.size {
      every j in 0..i { spans[j].end <= spans[i].start }
    })
    and every id, slot in all {
      if slot is some(routine) and routine.touches(page) {
        any span in spans { span.id == id }
      }
    }
}

spec fn Routine.has(self, address: Int) -> Bool { @start <= address < @end }

spec fn Routine.is_clear_of(self, start: Int, end: Int) -> Bool { @end <= start or end <= @start }

spec fn Routine.touches(self, page: Int) -> Bool {
  not @is_clear_of(page * page_size, (page + 1) * page_size)
}

pub fn Routines.new() -> Routines {
  claim every name: Text { result.room(name) is none }

  Routines {}
}

// The id has to be that of a routine that's still there.
pub inline fn Routines.get(self, id: Size) -> read Routine {
  @all[id] else panic("the routine hasn't been removed")
}

pub fn Routines.named(self, name: Str) -> Size? {
  claim if result is some(id) {
    id < @all.size and @all[id] is some(routine) and routine.name == name
  }

  claim every id, slot in @all {
    if slot is some(routine) and routine.name == name { result == id }
  }

  @by_name.get(name)
}

pub fn Routines.room(self, name: Str) -> Room? { @get(try @named(name)).room() }

// Returns the id of the routine that has this address.
pub fn Routines.at(self, address: Int) -> Size? {
  claim if result is some(id) {
    id < @all.size and @all[id] is some(routine) and routine.has(address)
  }

  claim every id, slot in @all {
    if slot is some(routine) and routine.has(address) { result == id }
  }

  if address < 0 { return none }
  spans = try @by_page.get(address / page_size)
  span = try spans.get(first_ending_after(spans, address))
  if span.start <= address { span.id } else { none }
}

// Returns the id of the first routine that has any of the addresses from `start` up to `end`.
pub fn Routines.overlapping(self, start: Size, end: Size) -> Size? {
  require start < end
  claim if result is some(id) {
    id < @all.size and @all[id] is some(routine) and not routine.is_clear_of(start, end)
  }

  claim every slot in @all {
    if slot is some(routine) and not routine.is_clear_of(start, end) {
      result is some(id) and @all[id] is some(first) and first.start <= routine.start
    }
  }

  for page in start / page_size..min(end.ceil_div(page_size), @by_page.size) {
    invariant every slot in @all {
      if slot is some(routine) {
        routine.is_clear_of(start, end) or page * page_size <= max(routine.start, start)
      }
    }

    spans = @by_page[page]
    if spans.get(first_ending_after(spans, start)) is some(span) and span.start < end {
      return span.id
    }
  }

  none
}

// The routine's name and addresses have to be free.
pub fn Routines.add(edit self, name: Str, start: Size, end: Size) {
  require start < end
  proved require @named(name) is none
  proved require every other: Text {
    if @room(other) is some(room) { room.is_clear_of(start, end) }
  }

  claim @room(name) == Room { address: start, size: end - start }
  claim every other: Text { other == name or @room(other) == (old self).room(other) }

  id = @vacant.pop() else {
    @all.push(none)
    @all.size - 1
  }

  routine = Routine { name, start, end }
  spec after = @all.with_item_at(id, routine)
  end_page = end.ceil_div(page_size)
  @by_page.grow_to(end_page, [])
  prove every slot in @all {
    if slot is some(other) { other.is_clear_of(start, end) }
  }

  prove every number, spans in @by_page { is_index_of(spans, number, @all) }
  spec before = @by_page
  for page in start / page_size..end_page {
    invariant @by_page.size == before.size
    invariant every number, spans in @by_page {
      if start / page_size <= number < page {
        is_index_of(spans, number, after)
      } else {
        spans == before[number]
      }
    }

    edit spans = @by_page[page]
    position = first_ending_after(spans, start)
    proof inserting_keeps_index(spans, page, @all, id, routine, position)
    spans.insert(position, Span { start, end, id })
  }

  @by_name[name] = id
  @all[id] = routine
}

proof fn inserting_keeps_index(
  spans: [Span],
  page: Int,
  all: [Routine?],
  id: Size,
  new: Routine,
  position: Int,
) {
  require is_index_of(spans, page, all) and id < all.size and all[id] is none
  require new.start < new.end and new.touches(page)
  require every slot in all {
    if slot is some(other) {
      other.start < other.end and other.is_clear_of(new.start, new.end)
    }
  }

  require 0 <= position <= spans.size
  require every i, span in spans { (span.end <= new.start) == (i < position) }

  spec added = Span { start: new.start, end: new.end, id }
  claim is_index_of(
    spans[..position] + [added] + spans[position..],
    page,
    all.with_item_at(id, new),
  )
}

// Frees a routine's name, id and addresses. It does nothing if no routine has that name.
pub fn Routines.remove(edit self, name: Str) {
  claim @room(name) is none
  claim every other: Text { other == name or @room(other) == (old self).room(other) }

  id = @by_name.swap_remove(name) else return
  Routine { start, end, .. } = @all[id].take() else panic("each name has a routine")
  for page in start / page_size..end.ceil_div(page_size) {
    edit spans = @by_page[page]
    _ = spans.remove(first_ending_after(spans, start))

    // Otherwise each page would keep room for the most routines that it ever had. A list grows by
    // doubling, so shrinking it at each power of two, and at 0, undoes just that.
    if (spans.size & (spans.size - 1)) == 0 { spans.shrink_to_fit() }
  }

  @vacant.push(id)
}

inline fn first_ending_after(spans: [Span], address: Int) -> Int {
  spans.partition_point(span => span.end <= address)
}
