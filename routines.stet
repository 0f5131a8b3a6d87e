// The symbol table: which routine each code address belongs to. It's the same in both views.

import ./memory { page_size }

// A routine has the addresses from `start` up to, but not including, `end`.
pub data Routine { name: Text, start: Size, end: Size }

// A copy of a routine's bounds, so that a search stays inside one short list.
data Span { start: Size, end: Size, id: Size }

// A routine's id is its position in `all`.
pub type Routines {
  pub readonly all: List<Routine> = [],
  by_name: Map<Text, Size> = Map(),
  // For each page, the routines that touch it, in the order of their addresses. A page has room for
  // only so many, so a lookup takes no longer in a larger program.
  by_page: List<List<Span>> = [],
}
  claim every routine in @all { routine.start < routine.end <= @by_page.size * page_size }
  claim every name, id in @by_name { id < @all.size and @all[id].name == name }
  claim every id, routine in @all { @by_name.get(routine.name) == id }
  claim every page, spans in @by_page { is_index_of(spans, page, @all) }
  // No two routines share an address.
  claim every i, a in @all {
    every j, b in @all { i == j or a.end <= b.start or b.end <= a.start }
  }

// Whether `spans` has, in order, each routine that touches the page, and only real routines.
spec fn is_index_of(spans: [Span], page: Int, all: [Routine]) -> Bool {
  (every span in spans {
    span.id < all.size and span.start == all[span.id].start and span.end == all[span.id].end
  })
    and (every i in 0..spans.size {
      every j in 0..i { spans[j].end <= spans[i].start }
    })
    and every id, routine in all {
      if routine.start < (page + 1) * page_size and page * page_size < routine.end {
        any span in spans { span.id == id }
      }
    }
}

pub spec fn Routine.has(self, address: Int) -> Bool { @start <= address < @end }

pub fn Routines.new() -> Routines {
  claim result.all.is_empty()

  Routines {}
}

pub fn Routines.named(self, name: Str) -> Size? {
  claim if result is some(id) { id < @all.size and @all[id].name == name }
  claim every id, routine in @all {
    if routine.name == name { result == id }
  }

  @by_name.get(name)
}

// Returns the id of the routine that has this address.
pub fn Routines.at(self, address: Int) -> Size? {
  claim if result is some(id) { id < @all.size and @all[id].has(address) }
  claim every id, routine in @all {
    if routine.has(address) { result == id }
  }

  if address < 0 { return none }
  spans = try @by_page.get(address / page_size)
  span = try spans.get(first_ending_after(spans, address))
  if span.start <= address { span.id } else { none }
}

// Returns the id of a routine that has any of the addresses from `start` up to `end`.
pub fn Routines.overlapping(self, start: Size, end: Size) -> Size? {
  require start < end
  claim if result is some(id) {
    id < @all.size and @all[id].start < end and start < @all[id].end
  }

  claim if result is none {
    every routine in @all { routine.end <= start or end <= routine.start }
  }

  for page in start / page_size..min(end.ceil_div(page_size), @by_page.size) {
    invariant every routine in @all {
      routine.end <= start or end <= routine.start or page * page_size <= max(routine.start, start)
    }

    spans = @by_page[page]
    if spans.get(first_ending_after(spans, start)) is some(span) and span.start < end {
      return span.id
    }
  }

  none
}

// The routine's name and addresses have to be free.
pub fn Routines.add(edit self, name: Str, start: Size, end: Size) {
  require start < end
  proved require @named(name) is none
  proved require every routine in @all { routine.end <= start or end <= routine.start }
  claim @all == old @all + [Routine { name, start, end }]

  span = Span { start, end, id: @all.size }
  end_page = end.ceil_div(page_size)
  @by_page.grow_to(end_page, [])
  for page in start / page_size..end_page {
    edit spans = @by_page[page]
    spans.insert(first_ending_after(spans, start), span)
  }

  @by_name[name] = span.id
  @all.push(Routine { name, start, end })
}

inline fn first_ending_after(spans: [Span], address: Int) -> Int {
  spans.partition_point(span => span.end <= address)
}
