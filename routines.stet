// The symbol table: which routine each code address belongs to. It's the same in both views.

import ./memory { page_size }

// A routine has the addresses from `start` up to, but not including, `end`.
pub data Routine { name: Text, start: Size, end: Size }

// A copy of a routine's bounds, so that a search stays inside one short list.
data Span { start: Size, end: Size, id: Size }

// A routine's id is its position in `all`.
pub type Routines {
  pub readonly all: List<Routine> = [],
  by_name: Map<Text, Size> = Map(),
  // For each page, the routines that touch it, in the order of their addresses. A page has room for
  // only so many, so a lookup takes no longer in a larger program.
  by_page: List<List<Span>> = [],
}

pub fn Routines.new() -> Routines { Routines {} }

pub fn Routines.named(self, name: Str) -> Size? { @by_name.get(name) }

// Returns the id of the routine that has this address.
pub fn Routines.at(self, address: Int) -> Size? {
  if address < 0 { return none }
  spans = try @by_page.get(address / page_size)
  span = try spans.get(first_ending_after(spans, address))
  if span.start <= address { span.id } else { none }
}

// Returns the id of a routine that has any of the addresses from `start` up to `end`.
pub fn Routines.overlapping(self, start: Size, end: Size) -> Size? {
  require start < end

  for page in start / page_size..min(end.ceil_div(page_size), @by_page.size) {
    spans = @by_page[page]
    if spans.get(first_ending_after(spans, start)) is some(span) and span.start < end {
      return span.id
    }
  }

  none
}

// The routine's name and addresses have to be free.
pub fn Routines.add(edit self, name: Str, start: Size, end: Size) {
  require start < end

  span = Span { start, end, id: @all.size }
  end_page = end.ceil_div(page_size)
  @by_page.grow_to(end_page, [])
  for page in start / page_size..end_page {
    edit spans = @by_page[page]
    spans.insert(first_ending_after(spans, start), span)
  }

  @by_name[name] = span.id
  @all.push(Routine { name, start, end })
}

inline fn first_ending_after(spans: [Span], address: Int) -> Int {
  spans.partition_point(span => span.end <= address)
}
