// Simulated memory, as a table of pages.

import hint

pub const page_size = 4096

// Each case has the first address that couldn't be reached.
pub type Fault = unmapped(Int)

Fault is Shown {
  fn text(self) -> Text {
    match self {
      :unmapped(address) => "address {address} isn't mapped"
    }
  }
}

pub type MapError = empty | out_of_range | not_aligned | already_mapped(Int)

MapError is Shown {
  fn text(self) -> Text {
    match self {
      :empty => "the size has to be at least 1"
      :out_of_range => "the range isn't inside the machine's memory"
      :not_aligned => "the address and the size have to be multiples of {page_size}"
      :already_mapped(address) => "the page at address {address} is already mapped"
    }
  }
}

type Frame = Box<[u8; page_size]>
type Page = unmapped | data(Frame)

pub type Memory { pages: List<Page> }

// Returns a memory with nothing mapped. Its size is rounded up to whole pages.
pub fn Memory.new(size: Size) -> Memory {
  Memory { pages: List.filled_by(size.ceil_div(page_size), _ => Page.unmapped) }
}

pub fn Memory.size(self) -> Int { @pages.size * page_size }

// Maps whole pages of zeros.
pub fn Memory.map_data(edit self, address: Int, size: Int) fails MapError {
  @check_range(address, size)
  if address % page_size != 0 or size % page_size != 0 { fail :not_aligned }
  first = address / page_size
  end = first + size / page_size
  for number in first..end {
    if @pages[number] is not :unmapped { fail :already_mapped(number * page_size) }
  }

  for number in first..end { @pages[number] = :data(zeroed_frame()) }
}

fn Memory.check_range(self, address: Int, size: Int) fails MapError {
  if size < 1 { fail :empty }
  if address < 0 or address > @size() - size { fail :out_of_range }
}

fn zeroed_frame() -> Frame { Box.of([0; page_size]) }

// Fills `into` with the bytes from `address` on. After a fault, `into` is as it was.
// It's inline so that a read of a fixed size, inside one page, becomes one load.
pub inline fn Memory.read(self, address: Int, edit into: [u8]) fails Fault {
  offset = address & (page_size - 1)
  if offset + into.size <= page_size and @frame(address) is some(frame) {
    into.copy_from(frame.value[offset..offset + into.size])
  } else {
    @read_pages(address, edit into)
  }
}

fn Memory.read_pages(self, address: Int, edit into: [u8]) fails Fault {
  hint.no_inline()
  if @first_denied(address, into.size) is some(denied) { fail :unmapped(denied) }
  var done = 0
  while done < into.size {
    frame = @frame(address + done) else panic("every page was checked")
    offset = (address + done) % page_size
    count = min(page_size - offset, into.size - done)
    into[done..done + count].copy_from(frame.value[offset..offset + count])
    done += count
  }
}

// Writes all of the bytes, or after a fault none of them.
pub inline fn Memory.write(edit self, address: Int, bytes: [u8]) fails Fault {
  offset = address & (page_size - 1)
  if offset + bytes.size <= page_size and 0 <= address < @size() {
    if edit @pages[address / page_size] is :data(frame) {
      frame.value[offset..offset + bytes.size].copy_from(bytes)
      return
    }
  }

  @write_pages(address, bytes)
}

fn Memory.write_pages(edit self, address: Int, bytes: [u8]) fails Fault {
  hint.no_inline()
  if @first_denied(address, bytes.size) is some(denied) { fail :unmapped(denied) }
  var done = 0
  while done < bytes.size {
    :data(frame) = edit @pages[(address + done) / page_size] else panic("every page was checked")
    offset = (address + done) % page_size
    count = min(page_size - offset, bytes.size - done)
    frame.value[offset..offset + count].copy_from(bytes[done..done + count])
    done += count
  }
}

inline fn Memory.frame(self, address: Int) -> read Frame? {
  if not 0 <= address < @size() { return none }
  match @pages[address / page_size] {
    :unmapped => none
    :data(frame) => frame
  }
}

// Returns the first of `size` addresses that can't be reached, if there is one.
fn Memory.first_denied(self, address: Int, size: Size) -> Int? {
  var done = 0
  while done < size {
    at = address + done
    if @frame(at) is none { return at }
    done += page_size - at % page_size
  }

  none
}

// How many pages' worth of bytes are allocated. It walks the page table.
pub fn Memory.pages_in_use(self) -> Int { @pages.count(page => page is :data(_)) }
