// Simulated memory, as one table of pages that's seen through two views.
//
// Only a code page that a patch has changed has a frame for each view, or for just one of them.
// Every other page has a frame that they share, so there's no second copy of any data to keep in
// step.

pub const page_size = 4096

pub type View = base | patched

pub fn View.other(self) -> View {
  if self is :base { :patched } else { :base }
}

// Each case has the first address that couldn't be reached.
pub type Fault = unmapped(Int) | read_only(Int)

Fault is Shown {
  fn text(self) -> Text {
    match self {
      :unmapped(address) => "address {address} isn't mapped"
      :read_only(address) => "address {address} holds code, which can't be written"
    }
  }
}

pub type MapError = empty | out_of_range | not_aligned | already_mapped(Int)

MapError is Shown {
  fn text(self) -> Text {
    match self {
      :empty => "the size has to be at least 1"
      :out_of_range => "the range isn't inside the machine's memory"
      :not_aligned => "the address and the size have to be multiples of {page_size}"
      :already_mapped(address) => "the page at address {address} is already mapped"
    }
  }
}

type Frame = Box<[u8; page_size]>

type Page =
  | unmapped
  | data(Frame)
  | code(Frame)
  | forked(Frame, Frame)  // base, patched
  | only(View, Frame)     // Code that the other view doesn't map.

fn Page.is_split(self) -> Bool { self is :forked(_, _) | :only(_, _) }

// `splits` has the numbers of the pages that the views don't share, so that ending an update
// doesn't walk the table.
pub type Memory { pages: List<Page>, splits: List<Size> = [] }
  claim every number in @splits { number < @pages.size and @pages[number].is_split() }
  claim every number, page in @pages {
    if page.is_split() { @splits.has(number) }
  }

  // Only `map_data` changes which addresses are data.
  claim every pub method except [map_data] {
    every address: Int { @is_data(address) == (old self).is_data(address) }
  }

// What a view has at an address, or none if that isn't mapped.
pub spec fn Memory.byte(self, view: View, address: Int) -> u8? {
  if not 0 <= address < @pages.size * page_size { return none }
  match @pages[address / page_size] {
    :unmapped => none
    :data(frame) | :code(frame) => frame.value[address % page_size]
    :forked(base, patched) =>
      (if view is :base { base } else { patched }).value[address % page_size]
    :only(owner, frame) => if view == owner { frame.value[address % page_size] } else { none }
  }
}

pub spec fn Memory.is_data(self, address: Int) -> Bool {
  0 <= address < @pages.size * page_size and @pages[address / page_size] is :data(_)
}

// Whether neither view maps an address.
pub spec fn Memory.is_free(self, address: Int) -> Bool {
  @byte(:base, address) is none and @byte(:patched, address) is none
}

pub spec fn Memory.page_count(self) -> Int { @pages.size }

// What a view would have at `at`, if each unmapped page that `start..end` touches became zeros.
pub spec fn Memory.byte_once_mapped(self, start: Int, end: Int, view: View, at: Int) -> u8? {
  if touches_page_of(start, end, at) and @byte(view, at) is none { 0 } else { @byte(view, at) }
}

// Whether `start..end` has an address on the same page as `at`.
pub spec fn touches_page_of(start: Int, end: Int, at: Int) -> Bool {
  first = at - at.floor_mod(page_size)
  max(start, first) < min(end, first + page_size)
}

// Whether a range has at least one address, and is all inside the memory.
pub spec fn Memory.has_room(self, address: Int, size: Int) -> Bool {
  0 <= address < address + size <= @pages.size * page_size
}

pub spec fn Memory.views_agree(self, address: Int) -> Bool {
  @byte(:base, address) == @byte(:patched, address)
}

// Whether every page that has two frames needs them, because the views differ somewhere in it.
pub spec fn Memory.copies_only_changes(self) -> Bool {
  every number in @splits { @differs_on(number) }
}

spec fn Memory.differs_on(self, number: Int) -> Bool {
  any address in number * page_size..(number + 1) * page_size { not @views_agree(address) }
}

// How many pages' worth of bytes the page table holds.
pub spec fn Memory.frame_count(self) -> Int {
  @pages.sum(page => match page {
    :unmapped => 0
    :data(_) | :code(_) | :only(_, _) => 1
    :forked(_, _) => 2
  })
}

// How many pages have a frame for each view.
pub spec fn Memory.copied_pages(self) -> Int { @pages.count(page => page is :forked(_, _)) }

// Whether a view still has every byte that `before` did.
pub spec fn Memory.keeps(self, before: Memory, view: View) -> Bool {
  every address: Int {
    before.byte(view, address) is none or @byte(view, address) == before.byte(view, address)
  }
}

// Whether nothing is mapped, and there are just enough pages for `size` bytes.
pub spec fn Memory.is_blank(self, size: Int) -> Bool {
  size <= @pages.size * page_size < size + page_size
    and every view: View, address: Int { @byte(view, address) is none }
}

// Returns a memory with nothing mapped. Its size is rounded up to whole pages.
pub fn Memory.new(size: Size) -> Memory {
  claim not result.has_patch()

  Memory { pages: List.filled_by(size.ceil_div(page_size), _ => Page.unmapped) }
}

pub fn Memory.size(self) -> Int { @pages.size * page_size }

// Maps whole pages of zeros.
pub fn Memory.map_data(edit self, address: Int, size: Int) fails MapError {
  claim if fails { identical(self, old self) }
  claim succeeds
    == ((old self).has_room(address, size)
      and address % page_size == 0
      and size % page_size == 0
      and every at in address..address + size { (old self).is_free(at) })
  claim if succeeds {
    every view: View, at: Int {
      if address <= at < address + size {
        @is_data(at) and @byte(view, at) == 0
      } else {
        @is_data(at) == (old self).is_data(at) and @byte(view, at) == (old self).byte(view, at)
      }
    }
  }

  claim @keeps(old self, :base) and @keeps(old self, :patched)
  claim every at: Int { @views_agree(at) == (old self).views_agree(at) }
  claim @has_patch() == (old self).has_patch()

  @check_range(address, size)
  if address % page_size != 0 or size % page_size != 0 { fail :not_aligned }
  first = address / page_size
  end = first + size / page_size
  for number in first..end {
    prove (@pages[number] is :unmapped) == @is_free(number * page_size)
    if @pages[number] is not :unmapped { fail :already_mapped(number * page_size) }
  }

  for number in first..end { @pages[number] = :data(zeroed_frame()) }
}

pub fn Memory.check_range(self, address: Int, size: Int) fails MapError {
  if size < 1 { fail :empty }
  if address < 0 or address > @size() - size { fail :out_of_range }
}

fn zeroed_frame() -> Frame {
  claim every byte in result.value { byte == 0 }

  Box.of([0; page_size])
}

// The part of an access that's inside one page.
data Piece { page: Size, offset: Size, size: Size }

inline fn first_piece(address: Int, size: Int) -> Piece {
  offset = address % page_size
  Piece { page: address / page_size, offset, size: min(page_size - offset, size) }
}

// Fails if a range touches a page of data, which can't also hold code.
pub fn Memory.check_no_data(self, address: Int, size: Int) fails MapError {
  proved require @has_room(address, size)
  claim succeeds == every at in address..address + size { not @is_data(at) }

  for number in address / page_size..(address + size).ceil_div(page_size) {
    prove (@pages[number] is :data(_)) == @is_data(max(address, number * page_size))
    if @pages[number] is :data(_) { fail :already_mapped(number * page_size) }
  }
}

pub fn Memory.has_patch(self) -> Bool { not @splits.is_empty() }

// Whether a view has `code` at `address`, and then zeros up to `size` bytes in all.
pub spec fn Memory.holds(self, view: View, address: Int, code: [u8], size: Int) -> Bool {
  every at in address..address + size { @byte(view, at) == (code.get(at - address) else 0) }
}

const zeros = [u8(0); page_size]

// Returns the next bytes of a room that has `code` and then zeros, as far as the end of a page at
// most. A room is worked through this way so that its spare bytes never have to be allocated.
fn next_bytes(address: Int, code: [u8], size: Int, done: Size) -> [u8] {
  require address >= 0 and done < size
  claim 0 < result.size <= min(size - done, page_size - (address + done) % page_size)
  claim every i in 0..result.size { result[i] == (code.get(done + i) else 0) }

  most = first_piece(address + done, size - done).size
  if done < code.size { code[done..min(done + most, code.size)] } else { zeros[..most] }
}

// Puts code in both views, and then zeros up to `size` bytes in all. It maps the pages that it
// needs, which may hold other code already.
pub fn Memory.load_code(edit self, address: Int, code: [u8], size: Int) {
  require not @has_patch()
  proved require @has_room(address, size)
  proved require every at in address..address + size { not @is_data(at) }
  claim not @has_patch()
  claim every view: View, at: Int {
    @byte(view, at)
      == if address <= at < address + size {
        code.get(at - address) else 0
      } else {
        (old self).byte_once_mapped(address, address + size, view, at)
      }
  }

  var done = 0
  while done < size {
    bytes = next_bytes(address, code, size, done)
    @load_piece(address + done, bytes)
    done += bytes.size
  }
}

fn Memory.load_piece(edit self, address: Int, bytes: [u8]) {
  Piece { page, offset, size } = first_piece(address, bytes.size)
  if @pages[page] is :unmapped { @pages[page] = :code(zeroed_frame()) }
  :code(frame) = edit @pages[page] else panic("the page isn't data, and none is split")
  frame.value[offset..offset + size].copy_from(bytes)
}

// Whether the patched view has some bytes, which are all on one page.
fn Memory.has_piece(self, address: Int, bytes: [u8]) -> Bool {
  require address >= 0 and 0 < bytes.size <= page_size - address % page_size
  claim result == @holds(:patched, address, bytes, bytes.size)

  offset = address % page_size
  @frame(:patched, address) is some(frame) and frame.value[offset..offset + bytes.size] == bytes
}

// Whether `patch_code` would change nothing.
pub fn Memory.has_code(self, address: Int, code: [u8], size: Int) -> Bool {
  proved require @has_room(address, size)
  claim result == @holds(:patched, address, code, size)

  var done = 0
  while done < size {
    bytes = next_bytes(address, code, size, done)
    if not @has_piece(address + done, bytes) { return false }
    done += bytes.size
  }

  true
}

// Puts code in the patched view alone, and then zeros up to `size` bytes in all. A page that the
// view lacks is mapped, and one that it shares is only copied if one of its bytes changes.
pub fn Memory.patch_code(edit self, address: Int, code: [u8], size: Int) {
  proved require @has_room(address, size)
  proved require every at in address..address + size { not @is_data(at) }
  claim every at: Int { @byte(:base, at) == (old self).byte(:base, at) }
  claim every at: Int {
    @byte(:patched, at)
      == if address <= at < address + size {
        code.get(at - address) else 0
      } else {
        (old self).byte_once_mapped(address, address + size, :patched, at)
      }
  }

  var done = 0
  while done < size {
    bytes = next_bytes(address, code, size, done)
    @patch_piece(address + done, bytes)
    done += bytes.size
  }
}

// Puts zeros in a range of the patched view, on those of its pages that the view maps.
pub fn Memory.erase(edit self, address: Int, size: Int) {
  proved require @has_room(address, size)
  proved require every at in address..address + size { not @is_data(at) }
  claim every at: Int { @byte(:base, at) == (old self).byte(:base, at) }
  claim every at: Int {
    @byte(:patched, at)
      == if address <= at < address + size and (old self).byte(:patched, at) is not none {
        0
      } else {
        (old self).byte(:patched, at)
      }
  }

  var done = 0
  while done < size {
    bytes = next_bytes(address, [], size, done)
    if @frame(:patched, address + done) is not none { @patch_piece(address + done, bytes) }
    done += bytes.size
  }
}

fn Memory.patch_piece(edit self, address: Int, bytes: [u8]) {
  if @has_piece(address, bytes) { return }
  Piece { page, offset, size } = first_piece(address, bytes.size)
  @split(page)
  :forked(_, frame) | :only(_, frame) = edit @pages[page] else panic("the page was just split")
  frame.value[offset..offset + size].copy_from(bytes)
}

// Gives the patched view a frame of its own, with the bytes that it had there, or else zeros.
fn Memory.split(edit self, number: Size) {
  if not @pages[number].is_split() { @splits.push(number) }
  @pages[number] = match replace(edit @pages[number], :unmapped) {
    :unmapped => :only(:patched, zeroed_frame())
    :data(_) => panic("only code is patched")
    :code(frame) => :forked(copy frame, frame)
    :forked(base, patched) => :forked(base, patched)
    :only(:base, base) => :forked(base, zeroed_frame())
    :only(:patched, patched) => :only(:patched, patched)
  }
}

// Takes a page of code that the views share out of the patched view.
pub fn Memory.unmap_patched(edit self, number: Size) {
  claim every at: Int { @byte(:base, at) == (old self).byte(:base, at) }
  claim every at: Int {
    @byte(:patched, at)
      == if at.floor_div(page_size) == number { none } else { (old self).byte(:patched, at) }
  }

  :code(frame) = replace(edit @pages[number], :unmapped) else panic("the page is shared code")
  @pages[number] = :only(:base, frame)
  @splits.push(number)
}

// Has the views share each page that a patch copied and then left as it was, as happens when one
// routine takes the place of another with the same bytes.
pub fn Memory.share_equal_pages(edit self) {
  claim every view: View, at: Int { @byte(view, at) == (old self).byte(view, at) }
  claim @copies_only_changes()

  for position, number in @splits {
    invariant every i in 0..position {
      if @pages[@splits[i]] is :forked(base, patched) { base.value != patched.value }
    }

    if @pages[number] is :forked(base, patched) and base.value == patched.value {
      :forked(frame, _) = replace(edit @pages[number], :unmapped) else panic("it was just matched")
      @pages[number] = :code(frame)
    }
  }

  @splits.retain(number => @pages[number].is_split())
  prove @copies_only_changes() by {
    prove every number in @splits { @differs_on(number) } by { split_page_differs(self, number) }
  }
}

proof fn split_page_differs(pages: Memory, number: Size) {
  require number < pages.pages.size and pages.pages[number].is_split()
  require if pages.pages[number] is :forked(base, patched) { base.value != patched.value }
  claim pages.differs_on(number)

  if pages.pages[number] is :forked(base, patched) {
    prove every i in 0..page_size {
      pages.views_agree(number * page_size + i) == (base.value[i] == patched.value[i])
    }
  }
}

// Makes both views show what `view` does, and returns how many pages that freed.
pub fn Memory.keep_only(edit self, view: View) -> Size {
  claim not @has_patch()
  claim result == (old self).frame_count() - @frame_count() and @copied_pages() == 0
  claim every either: View, at: Int { @byte(either, at) == (old self).byte(view, at) }

  var freed: Size = 0
  for number in @splits {
    invariant every at: Int { @byte(view, at) == (old self).byte(view, at) }

    match replace(edit @pages[number], :unmapped) {
      :forked(base, patched) => {
        @pages[number] = :code(if view is :base { base } else { patched })
        freed += 1
      }
      :only(owner, frame) => if owner == view { @pages[number] = :code(frame) } else { freed += 1 }
      else => panic("`splits` has each split page once")
    }
  }

  @splits.clear()
  freed
}

// Fills `into` with the bytes from `address` on. After a fault, `into` is as it was.
// It's inline so that a read of a fixed size, inside one page, becomes one load.
pub inline fn Memory.read(self, view: View, address: Int, edit into: [u8]) fails Fault {
  claim succeeds == every at in address..address + into.size { @byte(view, at) is not none }
  claim if succeeds {
    every i in 0..into.size { @byte(view, address + i) == into[i] }
  }

  claim if fails { into == old into }
  claim if fails Fault(fault) { @is_first_fault(fault, view, :reading, address) }

  offset = address & (page_size - 1)
  if offset + into.size <= page_size and @frame(view, address) is some(frame) {
    into.copy_from(frame.value[offset..offset + into.size])
  } else {
    @read_pages(view, address, edit into)
  }
}

fn Memory.read_pages(self, view: View, address: Int, edit into: [u8]) fails Fault {
  claim succeeds == every at in address..address + into.size { @byte(view, at) is not none }
  claim if succeeds {
    every i in 0..into.size { @byte(view, address + i) == into[i] }
  }

  claim if fails { into == old into }
  claim if fails Fault(fault) { @is_first_fault(fault, view, :reading, address) }

  @check_access(view, :reading, address, into.size)
  var done = 0
  while done < into.size {
    Piece { offset, size, .. } = first_piece(address + done, into.size - done)
    frame = @frame(view, address + done) else panic("every page was checked")
    into[done..done + size].copy_from(frame.value[offset..offset + size])
    done += size
  }
}

// Whether both views have `bytes` at `address`, and are otherwise as they were.
pub spec fn Memory.is_after_write(self, before: Memory, address: Int, bytes: [u8]) -> Bool {
  @splits == before.splits and every view: View, at: Int {
    @byte(view, at)
      == if address <= at < address + bytes.size {
        bytes[at - address]
      } else {
        before.byte(view, at)
      }
  }
}

// Writes all of the bytes, or after a fault none of them. The view only decides which fault that
// is, since only data can be written, and both views have the same frames for that.
pub inline fn Memory.write(edit self, view: View, address: Int, bytes: [u8]) fails Fault {
  claim succeeds == every at in address..address + bytes.size { (old self).is_data(at) }
  claim if succeeds { @is_after_write(old self, address, bytes) } else { identical(self, old self) }
  claim if fails Fault(fault) { @is_first_fault(fault, view, :writing, address) }

  offset = address & (page_size - 1)
  if offset + bytes.size <= page_size and 0 <= address < @size() {
    if edit @pages[address / page_size] is :data(frame) {
      frame.value[offset..offset + bytes.size].copy_from(bytes)
      return
    }
  }

  @write_pages(view, address, bytes)
}

fn Memory.write_pages(edit self, view: View, address: Int, bytes: [u8]) fails Fault {
  claim succeeds == every at in address..address + bytes.size { (old self).is_data(at) }
  claim if succeeds { @is_after_write(old self, address, bytes) } else { identical(self, old self) }
  claim if fails Fault(fault) { @is_first_fault(fault, view, :writing, address) }

  @check_access(view, :writing, address, bytes.size)
  var done = 0
  while done < bytes.size {
    Piece { page, offset, size } = first_piece(address + done, bytes.size - done)
    :data(frame) = edit @pages[page] else panic("every page was checked")
    frame.value[offset..offset + size].copy_from(bytes[done..done + size])
    done += size
  }
}

inline fn Memory.frame(self, view: View, address: Int) -> read Frame? {
  if not 0 <= address < @size() { return none }
  match @pages[address / page_size] {
    :unmapped => none
    :data(frame) | :code(frame) => frame
    :forked(base, patched) => if view is :base { base } else { patched }
    :only(owner, frame) => if view == owner { frame } else { none }
  }
}

pub type Access = reading | writing

spec fn Memory.allows(self, view: View, access: Access, address: Int) -> Bool {
  if access is :writing { @is_data(address) } else { @byte(view, address) is not none }
}

// Whether a fault is true of its address, and that's the first from `start` on that's out of reach.
pub spec fn Memory.is_first_fault(
  self,
  fault: Fault,
  view: View,
  access: Access,
  start: Int,
) -> Bool {
  :unmapped(at) | :read_only(at) = fault
  start <= at
    and not @allows(view, access, at)
    and (fault is :unmapped(_)) == (@byte(view, at) is none)
    and every earlier in start..at { @allows(view, access, earlier) }
}

fn Memory.check_access(self, view: View, access: Access, address: Int, size: Size) fails Fault {
  claim succeeds == every at in address..address + size { @allows(view, access, at) }
  claim if fails Fault(fault) { @is_first_fault(fault, view, access, address) }

  var done = 0
  while done < size {
    at = address + done
    if @frame(view, at) is none { fail :unmapped(at) }
    if access is :writing and @pages[at / page_size] is not :data(_) { fail :read_only(at) }
    done += page_size - at % page_size
  }
}

// How many pages' worth of bytes are allocated. It walks the page table.
pub fn Memory.pages_in_use(self) -> Int {
  claim result == @frame_count()

  @pages.sum(page => match page {
    :unmapped => 0
    :data(_) | :code(_) | :only(_, _) => 1
    :forked(_, _) => 2
  })
}
