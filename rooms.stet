// A routine's addresses. Whatever the package asks about a room's range is defined here.

import ./memory { page_size }

// Where a routine is, and how many bytes it has room for, counting the spare ones.
pub data Room { address: Int, size: Int }

// A room that's been checked. It's valid, and its end is a Size, so sums with it need no guard.
internal type ValidRoom = Room where 0 <= it.address < it.address + it.size <= 1 << 56

// The first address past the room.
internal inline fn Room.end(self) -> Int { @address + @size }

// The room's pages are those from `first_page` up to, but not including, `end_page`.
internal inline fn Room.first_page(self) -> Int { @address / page_size }

internal inline fn Room.end_page(self) -> Int { @end().ceil_div(page_size) }

// The terms below are for claims. They don't call `end`, since a proof's sums can't overflow.

// Whether a room has at least a byte, and no negative address.
pub spec fn Room.is_valid(self) -> Bool { 0 <= @address < @address + @size }

pub spec fn Room.has(self, at: Int) -> Bool { @address <= at < @address + @size }

// Whether a room has an address on the same page as `at`.
internal spec fn Room.touches_page_of(self, at: Int) -> Bool {
  memory.touches_page_of(@address, @address + @size, at)
}

// Whether a room ends before another starts.
internal spec fn Room.is_before(self, other: Room) -> Bool { @address + @size <= other.address }

// Whether two rooms have no address in common.
internal spec fn Room.is_apart_from(self, other: Room) -> Bool {
  @is_before(other) or other.is_before(self)
}

// The same, for two routines that may have no room.
internal spec fn are_apart(one: Room?, other: Room?) -> Bool {
  if one is some(a) and other is some(b) { a.is_apart_from(b) }
}

// This is only here because callers' claims may name it. The package says `is_apart_from`.
pub spec fn Room.is_clear_of(self, start: Int, end: Int) -> Bool {
  @address + @size <= start or end <= @address
}
