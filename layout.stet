// Where each routine is, in each view.
//
// The patched view's layout is kept as its differences from the base's. So an update costs no more
// in a larger program, and one that's rolled back never touches the base's table.

import ./footprint { Footprint }
import ./memory { View, page_size }
import ./rooms { Room, ValidRoom, are_apart }
import ./routines { Routine, Routines }

// The new room of each routine that's added or moved, and none for each one that's removed.
pub type Moves = Map<Text, Room?>

// A new room, and a routine that it would share an address with.
pub data Overlap { routine: Text, other: Text }

pub type Layout {
  pub readonly base: Routines = Routines.new(),
  moves: Moves = Map(),
  // The new rooms again, in the order of their addresses.
  arrivals: List<Routine> = [],
  // And their addresses, which a checkpoint can ask about without a search.
  arriving: Footprint = Footprint.new(),
}
  claim every name, room in @moves { room != @base.room(name) }
  claim lists(@arrivals, @moves)
  claim every i in 0..@arrivals.size {
    every j in 0..i { @arrivals[j].room.is_before(@arrivals[i].room) }
  }

  claim is_disjoint(@base, @moves)
  claim every at: Int {
    @arriving.has(at) == any arrival in @arrivals { arrival.room.has(at) }
  }

// Whether `arrivals` has just the new rooms in `moves`.
spec fn lists(arrivals: [Routine], moves: Moves) -> Bool {
  (every arrival in arrivals { moves.get(arrival.name) == some(some(arrival.room)) })
    and every name, room in moves {
      room is none or any arrival in arrivals { arrival.name == name }
    }
}

pub spec fn room_after(base: Routines, moves: Moves, name: Str) -> Room? {
  if moves.get(name) is some(room) { room } else { base.room(name) }
}

// Whether no two routines would share an address after some moves.
pub spec fn is_disjoint(base: Routines, moves: Moves) -> Bool {
  every one: Text, other: Text {
    one == other or are_apart(room_after(base, moves, one), room_after(base, moves, other))
  }
}

pub fn Layout.new() -> Layout {
  claim not result.has_moves() and every view: View, name: Text { result.room(view, name) is none }

  Layout {}
}

pub fn Layout.has_moves(self) -> Bool { not @moves.is_empty() }

pub fn Layout.room(self, view: View, name: Str) -> Room? {
  if view is :patched and @moves.get(name) is some(room) { room } else { @base.room(name) }
}

// Whether an address is in the room that a routine has in a view.
pub spec fn Layout.is_in(self, view: View, name: Str, address: Int) -> Bool {
  @room(view, name) is some(room) and room.has(address)
}

// Whether the room that a routine has in a view touches the page that an address is on.
pub spec fn Layout.touches_page_of(self, view: View, name: Str, address: Int) -> Bool {
  @room(view, name) is some(room) and room.touches_page_of(address)
}

// Returns the name of the routine that has this address in a view.
pub fn Layout.name_at(self, view: View, address: Int) -> Str? {
  claim if result is some(name) { @is_in(view, name, address) }
  claim every name: Text {
    if @is_in(view, name, address) { result == name }
  }

  if @base.at(address) is some(id) {
    name = @base.get(id).name[..]
    if view is :base or not @moves.has(name) { return name }
  }

  if view is :base { return none }
  arrival = try @arrivals.get(@arrivals.partition_point(each => each.room.address <= address) - 1)
  if address < arrival.room.end() { arrival.name[..] } else { none }
}

// Whether an address is in the room of a routine that the patch adds or moves. It takes the same
// work however large the patch is.
pub fn Layout.is_in_new_room(self, address: Int) -> Bool {
  claim result == any name: Text { @is_in(:patched, name, address) and not @stays(name) }

  @arriving.has(address)
}

// Puts a routine in both views. Its name and addresses have to be free.
pub fn Layout.add(edit self, name: Str, room: ValidRoom) {
  require not @has_moves()
  proved require @room(:base, name) is none
  proved require every other: Text { are_apart(@room(:base, other), room) }
  claim not @has_moves()
  claim every view: View, other: Text {
    @room(view, other) == if other == name { room } else { (old self).room(view, other) }
  }

  @base.add(name, room)
}

// Makes the moves in the patched view, unless two routines would then overlap. A refusal takes no
// memory for the size of a room.
pub fn Layout.propose(edit self, take moves: Moves) fails Overlap {
  require not @has_moves()
  proved require every name, room in moves {
    room != @base.room(name) and if room is some(new) { new.is_valid() }
  }

  claim succeeds == is_disjoint(old @base, old moves)
  claim identical(@base, old @base)
  claim if succeeds {
    every name: Text { @room(:patched, name) == room_after(@base, old moves, name) }
  }

  claim if fails { identical(self, old self) }

  arrivals = in_order(moves)
  for i, arrival in arrivals {
    invariant every j in 0..i {
      every k in 0..j { arrivals[k].room.is_before(arrivals[j].room) }
    }

    invariant every j in 0..i { is_apart_from_staying(@base, moves, arrivals[j].room) }

    if i > 0 and arrival.room.address < arrivals[i - 1].room.end() {
      fail Overlap { routine: arrival.name, other: arrivals[i - 1].name }
    }

    if staying_in(@base, moves, arrival.room) is some(other) {
      fail Overlap { routine: arrival.name, other }
    }
  }

  for position, arrival in arrivals {
    invariant every at: Int {
      @arriving.has(at) == any arrival in arrivals[..position] { arrival.room.has(at) }
    }

    @arriving.add(arrival.room)
  }

  @arrivals = arrivals
  @moves = moves
}

fn in_order(moves: Moves) -> List<Routine> {
  proved require every _, room in moves {
    if room is some(new) { new.is_valid() }
  }

  claim lists(result, moves)
  claim every i in 0..result.size {
    every j in 0..i {
      result[j].room.address <= result[i].room.address and result[j].name != result[i].name
    }
  }

  var arrivals = List<Routine>()
  for name, room in moves {
    invariant every arrival in arrivals { not _rest.has(arrival.name) }
    invariant every i in 0..arrivals.size {
      every j in 0..i { arrivals[j].name != arrivals[i].name }
    }

    if room is some(new) { arrivals.push(Routine { name, room: new }) }
  }

  arrivals.sort_by(arrival => arrival.room.address)
  arrivals
}

// Returns a routine that has any of a room's addresses, and isn't in `moves`.
fn staying_in(base: Routines, moves: Moves, room: ValidRoom) -> Str? {
  claim if result is some(name) {
    not moves.has(name) and not are_apart(base.room(name), room)
  } else {
    is_apart_from_staying(base, moves, room)
  }

  var from: Size = room.address
  while from < room.end() {
    invariant from == room.address
      or is_apart_from_staying(base, moves, Room { ..room, size: from - room.address })

    routine = base.get(try base.overlapping(Room { address: from, size: room.end() - from }))
    if not moves.has(routine.name) { return routine.name[..] }
    from = routine.room.end()
  }

  none
}

spec fn is_apart_from_staying(base: Routines, moves: Moves, room: Room) -> Bool {
  every name: Text { moves.has(name) or are_apart(base.room(name), room) }
}

// Whether a routine is in the same room in both views, or else in neither.
pub spec fn Layout.stays(self, name: Str) -> Bool { @room(:base, name) == @room(:patched, name) }

// Whether a page has a routine that's in the same room in both views.
pub fn Layout.stays_on(self, page: Size) -> Bool {
  claim result == any name: Text {
    @stays(name) and @touches_page_of(:base, name, page * page_size)
  }

  staying_in(@base, @moves, Room { address: page * page_size, size: page_size }) is not none
}

// Gives both views the layout that `view` has.
pub fn Layout.keep_only(edit self, view: View) {
  claim not @has_moves()
  claim every either: View, name: Text { @room(either, name) == (old self).room(view, name) }

  if view is :patched {
    for name, _ in @moves {
      invariant every other: Text {
        @base.room(other)
          == if @moves.has(other) and not _rest.has(other) { none } else { (old @base).room(other) }
      }

      @base.remove(name)
    }

    for position, arrival in @arrivals {
      invariant every other: Text {
        @base.room(other)
          == if @moves.has(other) and not any i in 0..position { @arrivals[i].name == other } {
            none
          } else {
            room_after(old @base, @moves, other)
          }
      }

      @base.add(arrival.name, arrival.room)
    }
  }

  @moves = Map()
  @arrivals = []
  @arriving.clear()
}
