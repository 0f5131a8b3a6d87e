fn sample() -> Routines {
  var routines = Routines {}
  routines.add("long", Room { address: 110, size: 3 * page_size - 110 })
  routines.add("first", Room { address: 0, size: 10 })
  routines.add("short", Room { address: 100, size: 10 })
  routines
}

fn name_at(address: Int) -> Text? {
  routines = sample()
  routines.get(try routines.at(address)).name
}

test name_at {
  Int.min_value()   => none
  -1                => none
  0                 => "first"
  9                 => "first"
  10                => none
  109               => "short"
  110               => "long"
  page_size + 7     => "long"
  3 * page_size - 1 => "long"
  3 * page_size     => none
  Int.max_value()   => none
}

expect sample().named("short") == 2 and sample().named("shorter") is none

// Multiples of a quarter page, give or take a byte, so that bounds often meet each other and the
// ends of pages.
type Quarter = u8 where it <= 12
type Nudge = Int where 0 <= it <= 2
data Bound { quarter: Quarter, nudge: Nudge }

fn Bound.address(self) -> Size { max(Int(@quarter) * 1024 + @nudge - 1, 0) }

test "a removed routine's name, id and addresses can be used again" {
  var routines = sample()
  routines.remove("long")
  routines.remove("long")
  expect routines.named("long") is none and routines.at(each(110, page_size)) is none
  expect routines.named("short") == 2 and routines.at(109) == 2
  routines.add("long", Room { address: 110, size: 10 })
  expect routines.at(119) == 0 and routines.at(120) is none and routines.all.size == 3
}

// The plain search keeps each routine's bounds, so that it shares no code with Room.
data PlainRoutine { routine: Routine, start: Int, end: Int }

// A range that's in use is skipped, or else it evicts the first routine that it overlaps.
test "lookups agree with a search of every routine" (ranges: List<(Bound, Bound, Bool)>) {
  var routines = Routines {}, plain = List<PlainRoutine>()
  for number, (a, b, evicts) in ranges {
    start = min(a.address(), b.address())
    end = max(a.address(), b.address()) + 1
    first = plain.filter(other => other.start < end and start < other.end).min_by(r => r.start)
    room = Room { address: start, size: end - start }
    expect routines.overlapping(room).map(id => routines.get(id)) == first?.routine
    if first?.routine is some(routine) {
      if evicts {
        routines.remove(routine.name)
        plain.retain(other => other.routine != routine)
      }
    } else {
      routines.add("r{number}", room)
      plain.push(PlainRoutine { routine: Routine { name: "r{number}", room }, start, end })
    }
  }

  for quarter in 0..=13 {
    for address in quarter * 1024 - 2..=quarter * 1024 + 2 {
      found = routines.at(address).map(id => routines.get(id))
      expect found == plain.first_where(r => r.start <= address < r.end)?.routine
    }
  }
}
