fn sample() -> Routines {
  var routines = Routines {}
  routines.add("long", 110, 3 * page_size)
  routines.add("first", 0, 10)
  routines.add("short", 100, 110)
  routines
}

fn name_at(address: Int) -> Text? {
  routines = sample()
  routines.all[try routines.at(address)].name
}

test name_at {
  Int.min_value()   => none
  -1                => none
  0                 => "first"
  9                 => "first"
  10                => none
  109               => "short"
  110               => "long"
  page_size + 7     => "long"
  3 * page_size - 1 => "long"
  3 * page_size     => none
  Int.max_value()   => none
}

expect sample().named("short") == 2 and sample().named("shorter") is none

// Multiples of a quarter page, give or take a byte, so that bounds often meet each other and the
// ends of pages.
type Quarter = u8 where it <= 12
type Nudge = Int where 0 <= it <= 2
data Bound { quarter: Quarter, nudge: Nudge }

fn Bound.address(self) -> Size { max(Int(@quarter) * 1024 + @nudge - 1, 0) }

test "lookups agree with a search of every routine" (ranges: List<(Bound, Bound)>) {
  var routines = Routines {}
  for number, (a, b) in ranges {
    start = min(a.address(), b.address())
    end = max(a.address(), b.address()) + 1
    if routines.overlapping(start, end) is some(id) {
      expect routines.all[id].start < end and start < routines.all[id].end
    } else {
      expect routines.all.all(other => other.end <= start or end <= other.start)
      routines.add("r{number}", start, end)
    }
  }

  for quarter in 0..=13 {
    for address in quarter * 1024 - 2..=quarter * 1024 + 2 {
      expect routines.at(address) == routines.all.find_where(r => r.start <= address < r.end)
    }
  }
}
