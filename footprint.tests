import ./rooms { Room }

// Multiples of half a page around the end of the first region, give or take a byte or a word of
// bits.
type Half = Int where -4 <= it <= 4
type Nudge = Int where 0 <= it <= 4
data Bound { half: Half, nudge: Nudge }

const nudges = [-64, -1, 0, 1, 64]

fn Bound.address(self) -> Size {
  region_pages * page_size + @half * (page_size / 2) + nudges[@nudge]
}

// A step adds a range, or else clears the set.
test "a footprint agrees with a list of ranges" (steps: List<(Bound, Bound)?>) {
  var footprint = Footprint.new(), plain = List<(Int, Int)>()
  for step in steps {
    if step is some((a, b)) {
      (start, end) = (min(a.address(), b.address()), max(a.address(), b.address()) + 1)
      footprint.add(Room { address: start, size: end - start })
      plain.push((start, end))
    } else {
      footprint.clear()
      plain.clear()
    }
  }

  for half in -4..=4 {
    for nudge in 0..=4 {
      near = Bound { half, nudge }.address()
      for at in near - 1..=near + 1 {
        expect footprint.has(at) == plain.any(((start, end)) => start <= at < end)
      }
    }
  }
}

test "a footprint has no address below 0, or past its table" {
  var footprint = Footprint.new()
  footprint.add(Room { address: 0, size: page_size })
  expect footprint.has(0) and footprint.has(page_size - 1)
  expect not footprint.has(each(Int.min_value(), -1, page_size, Int.max_value()))
}
