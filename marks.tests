test "marked ranges may touch and overlap, in any order" {
  var marks = Marks.new()
  for (address, size) in [(8, 2), (2, 3), (5, 1), (3, 1), (8, 2)] { marks.add(address, size) }
  for at in -2..12 { expect marks.has(at) == (at is 2..=5 | 8 | 9) }
}

test "a marked range may end past the largest Int, and doesn't wrap around" {
  var marks = Marks.new()
  top = Int.max_value()
  marks.add(top - 1, top)
  expect marks.has(top - 1) and marks.has(top)
  expect not marks.has(each(top - 2, 0, -1, Int.min_value()))
}

fn refusal_of(address: Int, size: Int) -> Text {
  var marks = Marks.new()
  marks.add(address, size) catch error { return "{error}" }
  "accepted"
}

test refusal_of {
  0, 1  => "accepted"
  0, 0  => "the size has to be at least 1"
  9, -1 => "the size has to be at least 1"
  -1, 0 => "the size has to be at least 1"
  -1, 2 => "the range can't start below address 0"
}
