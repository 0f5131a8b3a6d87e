// The ranges of addresses that the supervisor has marked as firmware.

pub type MarkError = empty | negative_address

MarkError is Shown {
  fn text(self) -> Text {
    match self {
      :empty => "the size has to be at least 1"
      :negative_address => "the range can't start below address 0"
    }
  }
}

// It keeps its size and not its end, which may be too large for an Int.
data Mark { address: Int, size: Int } where address >= 0

// A machine has only a handful, so they're neither sorted nor merged.
pub type Marks { all: List<Mark> = [] }

// What `has` works out, in a proof's numbers, which can't overflow.
pub spec fn Marks.covers(self, at: Int) -> Bool {
  any mark in @all { mark.address <= at < mark.address + mark.size }
}

pub fn Marks.new() -> Marks {
  claim every at: Int { not result.covers(at) }

  Marks {}
}

pub fn Marks.add(edit self, address: Int, size: Int) fails MarkError {
  claim succeeds == (size >= 1 and address >= 0)
  claim if succeeds {
    every at: Int {
      @covers(at) == ((old self).covers(at) or address <= at < address + size)
    }
  }

  claim if fails { identical(self, old self) }

  if size < 1 { fail :empty }
  if address < 0 { fail :negative_address }
  @all.push(Mark { address, size })
}

pub fn Marks.has(self, at: Int) -> Bool {
  claim result == @covers(at)

  @all.any(mark => mark.address <= at and at - mark.address < mark.size)
}
