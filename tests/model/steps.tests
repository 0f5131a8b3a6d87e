// The calls that a machine and the model are both given. Their arguments come from a few values, so
// that routines, frames and marks often meet.
import livepatch { Change, Entry, Placement, page_size }
import ./model { data_size, page_count }

// At first there are four routines of 8 bytes, end to end. The second crosses a page boundary.
pub const names: List<Text> = ["a", "b", "c", "d", "e", "f"]
pub const code_start = 0x1000 - 12
pub const code_size = 32

// Addresses are drawn from around the first routines, the start of data, two pages that begin
// unmapped, and the end of the machine.
const zones = [code_start, 0x2000 - 28, 0x5000 - 12, page_count * page_size - 28]

pub type Few = u8 where it < 4
pub type Name = u8 where it < 6
pub type Offset = Int where -2 <= it < code_size + 2
pub type PageNumber = u8 where it < page_count
pub type DataSpot = Int where 0 <= it <= data_size - 4
pub type Code = List<Few> where it.size <= 9

pub data Spot { zone: Few, offset: Offset }

pub fn Spot.address(self) -> Int { zones[@zone] + @offset }

pub data Place { spot: Spot, code: Code, spare: Few }

pub fn Place.of(self, name: Name) -> Placement {
  spare = [0, 0, 3, page_size + 1][@spare]
  Placement { routine: names[name], address: @spot.address(), code: bytes_of(@code), spare }
}

fn bytes_of(code: Code) -> List<u8> { code.map(byte => u8(byte)) }

// A range to mark. It starts at a spot, or else at -1.
pub data Extent { spot: Spot?, length: Length }

pub fn Extent.address(self) -> Int { @spot.map(spot => spot.address()) else -1 }

pub table Length | size: Int {
  negative       | -1
  zero           | 0
  one            | 1
  few            | 12
  page           | 4096
  huge           | 1 << 40
}

pub fn change_of(name: Name, code: Code) -> Change {
  Change { routine: names[name], code: bytes_of(code) }
}

pub type Item = change(Name, Code) | add(Name, Place) | move(Name, Place) | remove(Name)

pub fn Item.entry(self) -> Entry {
  match self {
    :change(name, code) => :change(change_of(name, code))
    :add(name, place) => :add(place.of(name))
    :move(name, place) => :move(place.of(name))
    :remove(name) => :remove(names[name])
  }
}

// A step that names a task does so by its position, and is skipped if there's none there.
pub type Step =
  | spawn
  | exit(Few)
  | write(Few, DataSpot, u32)
  | checkpoint(Few, Spot, List<Spot>)
  | load(Name, Place)
  | map_data(PageNumber)
  | mark(Extent)
  | begin(List<(Name, Code)>)
  | begin_entries(List<Item>)
  | confirm
  | roll_back
  | finish
