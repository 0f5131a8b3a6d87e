// A set of addresses, which takes the same work to ask about however many it has.
//
// It's a table in three levels: regions, their pages, and a bit for each byte. A search would take
// longer in a larger set, and a table of every page would be slow to make for a small one.

import bitset { BitSet }
import ./memory { page_size }
import ./rooms { ValidRoom }

const region_pages = 64

// The addresses that the set has on one page. A whole page needs no bits.
data Cover { is_whole: Bool = false, offsets: BitSet = BitSet.new() }

// `used` has the numbers of the regions that aren't empty, so that `clear` doesn't walk the table.
pub type Footprint { regions: List<List<Cover>> = [], used: List<Size> = [] }
  claim every number in @used { number < @regions.size }
  claim every number, covers in @regions { covers.is_empty() or @used.has(number) }

pub fn Footprint.new() -> Footprint {
  claim every at: Int { not result.has(at) }

  Footprint {}
}

pub fn Footprint.has(self, address: Int) -> Bool {
  page = address / page_size
  address >= 0
    and @regions.get(page / region_pages) is some(covers)
    and covers.get(page % region_pages) is some(cover)
    and (cover.is_whole or cover.offsets.has(address % page_size))
}

// Adds a room's addresses.
pub fn Footprint.add(edit self, room: ValidRoom) {
  claim every at: Int { @has(at) == ((old self).has(at) or room.has(at)) }

  for page in room.first_page()..room.end_page() {
    invariant every at: Int {
      @has(at) == ((old self).has(at) or (room.has(at) and at < page * page_size))
    }

    first = page * page_size
    @add_on_page(page, max(room.address - first, 0), min(room.end() - first, page_size))
  }
}

fn Footprint.add_on_page(edit self, page: Size, from: Size, to: Size) {
  require from < to <= page_size
  claim every at: Int {
    @has(at) == ((old self).has(at) or from <= at - page * page_size < to)
  }

  region = page / region_pages
  @regions.grow_to(region + 1, [])
  edit covers = @regions[region]
  if covers.is_empty() { @used.push(region) }
  covers.grow_to(page % region_pages + 1, Cover {})
  edit cover = covers[page % region_pages]
  if to - from == page_size { cover.is_whole = true } else { _ = cover.offsets.add_range(from, to) }
}

// Removes every address, and frees all but the table of regions.
pub fn Footprint.clear(edit self) {
  claim every at: Int { not @has(at) }

  for region in @used { @regions[region] = [] }
  @used = []
}
