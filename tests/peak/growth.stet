// Fails if adding and removing routines makes a machine grow, going by the operating system's count
// of this process. That's a peak, so each run needs a process of its own.
import livepatch { Machine, Placement, page_size }
import ../supervisor { update }
import ./process { peak_bytes }

const megabyte = 1_000_000

// Adds `count` helpers, end to end from `address`, and then removes them. Last first is quickest.
fn add_and_remove(edit machine: Machine, address: Int, count: Int, size: Size) {
  update(edit machine, List.filled_by(count, n => {
    :add(Placement { routine: "h{n}", address: address + n * size, code: [7], spare: size - 1 })
  }))

  update(edit machine, List.filled_by(count, n => :remove("h{count - 1 - n}")))
}

// Each page keeps one routine of `size` bytes, and is filled with helpers of that size in its turn.
fn stays_level(size: Size) -> Bool {
  pages = 4096
  var machine = Machine.new(pages * page_size), first = 0
  for page in 0..pages {
    machine.load("keeper {page}", page * page_size, [1], spare: size - 1)
  }

  for page in 0..pages {
    add_and_remove(edit machine, page * page_size + size, page_size / size - 1, size)
    if page == 0 { first = peak_bytes() }
  }

  Console.print("The peak was {first} bytes after the first page, and {peak_bytes()} at the end.")
  peak_bytes() - first <= 3 * megabyte
}

// One helper visits each empty page. The page table and the index each take 24 bytes for a page,
// which comes to 43 MB, and the process itself takes a few more.
fn keeps_only_the_index() -> Bool {
  pages = 900_000
  var machine = Machine.new(pages * page_size)
  for page in 0..pages { add_and_remove(edit machine, page * page_size, 1, 1) }
  Console.print("The peak was {peak_bytes()} bytes after {pages.with_commas()} empty pages.")
  peak_bytes() <= 2 * 24 * pages + 5 * megabyte
}

fn main() -> u8 {
  is_right = match Env.args() {
    ["full", size] => stays_level(Size(size.to_int() else panic("the size is a number")))
    ["empty"] => keeps_only_the_index()
    else => panic("the arguments are `full SIZE` or `empty`")
  }

  if is_right { return 0 }
  Log.line("removed routines are holding on to memory")
  1
}
