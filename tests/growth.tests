// A machine doesn't keep growing as routines come and go.
import livepatch { Entry, Machine, page_size }
import ./controller { controller }
import ./helpers { add, bytes_held, move, pages_held }
import ./supervisor { update }

test "a machine that keeps adding and removing routines doesn't keep growing" {
  set_time_limit(120s)
  var (machine, arm) = controller()
  var early = 0
  for round in 0..100_000 {
    if round == 100 { early = bytes_held(machine) }
    update(edit machine, [add("helper {round}", 0x4000, [7])], arm: arm)
    update(edit machine, [:remove("helper {round}")], arm: arm)
  }

  expect machine.pages_in_use() == 2 and bytes_held(machine) <= early
}

// The index of routines keeps 24 bytes for each page up to the highest that has had code, and a
// list may reserve as much again. So that's all that a helper can leave behind as it climbs.
test "a page that has lost its routines keeps nothing but its place in the index" {
  var machine = Machine.new(1000 * page_size)
  machine.load("main", 0x1000, [1, 1, 1, 1])
  arm = machine.spawn("arm")
  climbs = each(false, true)
  var early = 0
  for n in 2..1000 {
    if n == 10 { early = bytes_held(machine) }
    update(
      edit machine,
      [add("helper", (if climbs { n } else { 1001 - n }) * page_size, [7])],
      arm: arm,
    )
    update(edit machine, [:remove("helper")], arm: arm)
  }

  expect bytes_held(machine) <= early + if climbs { 2 * 24 * 1000 } else { 0 }
}

test "a large patch that's rolled back holds no memory afterwards" {
  var (machine, arm) = controller()
  update(edit machine, [add("first", 0x4000, [7])], keeps_patch: false, arm: arm)
  before = bytes_held(machine)
  patch = List.filled_by(0x7000, n => add("helper {n}", 0x9000 + n, [7]))
  update(edit machine, patch, keeps_patch: false, arm: arm)
  expect pages_held(machine) == before / page_size
}

// The rest of this file is for test/growth.sh, which compares the most memory that `churn` holds.

const pages = 32

// How many routines each page keeps.
table Kept | count: Int {
  nothing  | 0
  one      | 1
  few      | 5
  many     | 33
}

// How the helpers leave their page.
type Exit = removed | removed_one_by_one | moved_away | merged | rolled_back

// Puts helpers on a page after the routines that it keeps, and has them leave again.
fn Machine.visit(edit self, address: Int, exit: Exit) {
  names = List.filled_by(200, n => "helper {n}")
  additions = List.filled_by(names.size, n => add(names[n], address + n, [7]))
  update(edit self, additions, keeps_patch: exit is not :rolled_back)

  removals = names.map(name => Entry.remove(name))
  match exit {
    :removed => update(edit self, removals)
    :removed_one_by_one => for removal in removals { update(edit self, [removal]) }
    :moved_away => {
      update(edit self, List.filled_by(names.size, n => move(names[n], pages * page_size + n, [7])))
      update(edit self, removals)
    }
    :merged => {
      update(edit self, removals + [add("merged", address, [7], spare: names.size - 1)])
      update(edit self, [:remove("merged")])
    }
    :rolled_back => {}
  }
}

// Has helpers visit `rounds` pages in turn, from the last one down, since an update briefly takes
// the most for that one. A few visits to it come first, so that the tables whose size depends on
// the routines' ids have settled.
fn churn(kept: Kept, exit: Exit, rounds: Int) {
  var machine = Machine.new((pages + 1) * page_size)
  machine.load("last", (pages + 1) * page_size - 1, [1])
  for page in 0..pages {
    for n in 0..kept.count { machine.load("kept {page} {n}", page * page_size + n, [1]) }
  }

  before = machine.pages_in_use()
  for _ in 0..4 { machine.visit((pages - 1) * page_size + kept.count, exit) }
  for page in reverse pages - rounds..pages { machine.visit(page * page_size + kept.count, exit) }
  expect machine.pages_in_use() == before
}

test "helpers that come and go leave as many pages in use as before" {
  churn(:few, each(Exit.all), 2)
}
