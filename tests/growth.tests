// Rounds of helpers that come and go. test/growth.sh compares the most memory that they hold.
import livepatch { Entry, Machine, page_size }
import ./helpers { add, move }
import ./supervisor { update }

const pages = 32

// How many routines each page keeps.
table Kept | count: Int {
  nothing  | 0
  one      | 1
  few      | 5
  many     | 33
}

// How the helpers leave their page.
type Exit = removed | removed_one_by_one | moved_away | merged | rolled_back

// Puts helpers on a page after the routines that it keeps, and has them leave again.
fn Machine.visit(edit self, address: Int, exit: Exit) {
  names = List.filled_by(200, n => "helper {n}")
  additions = List.filled_by(names.size, n => add(names[n], address + n, [7]))
  update(edit self, additions, keeps_patch: exit is not :rolled_back)

  removals = names.map(name => Entry.remove(name))
  match exit {
    :removed => update(edit self, removals)
    :removed_one_by_one => for removal in removals { update(edit self, [removal]) }
    :moved_away => {
      update(edit self, List.filled_by(names.size, n => move(names[n], pages * page_size + n, [7])))
      update(edit self, removals)
    }
    :merged => {
      update(edit self, removals + [add("merged", address, [7], spare: names.size - 1)])
      update(edit self, [:remove("merged")])
    }
    :rolled_back => {}
  }
}

// Has helpers visit `rounds` pages in turn, from the last one down, since an update briefly takes
// the most for that one. A few visits to it come first, so that the tables whose size depends on
// the routines' ids have settled.
fn churn(kept: Kept, exit: Exit, rounds: Int) {
  var machine = Machine.new((pages + 1) * page_size)
  machine.load("last", (pages + 1) * page_size - 1, [1])
  for page in 0..pages {
    for n in 0..kept.count { machine.load("kept {page} {n}", page * page_size + n, [1]) }
  }

  before = machine.pages_in_use()
  for _ in 0..4 { machine.visit((pages - 1) * page_size + kept.count, exit) }
  for page in reverse pages - rounds..pages { machine.visit(page * page_size + kept.count, exit) }
  expect machine.pages_in_use() == before
}

test "the rounds end with the pages that they began with" { churn(:few, each(Exit.all), 2) }
