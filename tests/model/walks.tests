// Long runs of steps for the comparison. Generated lists are too short to get through several
// updates, so these are drawn by hand.
import random
import ./comparison { run }
import ./model { data_size, page_count }
import ./steps { Code, Extent, Few, Item, Length, Name, PageNumber, Place, Spot, Step, code_size }

// How often each kind of step is drawn, in each of three mixes. The covering mix has no loads or
// new data, which could take the covering routine's place for good.
table Kind         | in_place: Int | relocating: Int | covering: Int {
  spawn            | 2             | 2               | 3
  exit             | 1             | 1               | 1
  write            | 1             | 1               | 1
  begin            | 1             | 1               | 0
  confirm          | 1             | 1               | 1
  roll_back        | 1             | 1               | 1
  finish           | 2             | 2               | 2
  checkpoint       | 7             | 7               | 7
  load_or_map      | 0             | 1               | 0
  exit_oldest      | 0             | 2               | 2
  begin_entries    | 0             | 7               | 0
  cover_or_uncover | 0             | 0               | 8
}

// This walk is for new code in place. Its frames are all around the first routines.
fn in_place_walk(seed: u64, size: Size) -> List<Step> {
  draw_steps(seed, size, kind => kind.in_place, frame_zone: 0)
}

test "a machine agrees with the model through many updates in place" (seed: u64) {
  _ = run(in_place_walk(seed, 300))
}

test "the walk in place does finish updates" {
  expect run(in_place_walk(1, 3000)).kept_in_place >= 10
}

// This one is for patches that add, move and remove routines, with loads and new data in their way.
fn relocating_walk(seed: u64, size: Size) -> List<Step> {
  draw_steps(seed, size, kind => kind.relocating, frame_zone: none)
}

test "a machine agrees with the model as routines are added, moved and removed" (seed: u64) {
  _ = run(relocating_walk(seed, 300))
}

test "the relocating walk does keep some moves, and roll others back" {
  tally = run(relocating_walk(1, 8000))
  expect tally.kept_moves >= 10 and tally.rolled_back_moves >= 10
}

// This one is for tasks that switch from firmware. It's a relocating walk with a handful of marks.
fn marked_walk(seed: u64, size: Size) -> List<Step> {
  var steps = relocating_walk(seed, size), rng = random.new(~seed)
  for _ in 0..6 {
    extent = Extent { spot: draw_spot(edit rng), length: Length.all[rng.below(Length.all.size)] }
    steps.insert(rng.below(size / 2), :mark(extent))
  }

  steps
}

test "a machine agrees with the model when some addresses are marked" (seed: u64) {
  _ = run(marked_walk(seed, 300))
}

test "the marked walk does switch tasks that are in firmware" {
  expect run(marked_walk(1, 4000)).switched_in_firmware >= 10
}

// The routine that covers every frame of a covering walk.
const cover_name: Name = 5
const cover_start = Spot { zone: 2, offset: -2 }

// This one is for tasks that are held in firmware, which the marked walk seldom has. Each patch
// adds or removes a routine that covers every frame, and those addresses are marked partway
// through.
fn covering_walk(seed: u64, size: Size) -> List<Step> {
  var steps = draw_steps(seed, size, kind => kind.covering, frame_zone: cover_start.zone)
  var rng = random.new(~seed)
  steps.insert(rng.below(size / 2), :mark(Extent { spot: cover_start, length: :page }))
  steps
}

test "a machine agrees with the model when patches are in the way of marked frames" (seed: u64) {
  _ = run(covering_walk(seed, 100))
}

test "the covering walk does hold tasks that are in firmware" {
  expect run(covering_walk(1, 1000)).held_in_firmware >= 10
}

// Draws each kind of step as often as its weight says. If `frame_zone` is none, frames may be in
// any.
fn draw_steps(seed: u64, size: Size, weight: fn(Kind) -> Int, frame_zone: Few?) -> List<Step> {
  kinds = Kind.all.flat_map(kind => List.filled(weight(kind), kind))
  var rng = random.new(seed)
  List.filled_by(size, _ => {
    who = Few(rng.below(4))
    kind = kinds[rng.below(kinds.size)]
    draw_step(edit rng, kind, who, frame_zone)
  })
}

fn draw_step(edit rng: random.Rng, kind: Kind, who: Few, frame_zone: Few?) -> Step {
  match kind {
    :spawn => :spawn
    :exit => :exit(who)
    :write => :write(who, rng.below(data_size - 3), u32(rng.below(1 << 32)))
    :begin =>
      :begin(List.filled_by(1 + rng.below(2), _ => (Name(rng.below(4)), draw_code(edit rng))))
    :confirm => :confirm
    :roll_back => :roll_back
    :finish => :finish
    :checkpoint => {
      frames = List.filled_by(1 + rng.below(3), _ => {
        spot = draw_spot(edit rng)
        Spot { ..spot, zone: frame_zone else spot.zone }
      })

      :checkpoint(who, frames[0], frames[1..])
    }
    :load_or_map => if rng.below(8) == 0 {
      :map_data(PageNumber(rng.below(page_count)))
    } else {
      :load(draw_name(edit rng), draw_place(edit rng))
    }
    :exit_oldest => :exit(0)
    :begin_entries => :begin_entries(List.filled_by(1 + rng.below(3), _ => draw_item(edit rng)))
    :cover_or_uncover => if rng.below(2) == 0 {
      :begin_entries([:add(cover_name, Place { spot: cover_start, code: [], spare: 3 })])
    } else {
      :begin_entries([:remove(cover_name)])
    }
  }
}

fn draw_name(edit rng: random.Rng) -> Name { Name(rng.below(6)) }

fn draw_code(edit rng: random.Rng) -> Code {
  Code(List.filled_by(rng.below(10), _ => Few(rng.below(2))))
}

fn draw_spot(edit rng: random.Rng) -> Spot {
  Spot { zone: Few(max(rng.below(7) - 3, 0)), offset: rng.below(code_size + 4) - 2 }
}

fn draw_place(edit rng: random.Rng) -> Place {
  Place { spot: draw_spot(edit rng), code: draw_code(edit rng), spare: Few(rng.below(4)) }
}

fn draw_item(edit rng: random.Rng) -> Item {
  name = draw_name(edit rng)
  match rng.below(7) {
    0 => :change(name, draw_code(edit rng))
    1..=3 => :add(name, draw_place(edit rng))
    4 | 5 => :move(name, draw_place(edit rng))
    else => :remove(name)
  }
}
