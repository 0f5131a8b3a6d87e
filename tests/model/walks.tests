// Long runs of steps for the comparison. Generated lists are too short to get through several
// updates, so these are drawn by hand.
import random
import ./comparison { run }
import ./model { data_size, page_count }
import ./steps { Code, Extent, Few, Item, Length, Name, PageNumber, Place, Spot, Step, code_size }

fn draw_name(edit rng: random.Rng) -> Name { Name(rng.below(6)) }

fn draw_code(edit rng: random.Rng) -> Code {
  Code(List.filled_by(rng.below(10), _ => Few(rng.below(2))))
}

fn draw_spot(edit rng: random.Rng) -> Spot {
  Spot { zone: Few(max(rng.below(7) - 3, 0)), offset: rng.below(code_size + 4) - 2 }
}

fn draw_place(edit rng: random.Rng) -> Place {
  Place { spot: draw_spot(edit rng), code: draw_code(edit rng), spare: Few(rng.below(4)) }
}

fn draw_item(edit rng: random.Rng) -> Item {
  name = draw_name(edit rng)
  match rng.below(7) {
    0 => :change(name, draw_code(edit rng))
    1..=3 => :add(name, draw_place(edit rng))
    4 | 5 => :move(name, draw_place(edit rng))
    else => :remove(name)
  }
}

// A walk without `moves` only has new code in place.
fn long_walk(seed: u64, size: Size, moves: Bool) -> List<Step> {
  var rng = random.new(seed)
  List.filled_by(size, _ => {
    who = Few(rng.below(4))
    match rng.below(if moves { 26 } else { 16 }) {
      0 | 1 => Step.spawn
      2 => :exit(who)
      3 => :write(who, rng.below(data_size - 3), u32(rng.below(1 << 32)))
      4 => :begin(List.filled_by(1 + rng.below(2), _ => (Name(rng.below(4)), draw_code(edit rng))))
      5 => :confirm
      6 => :roll_back
      7 | 8 => :finish
      9..=15 => {
        spots = List.filled_by(1 + rng.below(3), _ => {
          spot = draw_spot(edit rng)
          if moves { spot } else { Spot { ..spot, zone: 0 } }
        })

        :checkpoint(who, spots[0], spots[1..])
      }
      16 => if rng.below(8) == 0 {
        :map_data(PageNumber(rng.below(page_count)))
      } else {
        :load(draw_name(edit rng), draw_place(edit rng))
      }
      17 | 18 => :exit(0)
      else => :begin_entries(List.filled_by(1 + rng.below(3), _ => draw_item(edit rng)))
    }
  })
}

test "they agree through many updates" (seed: u64, moves: Bool) {
  _ = run(long_walk(seed, 300, moves))
}

// A long walk with a handful of marks, at any points in it.
fn marked_walk(seed: u64, size: Size) -> List<Step> {
  var steps = long_walk(seed, size, true), rng = random.new(~seed)
  for _ in 0..6 {
    extent = Extent { spot: draw_spot(edit rng), length: Length.all[rng.below(Length.all.size)] }
    steps.insert(rng.below(size / 2), :mark(extent))
  }

  steps
}

test "they agree when some addresses are marked" (seed: u64) { _ = run(marked_walk(seed, 300)) }

test "a marked walk does switch tasks that are in firmware" {
  expect run(marked_walk(1, 4000)).switched_in_firmware >= 10
}

// A marked walk seldom has a frame where only the other view has a routine. In this one, each patch
// adds or removes a routine that covers every frame. Those addresses are marked partway through.
fn covering_walk(seed: u64, size: Size) -> List<Step> {
  spot = Spot { zone: 2, offset: -2 }
  var rng = random.new(~seed)
  var steps = long_walk(seed, size, true).map(step => match step {
    :checkpoint(who, pc, returns) =>
      Step.checkpoint(who, Spot { ..pc, zone: 2 }, returns.map(frame => Spot { ..frame, zone: 2 }))
    :begin(_) | :begin_entries(_) => :begin_entries([
      if rng.below(2) == 0 { :add(5, Place { spot, code: [], spare: 3 }) } else { :remove(5) },
    ])
    :load(_, _) | :map_data(_) => :spawn  // They could take that routine's place for good.
    else => step
  })

  steps.insert(rng.below(size / 2), :mark(Extent { spot, length: :page }))
  steps
}

test "they agree when patches are in the way of marked frames" (seed: u64) {
  _ = run(covering_walk(seed, 100))
}

test "a covering walk does hold tasks that are in firmware" {
  expect run(covering_walk(1, 1000)).held_in_firmware >= 10
}

test "a long walk does finish updates" {
  expect run(long_walk(1, 3000, false)).kept_in_place >= 10
  tally = run(long_walk(1, 8000, true))
  expect tally.kept_moves >= 10 and tally.rolled_back_moves >= 10
}
