// Three routines of 10 bytes, end to end from address 0.
fn three() -> Layout {
  var layout = Layout.new()
  for n, name in ["a", "b", "c"] { layout.add(name, Room { address: 10 * n, size: 10 }) }
  layout
}

fn to(name: Str, address: Int, size: Int) -> (Text, Room?) { (name, Room { address, size }) }

fn away(name: Str) -> (Text, Room?) { (name, none) }

// The first letter of the routine at every fifth address.
fn Layout.sketch(self, view: View) -> Text {
  List.filled_by(8, n => @name_at(view, 5 * n) else ".").join("")
}

test "moves show in the patched view alone, until one view is kept" {
  var layout = three()
  layout.propose(Map.of_pairs([to("a", 25, 10), to("d", 0, 5), away("c")]))
  expect layout.sketch(:base) == "aabbcc.." and layout.sketch(:patched) == "d.bb.aa."
  expect layout.room(:base, "d") is none and layout.room(:patched, "c") is none

  kept = each(View.all)
  before = layout.sketch(kept)
  layout.keep_only(kept)
  expect layout.sketch(each(View.all)) == before and not layout.has_moves()
}

test "a room may cover routines that leave, but not one that stays behind them" {
  var layout = three()
  expect layout.propose(Map.of_pairs([to("a", 0, 21), away("b")])) fails Overlap {
    routine: "a",
    other: "c",
  }

  expect layout.propose(Map.of_pairs([to("a", 0, 20), away("b")])) succeeds
}

test "two new rooms can't overlap" {
  var layout = three()
  expect layout.propose(Map.of_pairs([
    to("e", 49, 1),
    to("f", 90, 1),
    to("d", 40, 10),
  ])) fails Overlap { routine: "e", other: "d" }
  expect not layout.has_moves()
}
