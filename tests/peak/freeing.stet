// Fails unless `finish` gives memory back, going by the operating system's count of this process.
//
// Several machines are patched in turn, and all stay alive. If each update's pages are freed, the
// next one reuses them, and the peak stays where the first update left it.
import livepatch { Change, Machine }
import ../supervisor { conclude }
import ./process { peak_bytes }

const code_size = 8 << 20
const machine_count = 8
const rounds = 10

fn loaded_machine() -> Machine {
  var machine = Machine.new(code_size)
  machine.load("all", 0, [255], spare: code_size - 1)
  machine
}

fn main() -> u8 {
  var patch = [Change { routine: "all", code: List.filled(code_size, u8(255)) }]
  var machines = List.filled_by(machine_count, _ => loaded_machine())
  loaded = peak_bytes()

  var after_first = 0
  for round in 0..rounds {
    patch[0].code.fill(u8(round + 1))
    for edit machine in machines {
      machine.begin(patch)
      conclude(edit machine, keeps_patch: round % 2 == 0)
      if after_first == 0 { after_first = peak_bytes() }
    }
  }

  first = after_first - loaded
  rest = peak_bytes() - after_first
  Console.print("The first update raised the peak by {first} bytes, and all the rest by {rest}.")
  if first < code_size / 2 {
    Log.line("the peak doesn't show the copied pages, so it can't show a leak")
    return 1
  }

  if rest > code_size / 2 {
    Log.line("finished updates are holding on to memory")
    return 1
  }

  0
}
