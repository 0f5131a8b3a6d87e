# livepatch
Patches the code of a simulated machine while its tasks keep running.

A `Machine` has paged memory and two views of it, which hold the old and the patched code at the same addresses. Only the code pages that a patch changes are copied, and all data is shared. Each task reports its call stack at checkpoints, and switches views at the first one where it's outside every changed routine. The package doesn't run code. That's the job of your interpreter or simulator, which reads and writes through it.

Add it with `stet add PATH/TO/THIS/FOLDER plant/livepatch`, and then:

```stet
import plant/livepatch { Change, Machine }

fn main() {
  var machine = Machine.new(0x1_0000)
  machine.load("main_loop", 0x1000, [1, 1, 1, 1])
  machine.load("weld", 0x1100, [2, 2], spare: 14)  // A patch may grow it to 16 bytes.
  machine.map_data(0x8000, 0x1000)
  arm = machine.spawn("arm")

  machine.begin([Change { routine: "weld", code: [9, 9, 9] }])

  // The arm is at 0x1101 in weld, and will return to 0x1002 in main_loop.
  _ = machine.checkpoint(arm, 0x1101, [0x1002])
  for holdout in machine.holdouts() { Console.print("{holdout}") }  // arm is inside weld, …
  Console.print("{machine.read_u8(arm, 0x1100)}")                   // 2

  _ = machine.checkpoint(arm, 0x1002, [])          // It has returned, so it switches.
  Console.print("{machine.read_u8(arm, 0x1100)}")  // 9

  machine.confirm()
  Console.print("{machine.finish()} page freed")  // 1 page freed
}
```

demo/main.stet is a longer example, in which three robot arms run a small program and one jams in the routine that's being patched. Build and run it with `stet build demo/main.stet -o tmp/demo && tmp/demo`.

## The calls
| Call | What it does |
|-|-|
| `Machine.new(size)` | Makes a machine with addresses from 0 up to `size`. Pages have 4,096 bytes. |
| `map_data(address, size)` | Maps whole pages of zeros, at any time. |
| `load(name, address, code, spare)` | Adds a routine, when there's no update. Code is read-only to tasks. |
| `spawn(name)`, `exit(task)`, `view(task)` | Add a task, remove it, and say whether it's in the `:base` or the `:patched` view. |
| `read`, `write`, `read_u8`, `write_u8`, and the same for `u32` and `u64` | Reach memory as a task does. Numbers are little-endian. |
| `inspect(view, address, edit into)` | Reads either view without being a task. |
| `begin(patch)` | Prepares the patched view, from new code for some routines. |
| `checkpoint(task, pc, return_addresses)` | Reports a stack, outermost call first. Returns `:settled`, `:switched` or `:held`. |
| `holdouts()`, `holdout_count()` | Who has yet to switch. Each has reached no checkpoint, is inside a changed routine, or has an address on its stack that's in no routine. |
| `confirm()`, `roll_back()` | Decide for or against the patch, at any point and for good. After `roll_back`, tasks switch back by the same rule. |
| `finish()` | Frees the pages that the tasks have left, and allows the next update. It's refused until there's a decision and no holdout. |
| `stage`, `pages_in_use()` | Where the update stands, and how many pages are allocated. |

The machine takes a task's word for its stack, so report all of it. For a task that's asleep, call `checkpoint` on its behalf. To share a machine between threads, put it behind a `locked port`, as tests/cores.tests does.

## What's proved
- A checkpoint switches a task exactly when it has yet to switch, and every frame that it reports is in a known routine whose bytes are the same in both views. No byte of a routine on that stack changes under it, and no other call moves it to other code.
- A write that succeeds is in both views at once, and changes no other byte. It succeeds exactly when the task is alive and the whole range is data. A read gives what the task's view holds. That's for `read` and `write`. The forms for one number, which call them, are only tested.
- During an update, old code is given up only by `finish`, only after `confirm`, and only when no task is left in it. `finish` changes no byte that any task sees.
- After `begin`, the patched view has the patch's code, the views differ only in the routines that it names, and every task still sees what it did. Which patches it accepts is only tested.
- `holdouts` lists exactly the tasks that have yet to switch. Their names and reasons are only tested.
- A call that's refused leaves the machine as it was.
- A checkpoint never panics, allocates or frees.

Also only tested are what `load` and `map_data` accept and put in memory, how many pages are copied and freed, that an exited task's id stays dead, and sharing between threads. The main test compares a machine with a plain model through long runs of updates. Outside `checkpoint`, indexes and sums that aren't proved safe are checked at run time.

## Speed
A switch sets one field and lowers one count. The check before it looks up each frame among the routines of one page. That these take constant time is measured, and not proved. bench/main.stet gave these times on one core. The larger machine doesn't fit in the processor's caches.

| | 100 routines, 1,000 tasks | 1,000,000 of each |
|-|-:|-:|
| A checkpoint with nothing to do | 4 ns | 16 ns |
| One that switches, with 1 frame | 20 ns | 16 ns |
| One that switches, with 17 scattered frames | 220 ns | 790 ns |
| `read_u32` | 3 ns | 3 ns |

`begin` and `finish` take time in proportion to the patched routines and pages, and `holdouts` to the most tasks that there have been at once.
