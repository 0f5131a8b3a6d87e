# livepatch
Patches the code of a simulated machine while its tasks keep running.

A `Machine` has paged memory and two views of it, which hold the old and the patched code at the same addresses. A patch may replace, add, move and remove routines. Only the code pages that it changes are copied, and all data is shared. Each task reports its call stack at checkpoints, and switches views at the first one where it's outside every changed routine. The package doesn't run code. That's the job of your interpreter or simulator, which reads and writes through it.

Add it with `stet add PATH/TO/THIS/FOLDER plant/livepatch`, and then:

```stet
import plant/livepatch { Change, Machine }

fn main() {
  var machine = Machine.new(0x1_0000)
  machine.load("main_loop", 0x1000, [1, 1, 1, 1])
  machine.load("weld", 0x1100, [2, 2], spare: 14)  // A patch may grow it to 16 bytes.
  machine.map_data(0x8000, 0x1000)
  arm = machine.spawn("arm")

  machine.begin([Change { routine: "weld", code: [9, 9, 9] }])

  // The arm is at 0x1101 in weld, and will return to 0x1002 in main_loop.
  _ = machine.checkpoint(arm, 0x1101, [0x1002])
  Console.print("{machine.holdouts()[0]}")         // arm is inside weld, at address 4353
  Console.print("{machine.read_u8(arm, 0x1100)}")  // 2

  _ = machine.checkpoint(arm, 0x1002, [])          // It has returned, so it switches.
  Console.print("{machine.read_u8(arm, 0x1100)}")  // 9

  machine.confirm()
  Console.print("{machine.finish()} page freed")  // 1 page freed
}
```

demo/main.stet is a longer example, in which three robot arms run a small program and one jams in the routine that's being patched. Build and run it with `stet build demo/main.stet -o tmp/demo && tmp/demo`.

## A fix that outgrows its room
`begin_entries` takes any mix of `:change`, `:add`, `:move` and `:remove`, in any order. The layout is judged as the patched view will have it, so a room may use addresses that the same patch vacates. A move to a routine's present address resizes it.

**Fixing calls and stored pointers to a moved or removed routine is your job.** The machine doesn't know what its bytes mean. Put each caller's new code in the same patch, or have your interpreter find routines with `room_seen_by`, which answers for the code that a task reads. Data is shared, so a pointer that's stored there can't be right for both views. Store something that you can look up instead, such as a name's number. A caller that you patch counts as changed, so its tasks wait until they've left it too.

```stet
import plant/livepatch { Change, Machine, Placement }

fn main() {
  var machine = Machine.new(0x1_0000)
  machine.load("main_loop", 0x1000, [1, 1, 1, 1])
  machine.load("cycle", 0x1004, [0xca, 0x07, 0x10])  // It calls weld, at 0x1007.
  machine.load("weld", 0x1007, [2, 2])
  arm = machine.spawn("arm")

  // The new weld is too long for its room, and calls a helper.
  machine.begin_entries([
    :move(Placement { routine: "weld", address: 0x3000, code: [9, 0xca, 0x10, 0x30], spare: 12 }),
    :add(Placement { routine: "clamp", address: 0x3010, code: [7] }),
    :change(Change { routine: "cycle", code: [0xca, 0x00, 0x30] }),  // The call follows weld.
  ])

  _ = machine.checkpoint(arm, 0x1002, [])  // It's in main_loop, so it switches.
  if machine.room_seen_by(arm, "weld") is some(room) {
    Console.print("weld has {room.size} bytes at {room.address.hex(4)}")  // weld has 16 bytes at 3000
  }

  machine.confirm()
  _ = machine.finish()  // The addresses that weld had can now be used again.
}
```

**A view's name only holds until the update is finished.** `finish` renames the tasks' view to `:base`, and the next update gives `:patched` to other code. So don't look a routine up for a task by passing its `view` to `room_of` or `routine_at`: another thread may finish the update and begin the next in between. `room_seen_by` and `routine_seen_by` take one step, and their answers hold until that task switches or exits, or a routine is loaded.

A view maps a code page exactly when one of its routines' rooms touches it, and has zeros there outside every room. So an address can fault in just one view.

## Frames that aren't the program's
A frame that's in no routine holds its task, since the stack could be hiding a changed routine. But real stacks have calls into the boot ROM, stubs in RAM, and the processor's marker for an interrupt's return. Mark those addresses as firmware, and a checkpoint goes by the rest of the stack, in a rollback too.

**Report the whole stack, including the frames that were interrupted.** A marker doesn't stand for them. If you leave them out, a task can switch, and then resume in the middle of the new code.

```stet
import plant/livepatch { Change, Machine }

fn main() {
  var machine = Machine.new(0x1_0000)
  machine.load("main", 0x1000, [1, 1, 1, 1])
  machine.load("weld", 0x1004, [2, 2])
  machine.load("on_timer", 0x1100, [3, 3])
  machine.mark_firmware(0xffff_fff0, 16)
  arm = machine.spawn("arm")
  machine.begin([Change { routine: "weld", code: [9, 9] }])

  // main called weld, which was interrupted and will resume at 0x1005. So the stack has main's
  // return address, one more than where weld will resume, and then the processor's marker.
  Console.print("{machine.checkpoint(arm, 0x1100, [0x1002, 0x1005 + 1, 0xffff_fff9])}")  // held
  Console.print("{machine.holdouts()[0]}")  // arm is inside weld, at address 4102

  // Later it's interrupted in main, and will resume at 0x1002.
  Console.print("{machine.checkpoint(arm, 0x1100, [0x1002 + 1, 0xffff_fff9])}")  // switched
}
```

- As with routines, a return address belongs to the range that has the byte before it. So a mark of one byte at 0xFFFFFFF9 wouldn't cover that marker.
- A range needn't be whole pages. It may be on data, or partly or wholly outside the machine, and may touch or overlap others. It lasts as long as the machine.
- You can mark during an update. That counts from each task's next checkpoint, so a holdout keeps its reason until it reports again.
- Marking maps nothing, and adds no routine for `room_of` or `routine_at` to find.
- **A mark makes no difference at an address that a routine has in either view.** A changed routine still holds its task. So does a firmware frame that the switch would leave in the middle of a routine, such as one that the patch adds there. No patch is refused for that, but the task's reason is `:in_firmware`, as in "arm is in firmware at address 61456, where the other view has clamp". If that frame will never return, roll the patch back, which you can't do once you've confirmed it. In a rollback, the routine that it names is the old code's.

## The calls
| Call | What it does |
|-|-|
| `Machine.new(size)` | Makes a machine with addresses from 0 up to `size`. Pages have 4,096 bytes. |
| `map_data(address, size)` | Maps whole pages of zeros, at any time, where neither view has code. |
| `load(name, address, code, spare)` | Adds a routine, when there's no update. Code is read-only to tasks. |
| `spawn(name)`, `exit(task)`, `view(task)` | Add a task, remove it, and say whether it's in the `:base` or the `:patched` view. That name only holds until `finish`. |
| `read`, `write`, `read_u8`, `write_u8`, and the same for `u32` and `u64` | Reach memory as a task does. Numbers are little-endian. |
| `inspect(view, address, edit into)` | Reads either view without being a task. |
| `room_seen_by(task, name)`, `routine_seen_by(task, address)` | Give a routine's address and room, and the name of the routine that has an address, as a task sees them. Either may be none. Like a read, they fail with `NoSuchTask` if it has exited. |
| `room_of(view, name)`, `routine_at(view, address)` | Give the same for a view, without being a task. |
| `mark_firmware(address, size)` | Marks a range whose frames don't hold their task, at any time. It fails with a `MarkError` if the size is under 1 or the address is below 0. |
| `begin(patch)` | Prepares the patched view, from new code in place for some routines. It fails with a `PatchError`. |
| `begin_entries(patch)` | The same, for a patch that may also add, move and remove routines. It can fail with a `PlacementError` too. |
| `checkpoint(task, pc, return_addresses)` | Reports a stack, outermost call first. Returns `:settled`, `:switched` or `:held`. |
| `holdouts()`, `holdout_count()` | Who has yet to switch. Each has reached no checkpoint, is inside a changed routine, has an unmarked address on its stack that's in no routine, or is in firmware where only the other view has a routine. A stack is read by its task's own view. |
| `confirm()`, `roll_back()` | Decide for or against the patch, at any point and for good. After `roll_back`, tasks switch back by the same rule. |
| `finish()` | Releases the pages, names and addresses that only the abandoned view had, returns how far the pages in use fell, and allows the next update. It's refused until there's a decision and no holdout. |
| `stage`, `pages_in_use()` | Where the update stands, and how many pages are allocated. |

The machine takes a task's word for its stack, so report all of it. For a task that's asleep, call `checkpoint` on its behalf. To share a machine between threads, put it behind a `locked port`, as tests/cores.tests does.

The machine can't tell when you get these wrong, and each can put new code under a task that's partway through the old:
- **Interrupts.** A return address stands for the call just before it. So for a frame that was interrupted, report one more than the address where it will resume. A marker doesn't stand for the frames that were interrupted, so report those too.
- **New tasks.** `spawn` assumes an empty stack. During an update, start the task at the top of a routine, and don't give it a copy of another's stack, as `fork` would.
- **Several machines.** Only pass a machine the ids that it made. Another machine's id isn't refused if a task here has the same one.

## What's proved
**Tasks**
- A checkpoint switches a task exactly when it has yet to switch and every frame that it reports is safe. A frame is safe if it's in a routine whose address, room and bytes are the same in both views. It's also safe at a marked address that no routine has in either view.
- A switch never moves a routine on that stack, or changes one of its bytes. No other call moves a task to other code.
- Whatever is marked, a task never switches with a frame in the room that a changed routine has in either view, or with one that's in no routine and no marked range.
- `mark_firmware` accepts exactly the ranges whose size is at least 1 and that start at 0 or above, and never panics. It marks just those addresses, and changes nothing else: no task's view or reason, no page and no routine. A new machine has no marks, and no other call adds or removes one.
- Only `spawn` starts a task, and it starts in the view that the others are moving to. Only `exit` ends a task, and only the one that it names. That task's id stays dead.
- `holdouts` lists exactly the tasks that have yet to switch, each with the name that it was given. Its reason is the outermost frame that held it at its latest checkpoint, named by the routines of its own view. A frame that's in none of those is only called unknown if it wasn't marked at that checkpoint. If it was, the reason names the other view's routine there. If the task hasn't reported since the update began or was rolled back, the reason says so.
- A checkpoint never panics, allocates or frees.

**Data**
- A write succeeds exactly when the task is alive and the whole range is data. It's then in both views at once, and changes no other byte. No other call changes or unmaps data.
- A read succeeds exactly when the task is alive and the whole range is mapped in its view, and gives what the task's view holds. That goes for the forms for one number too, and `inspect` does the same for a view.
- No address makes a read, a write or `inspect` panic. A fault names the first address that couldn't be reached, says truly whether that's unmapped or code in that view, and leaves a reader's buffer alone.
- `map_data` accepts exactly the whole pages inside the machine that neither view maps, and fills them with zeros. Only it, `load`, `begin_entries` and `finish` change what a view maps, and a machine keeps its size.

**Code**
- A view maps a code page exactly when one of its routines' rooms touches it, and has zeros there outside every room. No two rooms in a view overlap, and none touches data. A page is only held twice if both views map it and they differ in it.
- `routine_at` names the routine whose room, as `room_of` gives it, has the address, and is none only if there isn't one.
- `room_seen_by` and `routine_seen_by` succeed exactly when the task is alive, and give those answers for the view that it reads. The answers change only when that task switches or exits, or a routine is loaded.
- `load` accepts a routine exactly when there's no update, its name is new, and its room is at least a byte, inside the machine, and clear of data and other routines. It puts the code in both views, and changes no other routine. It maps only the pages that the room touches, and the rest of a new page is zeros.
- `begin` accepts a patch exactly when there's no update, each change names a different routine and fits its room, and some byte would change. The patched view then has the patch's code, the views differ only in the routines that it names, and every task still sees what it did.
- `begin_entries` accepts a patch only if all of these hold. It's also proved to accept every such patch, provided that it reads the entries correctly, which is only tested.
  - There's no update, and some routine would change.
  - No name is listed twice, the added names are new, and the others exist.
  - New code in place fits, and each new room is at least a byte, inside the machine and clear of data.
  - No two routines would overlap afterwards.
- After `begin_entries`, the patched view has the rooms and the code that were asked for, and lacks the routines that were removed. Every other routine is the same in both views, and every task still sees the code and the faults that it did.
- Neither view's routines or code change from when an update has begun until `finish`, and beginning it doesn't change the base view's. Old code is given up only by `finish`, only after `confirm`, and only when no task is left in it.
- After `finish`, both views have the patch if it was confirmed. If it was rolled back, they have the routines, rooms, bytes and code pages from before it began. That holds whether or not there are tasks. No byte that a task sees has changed or been unmapped. The page table has no second copy of any page, and the result is how far `pages_in_use`, which counts the pages that the table holds, fell.

A call that's refused leaves the machine as it was.

The rules that say "only" or "no other call" cover each public method of `Machine`, including any that's added later.

**Where the proofs stop**
- They take your word for each stack and each mark. If a task reports a marked interrupt marker and leaves out the frames that were interrupted, it can switch in the middle of a changed routine.
- They're about one call at a time, and don't say that an update will ever finish. A frame that never returns can hold up an update, or its rollback, until its task exits.
- Checkpoints, reads, writes, `inspect` and `mark_firmware` are proved never to panic. For the other calls that's only tested, and the rules above hold whenever the call doesn't panic. Running out of memory isn't covered.

## What's only tested
- **That a switch takes constant time.** test/constant_time.sh counts the work of an update's first checkpoint, of its first and last switches and those between, and of held and settled checkpoints. It fails if any does more on a machine with 40 times the tasks, routines and pages, for a patch in place or one that adds, moves and removes, with or without marked frames. test/frames.sh checks that a marked frame costs just the same under a small patch as under a large one, in each of eight kinds of place, and with up to a million new routines for one on a code page. It also fails if a frame costs more in a deeper stack, or over twice as much on a page of 4,096 routines as on one of 64.
- **That freed pages are really given back.** tests/finishing.tests measures what a machine holds, apart from spare capacity, and test/freeing.sh watches a process's peak memory through 80 updates of 8 MB.
- **That a machine doesn't keep growing.** tests/finishing.tests measures it through 100,000 rounds of adding and removing a routine. test/growth.sh counts the heap, spare capacity included, as helpers come and go on pages that keep other routines. It also watches a process's peak as each of 4,096 pages is filled and emptied, and as one helper visits 900,000 empty pages.
- **That a refused `load`, `map_data` or `begin_entries` takes no memory for the size that it asked for.** tests/refusals.tests draws huge ranges, under a limit on memory.
- **That a mark takes no memory for its size.** tests/firmware.tests marks the largest range, under a limit on memory.
- **That `begin_entries` never refuses a valid patch by misreading an entry.** tests/model.tests checks which patches it accepts.
- **Sharing between threads,** in simulations of up to four cores, one of them through updates that run back to back.
- **The examples above.** test/readme.sh runs them, and compares what they print with their comments.
- Which error a refused call gives, apart from a read's or a write's, and the wording of messages.

tests/model.tests also compares a machine with a plain model through long runs of updates.

## Speed
A switch sets one field and lowers one count. The check before it looks up each frame by a binary search of the routines on one page, and goes through the marks only for a frame that's in none, or that holds its task. Whether the patch puts a routine at a marked frame is one bit in a table. bench/main.stet gave these times on one core. The larger machine doesn't fit in the processor's caches.

| | 100 routines, 1,000 tasks | 1,000,000 of each |
|-|-:|-:|
| A checkpoint with nothing to do | 4 ns | 16 ns |
| One that switches, with 1 frame | 20 ns | 16 ns |
| One that switches, with 17 scattered frames | 220 ns | 790 ns |
| One that switches, with 16 of its 17 frames in the last of 8 marks | 220 ns | 180 ns |
| `read_u32` | 3 ns | 3 ns |

`begin`, `begin_entries` and `finish` take time in proportion to the patched routines and pages, and `holdouts` to the most tasks that there have been at once. Beginning an update also clears up to one bit for each routine in the machine, and sorts the routines that it adds or moves. Until it's finished, finding one of those by its address is a binary search of them all, which `routine_at`, `routine_seen_by` and `holdouts` may do. A checkpoint never does. With a million routines, moving them all takes about 1 µs each to begin and 0.7 µs to finish. While it runs, `begin_entries` may copy a page of a moved routine that ends up the same, and it frees that copy before it returns.

The page table takes 24 bytes for each page, mapped or not, which is 24 MB for a machine of 4 GB. The index of routines takes as much again for each page up to the last one that has had code, and is extended by the `load` or the `finish` that first needs it. It never shrinks, but the machine's size limits it. Each page's list in it grows and shrinks with the routines that are there. The tables of routines keep room for the most that there have been at once. During an update, the table of new rooms takes about 512 bytes for each page that they partly cover, and about 2 KB for each 64 pages that they touch. `finish` frees all of it but 24 bytes for each 64 pages, up to the last that has had one.
