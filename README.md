# livepatch
This package lets you patch the code of a simulated machine while its tasks keep running. It's for an interpreter or a simulator that can't afford to stop, such as one for an assembly line's controller. Your program runs the code, and reads and writes memory through a `Machine`.

During an update, the machine has two views of its memory. The *base* view has the old code, the *patched* view has the new code, and they share all data. Each task reports its call stack at *checkpoints*, and switches views at the first one where it's outside every changed routine.

## Run an update
Add the package with `stet add PATH/TO/THIS/FOLDER plant/livepatch`. Load your routines, map your data and spawn your tasks. Each routine gets a *room*, which is its code followed by any spare zeros that a patch may grow it into. An update then takes four steps.

1. Call `begin` with the new code, which has to fit its routine's room. The rest of the room becomes zeros. No task sees the patch yet.
2. Call `checkpoint` for each task as it runs. Give the address of its next instruction, and then its return addresses, outermost first. The answer is `:switched`, `:held`, or `:settled` if it had no need to switch. `holdouts` lists the tasks that have yet to switch, and says why.
3. Call `confirm` to keep the patch, or `roll_back` to reject it. You needn't wait for the tasks, but the decision is final. After a rollback, tasks switch back by the same rule.
4. Call `finish` once there are no holdouts. It frees the code that was given up, and allows the next update.

```stet
import plant/livepatch { Change, Machine }

fn main() {
  var machine = Machine.new(0x1_0000)
  machine.load("main_loop", 0x1000, [1, 1, 1, 1])
  machine.load("weld", 0x1100, [2, 2], spare: 14)  // A patch may grow it to 16 bytes.
  machine.map_data(0x8000, 0x1000)
  arm = machine.spawn("arm")

  machine.begin([Change { routine: "weld", code: [9, 9, 9] }])

  // The arm is at 0x1101 in weld, and will return to 0x1002 in main_loop.
  Console.print("{machine.checkpoint(arm, 0x1101, [0x1002])}")  // held
  Console.print("{machine.holdouts()[0]}")  // arm is inside weld, at address 4353
  Console.print("{machine.read_u8(arm, 0x1100)}")  // 2

  // It has returned from weld, so it switches to the new code.
  Console.print("{machine.checkpoint(arm, 0x1002, [])}")  // switched
  Console.print("{machine.read_u8(arm, 0x1100)}")  // 9

  machine.confirm()
  Console.print("{machine.finish()} page freed")  // 1 page freed
}
```

In demo/main.stet, three robot arms run a small program, and one jams in the routine that's being patched. Run it with `stet run demo/main.stet`.

## A fix that outgrows its room
`begin_entries` can also add, move and remove routines. The entries may come in any order, and a room may use addresses that the same patch vacates. To resize a routine, move it to its present address.

```stet
import plant/livepatch { Change, Machine, Placement }

fn main() {
  var machine = Machine.new(0x1_0000)
  machine.load("main_loop", 0x1000, [1, 1, 1, 1])
  machine.load("cycle", 0x1004, [0xca, 0x07, 0x10])  // It calls weld, at 0x1007.
  machine.load("weld", 0x1007, [2, 2])
  arm = machine.spawn("arm")

  // The new weld is too long for its room, and calls a helper.
  machine.begin_entries([
    :move(Placement { routine: "weld", address: 0x3000, code: [9, 0xca, 0x10, 0x30], spare: 12 }),
    :add(Placement { routine: "clamp", address: 0x3010, code: [7] }),
    :change(Change { routine: "cycle", code: [0xca, 0x00, 0x30] }),  // The call follows weld.
  ])

  _ = machine.checkpoint(arm, 0x1002, [])  // It's in main_loop, so it switches.
  if machine.room_seen_by(arm, "weld") is some(room) {
    Console.print("weld has {room.size} bytes at {room.address.hex(4)}")  // weld has 16 bytes at 3000
  }

  machine.confirm()
  _ = machine.finish()  // The addresses that weld had can now be used again.
}
```

A patch is *valid* if it changes something, lists no name twice, adds only new names and otherwise uses existing ones. Code in place has to fit, and each new room has to be at least a byte, inside the machine and off the data pages. No two rooms may overlap afterwards. A patch that isn't valid is refused whole, and so is any patch during an update.

## Frames in firmware
A frame that's in no routine holds its task, since the stack could be hiding a changed routine. But real stacks have calls into the boot ROM, and the processor's marker for an interrupt's return. Mark those addresses as firmware, and a frame there no longer holds its task.

```stet
import plant/livepatch { Change, Machine }

fn main() {
  var machine = Machine.new(0x1_0000)
  machine.load("main", 0x1000, [1, 1, 1, 1])
  machine.load("weld", 0x1004, [2, 2])
  machine.load("on_timer", 0x1100, [3, 3])
  machine.mark_firmware(0xffff_fff0, 16)
  arm = machine.spawn("arm")
  machine.begin([Change { routine: "weld", code: [9, 9] }])

  // main called weld, which was interrupted and will resume at 0x1005. So the stack has main's
  // return address, one more than where weld will resume, and then the processor's marker.
  Console.print("{machine.checkpoint(arm, 0x1100, [0x1002, 0x1005 + 1, 0xffff_fff9])}")  // held
  Console.print("{machine.holdouts()[0]}")  // arm is inside weld, at address 4102

  // Later it's interrupted in main, and will resume at 0x1002.
  Console.print("{machine.checkpoint(arm, 0x1100, [0x1002 + 1, 0xffff_fff9])}")  // switched
}
```

You can mark at any time. A mark counts from each task's next checkpoint, and lasts as long as the machine. Its range needn't be whole pages or inside the machine, and may overlap data or other marks.

## What you have to get right
The machine can't detect the first four of these mistakes, and each can put new code under a task that's partway through the old.

- **Report the whole stack.** An interrupt's marker doesn't stand for the frames that were interrupted, so report those too. If a task is asleep, call `checkpoint` on its behalf.
- **Add 1 to the address where an interrupted frame will resume.** A return address belongs to the routine or the mark that has the byte before it. For the same reason, a mark of one byte at 0xFFFFFFF9 wouldn't cover the marker above.
- **Start a new task with an empty stack.** During an update, it starts in the view that the others are moving to. So don't give it a copy of another's stack, as `fork` would.
- **Use a task's id only with the machine that made it,** or a later copy of that machine. Another machine's id isn't refused if a task here has the same one.
- **Fix every call and stored pointer to a routine that you move or remove.** Put each caller's new code in the same patch, or have your interpreter find routines with `room_seen_by`. A caller that you patch counts as changed, so it holds its tasks too. Data is shared, so a stored pointer can't be right for both views. Store something that you can look up instead.
- **Look a routine up for a task with `room_seen_by` or `routine_seen_by`.** Don't pass the task's `view` to `room_of` or `routine_at`. `finish` renames that view to `:base`, and the next update gives `:patched` to other code, perhaps on another thread between your two calls.
- **Drop any code that you've cached for a task when it switches.** An address may also be mapped in just one view.
- **Don't expect a mark to excuse a routine.** It makes no difference at an address that a routine has in either view. A patch that puts a routine over a firmware frame is accepted, but holds that task, with the reason `:in_firmware`. If the frame will never return, roll the patch back, which you can't do once you've confirmed it.
- **Put the machine behind a `locked port` to share it between threads,** as tests/cores.tests does.

## The other calls
`stet doc plant/livepatch -v` describes every call and its errors.

| Call | What it does |
|-|-|
| `Machine.new(size)` | It makes a machine with addresses from 0 up to `size`, rounded up to whole pages of 4,096 bytes. |
| `map_data(address, size)` | It maps one or more whole pages of zeros inside the machine, at any time, where neither view maps anything. |
| `load(name, address, code, spare)` | It adds a routine with a new name, when there's no update. The room has to be at least a byte and inside the machine, and can't touch a data page or overlap another room. |
| `spawn(name)`, `exit(task)`, `view(task)` | They start a task, end it, and say which view it's in. |
| `read`, `write`, and their forms for `u8`, `u32` and `u64` | They reach memory as a task does. Numbers are little-endian, and code can't be written. |
| `room_seen_by(task, name)`, `routine_seen_by(task, address)` | They find a routine in the code that a task reads. Like a read, they fail if the task has exited. |
| `inspect`, `room_of`, `routine_at` | They read memory and find routines in either view, without a task. |
| `stage`, `holdout_count()`, `pages_in_use()` | They say where the update stands, how many tasks have yet to switch, and how many pages are allocated. |

## What's proved
The compiler proves these for every input.

- **A task switches just when it should.** One that has yet to switch does so exactly when every frame that it reports is clear. A frame is *clear* if it's in a routine whose address, room and bytes are the same in both views, or at a marked address that no routine has in either. So a switch never moves or changes a routine on that stack.
- **The list of holdouts is right.** It has exactly the tasks that have yet to switch. Each reason gives the outermost frame that held the task at its latest checkpoint, or says that it hasn't reported yet. Only `exit` ends a task.
- **Data is shared.** A write is in both views at once, and changes no other byte. No other call changes or unmaps data.
- **Reads, writes and lookups go by the task's view.** A live task can read exactly what its view maps, and write exactly what's data. A fault names the first address that couldn't be reached. A task's lookups change only when it switches or exits, or a routine is loaded.
- **A patch does what it says, and no more.** Only a valid one is accepted. The patched view has the rooms and the code that were asked for, every other routine is the same in both views, and each task still sees what it did. No two rooms in a view overlap, and a page is only held twice if the views differ in it.
- **Old code is kept for as long as it's needed.** Only `finish` gives it up, and only after `confirm`, when no task is left in it. A rollback that's finished leaves the routines and the code pages as they were. Either way, `finish` changes no byte that a task sees.
- **Setting up changes only what you ask for.** `map_data` and `load` accept exactly what the table says, and disturb no other data or routine. `mark_firmware` only adds its mark.
- **A call that's refused leaves the machine as it was.**
- **Checkpoints, reads, writes, `inspect` and `mark_firmware` never panic,** and a checkpoint never allocates or frees.

The proofs take your word for each stack and each mark. They're about one call at a time, and they don't cover a call that panics or runs out of memory.

## What's only tested
- A switch takes constant time. The scripts in test/ count its work on small and large machines, and under small and large patches.
- Freed pages are really given back, and a machine that keeps adding and removing routines doesn't keep growing.
- A mark or a refused call takes no memory for the size that it asked for, and `load` makes no copy of its room.
- `begin_entries` accepts every valid patch. That's proved for `begin`, but here the proof assumes that the entries are read correctly.
- The calls that aren't proved never to panic, such as `begin` and `finish`, don't do so.
- A refused call gives the right error, in the right words. The right error is proved only for a read or a write.
- Threads can share a machine. That's tested in simulations of up to four cores.
- The examples on this page print what their comments say.

The tests in tests/model/ also compare a machine with a plain model, through long runs of updates.

## Limits
- **An update may never finish.** A frame that never returns can hold up an update, or its rollback, until its task exits.
- **The page table is flat, which rules out a machine as large as 2^48 bytes.** It takes 24 bytes for each page, mapped or not, or 24 MB for a machine of 4 GB. The index of routines takes as much again for each page up to the highest that has had code, and never shrinks.
- **`begin_entries` may copy every page of a routine that it moves or resizes,** even those that end up the same. It frees those copies before it returns. Growing a routine of 512 MB by one byte took a process's peak memory from 543 MB to 1,063 MB.
- **Some memory stays in use after a busy spell.** The tables of routines and tasks keep space for the most that there have been at once. An update's new rooms take about 512 bytes for each page that they partly cover and 2 KB for each 64 pages that they touch. `finish` frees all of that but 24 bytes for each 64 pages, up to the highest that has had a new room.
- **A switch takes constant time, but reading the stack doesn't.** Each frame takes a binary search of one page's routines, and may take a pass over the marks. That doesn't depend on the size of the patch.
- **The supervisor's calls take longer.** Beginning and finishing an update take time for each routine and page in the patch, about 1 µs for each small routine that moves. Beginning also zeroes up to one bit for each routine in the machine. `holdouts` takes time for the most tasks that there have been at once, and `pages_in_use` for every page.

bench/main.stet gave these times on one core.

| | 100 routines, 1,000 tasks | 1,000,000 of each |
|-|-:|-:|
| A checkpoint with nothing to do | 4 ns | 16 ns |
| One that switches, with 1 frame | 20 ns | 16 ns |
| One that switches, with 17 scattered frames | 220 ns | 790 ns |
| One that switches, with 16 of its 17 frames in the last of 8 marks | 220 ns | 180 ns |
| `read_u32` | 3 ns | 3 ns |
