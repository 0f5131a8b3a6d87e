# Reviews

## 2027-01-07, at 88db214 (firmware marks)
**No bug found.**

### What was tried
All of it was through built programs that import the package with `stet add`.
- README.md's three examples, the demo and the benchmark give the answers that they should.
- 1.2 million random calls on 2,000 machines agreed with a separate model, with no panic. They finished 17,800 updates, half of them rolled back, and 6,700 switches had a firmware frame. Addresses were drawn at the edges of rooms, marks, pages and Int, with 2^56 spare bytes, empty patches, tasks that had exited, and machines copied during an update. Faults and holdouts were compared word for word, and other refusals only as refusals.
- A million one-byte routines were loaded backwards, shifted by a byte, replaced by one room and split again. Each took under 3 s, and under 5 times as long as with a quarter as many. A patch of one routine stays at a few microseconds. Adding and removing 200,000 names beside them took 32 bytes more in all.

### Gaps for the owner to decide
The documents name each of these, so none is counted as a bug. Worst first, starting from the machine of the ticket's cases.

1. **A marked interrupt marker no longer protects the frames behind it.** Mark 16 bytes from 0xFFFFFFF0, and begin the fix. The arm is held at 0x1005, in `weld`. It's interrupted, and reports 0x1002 under 0xFFFFFFF9 alone. It switches, and will resume at 0x1005 in the new `weld`. Without the mark it's held. README.md says to report the interrupted frames too, but its example of marking, like the ticket's first case, reports only the marker. Should the example show them?
2. **A dummy routine can't be replaced by a mark while a task is under it, and trying can jam the update.** Load a dummy `rom` over the ROM, mark the ROM, and begin a patch that removes `rom`. At 0x1002 under 0xF010, the arm is held inside `rom`. Spawn a second task, and roll back. With the same stack, that one is held by "address 61456 on its stack, in no known routine", though it's marked and its view has no routine there. If the firmware started it, the frame never returns, so only `exit` lets this update finish or another begin. A confirmed patch that adds a routine over such a frame jams in the same way. The reason reads as if a mark were missing, and marking again does nothing. This is NOTES.md's second open question, which mentions only the added routine. Should such a patch be refused, or the reason name the routine that's in the way?
3. **Another machine's task id is accepted.** Make two machines with an arm each, and begin the fix on the second. Its arm is held at 0x1005. A checkpoint there at 0x1002, with the first machine's id, switches that arm in the middle of `weld`, with no error.
4. **A task that's spawned during an update isn't checked.** It starts in the new code, so one that's given a copy of a stack inside `weld` reads 9 at 0x1005, and is never a holdout.
5. **One kind of switch isn't constant time,** though SPEC.md asks for that. Mark 16 bytes from 0x1800, on `main`'s page, and switch there. It took about 30 ns when the patch added 100 routines, and about 250 ns when it added a million.
6. **`Machine.new(1 << 48)` ends the program,** out of memory. So a machine can't have a 64-bit processor's address space, however little of it is mapped.

### What's called proved
One sentence said more than its claims: that `begin_entries` accepts *exactly* the valid patches. The claim reads the entries with the same unproved helper as the code. In a scratch copy where that helper refused every move with spare bytes, all 306 claims were still proved, though tests/entries.tests and tests/model.tests failed. The committed helper is right.

## 2027-01-07, at 63f4011 (a second look)
**Two bugs found.** The six gaps above still stand, since the code hasn't changed.

### Bugs
1. **A thread that looks up a routine in its own view can get another routine's address, with no error.** README.md says to find routines "with `room_of`, in the task's own view", and to share a machine through a `locked port` "as tests/cores.tests does". That test calls `view(task)` and then `room_of(view, name)`, through just one update.
   - **Input.** Start from the machine of the ticket's cases, and begin a patch that moves `weld` (2, 2) to 0x2000 and adds `clamp` (7, 7) at 0x2010. The arm switches at 0x1002, and the patch is confirmed. The arm's thread calls `view(arm)`, and gets `:patched`. The supervisor's thread calls `finish`, and begins a patch that swaps the two routines. The arm's thread goes on to `room_of(:patched, "weld")`, and reads there.
   - **Right answer.** It finds `weld` at 0x2000, and reads 2. The arm has had no checkpoint in between, so its code hasn't moved.
   - **What happened.** It got 0x2010, and read 7, so it would run `clamp` in place of `weld`. On two real threads, with 100,000 such swaps back to back, about 23,000 of 6 million lookups went wrong, in each of three runs.
   - Each call is right by itself, since NOTES.md says that `finish` renames the view. It's README.md's recipe that gives the wrong answer. A caller on one thread meets it too, if it keeps the view until its next `:switched`.
2. **A machine that keeps adding and removing routines can grow far past its documented cost.**
   - **Input.** Make a machine of 4,096 pages (17 MB), and load a routine of 16 bytes at the start of each. For each page in turn, add 255 more of that size to fill it, confirm and finish, and then remove those, confirm and finish.
   - **Right answer.** Memory stays level after the first round, since each ends with the same routines and pages. NOTES.md's rule 13 says so. README.md allows 24 bytes a page for the index, and room for the most routines that there have been at once. The ticket lets the index keep its size, but asks that its cost be documented.
   - **What happened.** The process's peak rose steadily from 18 MB to 53 MB. With routines of 64 bytes it reached 27 MB, and with routines of one byte 578 MB. It stays level if every round uses the same page. The machine's size does limit it, but at over 30 times that size.
   - `bytes.memory_size` gave the same number throughout, because it leaves out spare capacity. tests/finishing.tests measures with it, so it doesn't measure "all that a machine holds", as README.md says.

### More gaps for the owner to decide
1. **Resizing a large routine can copy all of it for a moment.** Growing one of 512 MB by a byte raised the peak by 532 MB, though just one page was added. README.md says only that `begin_entries` "may copy a page".
2. **`load` briefly takes twice its room, spare bytes included.** One byte of code with 1 GB spare peaked at 2.1 GB. Only a comment in bench/freeing.stet mentions the copy.
3. **`holdouts` stays slow after a crowd has gone.** Once a million tasks have exited, each call takes 8 ms to list nobody, and behind a `locked port` every task would wait for it. README.md gives this cost.

### What else was tried
All of it was through built programs that import the package with `stet add`.
- **Refusals, word for word.** In 300,000 random calls of `map_data`, `load` and `begin_entries`, every refusal named a fault that was really there, and left the base view and the pages in use as they were. The names included empty and blank ones, NUL, a newline, and two spellings of é. Shuffling a patch never changed whether it was accepted, or its result. Each of 60,000 patches was undone exactly by its inverse.
- **Running code on real threads.** Three interpreters made nested calls, calls through the ROM and interrupts, while a fourth thread changed and moved routines. That found the first bug. With the two lookups wrapped in one locked call, 900,000 updates and 1.9 million switches ran with no mixed code, lost write or jam.
- **Other shapes.** A room of 1 GB, 200,000 names of 548 bytes that differ only in the middle, 262,144 routines rotated across 4 GB, a stack of 10 million frames and 20 million short-lived tasks each took under 3 s. Only an absurd patch was slow: 100,000 overlapping rooms of 2 GB each took a minute to refuse.
