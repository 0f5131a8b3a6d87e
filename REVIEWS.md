# Reviews

## 2027-01-07, at 88db214 (firmware marks)
**No bug found.**

### What was tried
All of it was through built programs that import the package with `stet add`.
- README.md's three examples, the demo and the benchmark give the answers that they should.
- 1.2 million random calls on 2,000 machines agreed with a separate model, with no panic. They finished 17,800 updates, half of them rolled back, and 6,700 switches had a firmware frame. Addresses were drawn at the edges of rooms, marks, pages and Int, with 2^56 spare bytes, empty patches, tasks that had exited, and machines copied during an update. Faults and holdouts were compared word for word, and other refusals only as refusals.
- A million one-byte routines were loaded backwards, shifted by a byte, replaced by one room and split again. Each took under 3 s, and under 5 times as long as with a quarter as many. A patch of one routine stays at a few microseconds. Adding and removing 200,000 names beside them took 32 bytes more in all.

### Gaps for the owner to decide
The documents name each of these, so none is counted as a bug. Worst first, starting from the machine of the ticket's cases.

1. **A marked interrupt marker no longer protects the frames behind it.** Mark 16 bytes from 0xFFFFFFF0, and begin the fix. The arm is held at 0x1005, in `weld`. It's interrupted, and reports 0x1002 under 0xFFFFFFF9 alone. It switches, and will resume at 0x1005 in the new `weld`. Without the mark it's held. README.md says to report the interrupted frames too, but its example of marking, like the ticket's first case, reports only the marker. Should the example show them?
2. **A dummy routine can't be replaced by a mark while a task is under it, and trying can jam the update.** Load a dummy `rom` over the ROM, mark the ROM, and begin a patch that removes `rom`. At 0x1002 under 0xF010, the arm is held inside `rom`. Spawn a second task, and roll back. With the same stack, that one is held by "address 61456 on its stack, in no known routine", though it's marked and its view has no routine there. If the firmware started it, the frame never returns, so only `exit` lets this update finish or another begin. A confirmed patch that adds a routine over such a frame jams in the same way. The reason reads as if a mark were missing, and marking again does nothing. This is NOTES.md's second open question, which mentions only the added routine. Should such a patch be refused, or the reason name the routine that's in the way?
3. **Another machine's task id is accepted.** Make two machines with an arm each, and begin the fix on the second. Its arm is held at 0x1005. A checkpoint there at 0x1002, with the first machine's id, switches that arm in the middle of `weld`, with no error.
4. **A task that's spawned during an update isn't checked.** It starts in the new code, so one that's given a copy of a stack inside `weld` reads 9 at 0x1005, and is never a holdout.
5. **One kind of switch isn't constant time,** though SPEC.md asks for that. Mark 16 bytes from 0x1800, on `main`'s page, and switch there. It took about 30 ns when the patch added 100 routines, and about 250 ns when it added a million.
6. **`Machine.new(1 << 48)` ends the program,** out of memory. So a machine can't have a 64-bit processor's address space, however little of it is mapped.

### What's called proved
One sentence said more than its claims: that `begin_entries` accepts *exactly* the valid patches. The claim reads the entries with the same unproved helper as the code. In a scratch copy where that helper refused every move with spare bytes, all 306 claims were still proved, though tests/entries.tests and tests/model.tests failed. The committed helper is right.
