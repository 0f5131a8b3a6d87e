# Notes

## Open questions about the spec
None.

## Rules that must always hold
1. A task never switches views while a routine that was changed, added, moved or removed is on its stack, even in a marked range. It switches at its first checkpoint where every frame is in an unchanged routine or in firmware.
2. Data written through either view is visible through both at once. Only a write changes it, and it's never unmapped.
3. No page is freed while a task's view still maps it, and no old page before the patch has been confirmed. `finish`, and nothing else, releases the pages, names and addresses that only the abandoned view had, and both views then have what was decided on.
4. The two views differ only in the changed routines and in which pages those need. Until a task switches, it sees the same code and faults as before.
5. Switching takes constant time, however many tasks, pages and routines there are, and however large the patch, with marked frames anywhere.
6. The supervisor's list has exactly the tasks that are holding up the update, each with its reason.
7. A call that's refused changes nothing, and takes no memory for a size that it asked for.
8. Only `exit` ends a task, and only the one that it names.
9. Only an update changes the address, the room or the bytes of a routine that's been loaded, or removes it.
10. A view maps a code page exactly when one of its routines' rooms touches it, and the bytes there outside every room are zeros. An address that a view doesn't map gives a fault, and never a panic.
11. Once a rolled-back patch is finished, it has left no trace: the routines, their names, rooms and bytes, and the code pages are all as they were before it began.
12. A page is held twice only if both views map it and its bytes differ.
13. A machine that keeps adding and removing routines doesn't keep growing, whichever pages they're on.
14. An address that's in no routine and no marked range holds its task, since the stack could be hiding a changed routine. The supervisor is told the address.
15. Marking, by itself, switches no task, and changes nothing that a task can read or write.
16. A lookup for a task agrees with the code that the task reads, and changes only when it switches or exits, or a routine is loaded.

## Other rules
### Decided
- A patch that isn't confirmed may be rolled back, and tasks return to the old code by the same rule that moved them.
- A mark excuses no address that a routine has in either view.
- No patch is refused for a mark. So one that puts a routine over a firmware frame waits for that frame to return, or to be rolled back.
- "Constant time" covers the switch, and not reading the stack. That searches one page's routines for each frame, and then the marks if it's in none or holds its task. None of that depends on the patch's size.
- Every frame but the innermost is taken to be a call, so the caller adds 1 to the address of a frame that was interrupted.
- A new task has an empty stack. During an update it starts in the view that the others are moving to.
- Another machine's task ids aren't detected. An id only means something to the machine that made it, and to copies that were made after it was spawned.
- The page table is flat, and takes 6 MB for each GB, mapped or not. So `Machine.new(1 << 48)` runs out of memory.
- The index of routines needn't shrink, since the machine's size limits it. It keeps 24 bytes for each page up to the highest that has had code.

### Patches
- A patch may have any mix of new code in place, and routines to add, move and remove, in any order. A move may be to the routine's present address, to resize it.
- New code in place keeps its routine's address and room. If it's shorter it's followed by zeros, and if it's longer it's refused.
- The layout is judged as the patched view will have it, so a room may use addresses that the same patch vacates.
- A whole patch is refused, naming the routine and the reason, if a name is listed twice, an added name exists, another name doesn't, or a new room is empty, leaves the machine, touches a data page or overlaps another routine. Of several faults it names one, and which one can depend on the order.
- A routine counts as changed if it's in just one view, or its address, room or bytes differ. A patch that changes no routine is refused.
- Fixing calls and stored pointers to a moved or removed routine is the caller's job.
- A page holds code or data, and never both. Data can't be mapped on a page that either view uses for code.

### Tasks
- A stack is read by the layout of the view that its task is in, and so is its holdout's reason, in a rollback too.
- A return address belongs to the routine or the marked range that has the byte before it, since that's where the call was.
- A task's reason is the outermost frame that held it at its latest checkpoint. Reports from before the update began, or before `roll_back`, don't count.
- A task that exits counts as having left.
- An access of no bytes never faults. Any other fault names the first address that couldn't be reached, and goes by the task's view, for a write too.

### Firmware
- The supervisor may mark a range as firmware at any time, by its address and size. An address is in firmware if it's marked and no routine has it in either view. A frame there doesn't hold its task, in a rollback too.
- A range needn't be whole pages. It may be on data or code, be partly or wholly outside the machine, end past the largest Int, and touch or overlap other ranges. It lasts as long as the machine.
- A range is refused if its size is under 1, or else if it starts below 0.
- If the frame that holds a task was marked at its checkpoint, and only the other view has a routine there, the reason says so, with the address as reported and that routine's name. That goes for a rollback too.
- A mark counts from each task's next checkpoint, so a holdout keeps its reason until it reports again.
- Marking maps nothing, takes no memory for the range's size, and adds no routine for the lookups to find.

### Finishing
- Pages are freed by `finish`, and never by a checkpoint, so the last switch is as quick as the first. Its count is how far the pages in use fell.
- After `finish`, the view that the tasks are in is called the base.
