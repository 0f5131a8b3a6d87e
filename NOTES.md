# Notes

## Open questions about the spec
None.

## Rules that must always hold
1. A task that's due to switch does so at its first checkpoint where every frame is clear, and never otherwise. A frame is clear if it's in a routine whose address, room and bytes are the same in both views, or at a marked address that no routine has in either view.
2. Switching takes constant time, however many tasks, pages and routines there are, and however large the patch, with marked frames anywhere.
3. The supervisor's list has exactly the tasks that are holding up the update, each with its reason.
4. Only `exit` ends a task, and only the one that it names. That task's id stays dead.
5. Data written through either view is visible through both at once. Only a write changes it, and it's never unmapped.
6. The two views differ only in the changed routines and in which pages those need. A page is held twice only if both views map it and its bytes differ.
7. A task sees the same code and faults until it switches, whatever an update does. Its lookups agree with that code, and change only when it switches or exits, or a routine is loaded.
8. Only an update changes the address, the room or the bytes of a routine that's been loaded, or removes it.
9. A view maps a code page exactly when one of its routines' rooms touches it, and the bytes there outside every room are zeros. An address that a view doesn't map gives a fault, and never a panic.
10. No page is freed while a task's view still maps it, and no old page before the patch has been confirmed. `finish`, and nothing else, releases the pages, names and addresses that only the abandoned view had. Both views then have what was decided on, so a patch that was rolled back leaves no trace.
11. A machine that keeps adding and removing routines doesn't keep growing, whichever pages they're on.
12. Marking, by itself, changes no task's view or reason, no page and no routine, and takes no memory for the range's size.
13. A call that's refused changes nothing, not even a reader's buffer, and takes no memory for a size that it asked for.

## Other rules
### Holdouts
- A holdout's reason is read by the routines of its own view, in a rollback too, and has the frame's address as it was reported.
- A frame that's in none of those routines is an `:unknown_address`, unless it was marked at that checkpoint. Then it's `:in_firmware`, with the name of the other view's routine there.
- Reports from before the update began, or before the first `roll_back`, don't count.
- A task that exits counts as having left.

### Updates
- A patch may list a routine that it leaves as it was, and that routine holds no task.
- Repeating `confirm` or `roll_back` does nothing.
- `finish` returns how far the pages in use fell.

### Refusals and edges
- A refused patch names the routine and the reason. Of several faults it names one, and which one can depend on the order of the entries.
- `load` names the first fault of these: an update in progress, a room that's empty or leaves the machine, a name that's taken, an overlap, and a data page.
- A mark is refused if its size is under 1, or else if it starts below 0. It may end past the largest Int.
- An access of no bytes never faults. Any other fault goes by the task's view, for a write too.
