# Notes

## Open questions about the spec
- **What if a patch is never confirmed?** The spec keeps the old pages until then, but doesn't say what for. Here the supervisor may roll the patch back instead, and tasks return to the old code by the same rule that moved them.
- **What if a stack has an address that's in no known routine?** The stack may have been unwound wrongly, and could be hiding a changed routine. So the task stays where it is, and the supervisor is told the address.
- **Does "constant time" cover reading the stack?** It can't, so here it covers the switch. The check before it searches one page's routines for each frame, so the stack's depth alone limits its time.
- **Can a task be interrupted?** Here every frame but the innermost is taken to be a call. If a routine is interrupted at its first byte and that address is reported as it is, the frame is put down to the routine before, and the task can switch. So the caller has to add 1. The alternative is to hold a task if either routine has changed, but then a call that never returns, at the end of an unchanged routine, could hold up an update forever.
- **Can a new task inherit a stack, as with `fork`?** Here it can't. It starts in the view that the others are moving to, even if its parent is held inside a changed routine. The alternative is a `spawn` that takes a parent and starts in its view, but then new holdouts could keep arriving.
- **Should a machine refuse another machine's task ids?** Here it takes one for its own task with the same id, so a checkpoint sent to the wrong machine can switch a task that's inside a changed routine. To refuse it, `Machine.new` would need a tag from its caller, or access to random numbers.
- **How large an address space is needed?** The page table is flat, and takes 6 MB for each GB, mapped or not. That suits 32-bit addresses, but `Machine.new(1 << 48)` runs out of memory and ends the program. A table with several levels would allow it, and make each access slower.

## Rules that must always hold
1. A task never switches views while a changed routine is on its stack, and it switches at its first checkpoint outside them all.
2. Data written through either view is visible through both at once, and only a write changes it.
3. Old pages are freed only after the last task has left them and the patch has been confirmed. `finish` then gives their memory back, and both views have the patch.
4. The two views differ only in the changed routines, and a task that hasn't switched sees none of the patch.
5. Switching takes constant time, however many tasks, pages and routines there are.
6. The supervisor's list has exactly the tasks that are holding up the update, each with its reason.
7. A call that's refused changes nothing, and takes no memory for a size that it asked for.
8. Only `exit` ends a task, and only the one that it names.
9. Only an update changes the bytes of a routine that's been loaded.
10. An address that neither `map_data` nor `load` has mapped gives a fault, and never a panic.

## Other rules
- A routine counts as changed only if its bytes differ. A patch that changes no byte is refused.
- A routine keeps its address and its room. New code that's shorter is followed by zeros, and code that's longer than the room is refused. To add a routine, `load` it before the update that calls it.
- A return address belongs to the routine that has the byte before it, since that's where the call was.
- A task's reason is the outermost frame that held it at its latest checkpoint. Reports from before `begin` or `roll_back` don't count.
- A task that's spawned during an update starts in the view that the others are moving to. A task that exits counts as having left.
- Pages are freed by `finish`, and never by a checkpoint, so the last switch is as quick as the first.
- After `finish`, the view that the tasks are in is called the base.
- A page holds code or data, and never both.
- An access of no bytes never faults. Any other fault names the first address that couldn't be reached.
- A task's id only means something to the machine that made it, and to copies that were made after it was spawned.
