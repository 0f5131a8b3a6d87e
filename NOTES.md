# Notes

## Open questions about the spec
- **What if a patch is never confirmed?** The spec keeps the old pages until then, but doesn't say what for. Here the supervisor may roll the patch back instead, and tasks return to the old code by the same rule that moved them.
- **What if a stack has an address that's in no known routine?** The stack may have been unwound wrongly, and could be hiding a changed routine. So the task stays where it is, and the supervisor is told the address.
- **Does "constant time" cover reading the stack?** It can't, so here it covers the switch. The check before it takes time in proportion to the stack's depth, and to nothing else.

## Rules that must always hold
1. A task never switches views while a changed routine is on its stack, and it switches at its first checkpoint outside them all.
2. Data written through either view is visible through both at once, and only a write changes it.
3. Old pages are freed only after the last task has left them and the patch has been confirmed. `finish` then gives their memory back, and both views have the patch.
4. The two views differ only in the changed routines, and a task that hasn't switched sees none of the patch.
5. Switching takes constant time, however many tasks, pages and routines there are.
6. The supervisor's list has exactly the tasks that are holding up the update, each with its reason.
7. A call that's refused changes nothing.
8. Only `exit` ends a task, and only the one that it names.
9. Only an update changes the bytes of a routine that's been loaded.

## Other rules
- A routine counts as changed only if its bytes differ. A patch that changes no byte is refused.
- A routine keeps its address and its room. New code that's shorter is followed by zeros, and code that's longer than the room is refused. To add a routine, `load` it before the update that calls it.
- A return address belongs to the routine that has the byte before it, since that's where the call was.
- A task's reason is the outermost frame that held it at its latest checkpoint. Reports from before `begin` or `roll_back` don't count.
- A task that's spawned during an update starts in the view that the others are moving to. A task that exits counts as having left.
- Pages are freed by `finish`, and never by a checkpoint, so the last switch is as quick as the first.
- After `finish`, the view that the tasks are in is called the base.
- A page holds code or data, and never both.
- An access of no bytes never faults. Any other fault names the first address that couldn't be reached.
- A task's id only means something to the machine that made it, and to copies of that machine.
