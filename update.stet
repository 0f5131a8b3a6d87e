// The life of an update once it has begun: moving tasks across, and freeing what they left.

part of livepatch

pub type Stage =
  | idle  // There's no update, and the two views are the same.
  | trial  // Tasks are moving to the patched view, and the supervisor hasn't decided about it.
  | confirmed  // Tasks are moving to the patched view, for good.
  | rolling_back  // Tasks are moving back to the base view, for good.

pub type Outcome =
  | settled   // The task was already in the view that it should be in.
  | switched  // It has just changed views, so drop any code that was cached or decoded for it.
  | held      // It has to switch, but can't yet.

// Reports a task's call stack, and switches its view if that's due and every frame is clear. A
// frame is clear if it's in a routine that's the same in both views, or in firmware.
//
// `pc` is the address of the task's next instruction. `return_addresses` has the return address of
// each call that it's inside, outermost first. For a frame that was interrupted, and made no call,
// give one more than the address where it will resume. An interrupt's marker doesn't stand for the
// frames outside it, so give those too. A task that's asleep can't report, so do it on its behalf.
pub fn Machine.checkpoint(edit self, task: TaskId, pc: Int, return_addresses: [Int]) -> Outcome
    fails NoSuchTask {
  spec was = old self

  claim fails == (was.view(task) is none)
  claim if succeeds { (result is :settled) == (not was.is_holdout(task)) }
  claim if succeeds {
    (result is :switched) == (was.is_holdout(task) and was.is_clear(task, pc, return_addresses))
  }

  claim (@view(task) != was.view(task)) == (succeeds and result is :switched)
  claim every other: TaskId { other == task or @view(other) == was.view(other) }
  claim every any_task: TaskId, name: Text {
    (any_task == task and succeeds and result is :switched)
      or @seen_room(any_task, name) == was.seen_room(any_task, name)
  }

  claim if succeeds and result is :held {
    @view(task) is some(view) and @explains(view, @reason_for(task), pc, return_addresses)
  }

  // The harm that a reason could do: the supervisor is never sent to mark a frame that's marked.
  claim if succeeds and result is :held and @reason_for(task) is :unknown_address(address) {
    (address == pc and not @is_marked(pc))
      or (return_addresses.has(address) and not @is_marked(address - 1))
  }

  claim every other: TaskId { other == task or @reason_for(other) == was.reason_for(other) }
  claim identical(@memory, was.memory) and @stage == was.stage

  // The harm that a switch could do: no routine on the stack moves, or has a byte change, under
  // the task.
  claim every name: Text, at: Int {
    if was.view(task) is some(view)
        and was.is_in(view, name, at)
        and (was.is_in(view, name, pc)
          or any address in return_addresses { was.is_in(view, name, address - 1) }) {
      @seen(task, at) == was.seen(task, at)
        and @view(task) is some(now)
        and @room_of(now, name) == was.room_of(view, name)
    }
  }

  // The harm that a mark could do: no task switches out of a changed routine, or into one.
  claim every view: View, name: Text, at: Int {
    if has_frame_at(pc, return_addresses, at)
        and was.is_in(view, name, at)
        and was.is_changed(name) {
      @view(task) == was.view(task)
    }
  }

  // Nor does one switch with a frame that nobody has accounted for.
  claim every at: Int {
    if has_frame_at(pc, return_addresses, at) and @view(task) != was.view(task) {
      was.is_marked(at)
        or any name: Text { was.is_in(:base, name, at) and was.is_in(:patched, name, at) }
    }
  }

  claim never panics
  claim never allocates
  claim never frees

  side = @tasks.side(task) else fail NoSuchTask {}
  if side == @tasks.target { return :settled }
  proof unchanged_in_either_view(self)
  if @outermost_blocker(pc, return_addresses) is some(blocker) {
    @tasks.hold(task, blocker)
    proof blocker_explains(self, blocker, pc, return_addresses)
    return :held
  }

  @tasks.cross(task)
  :switched
}

// The outermost frame is the one to report, since it's the last that the task will leave.
fn Machine.outermost_blocker(self, pc: Int, return_addresses: [Int]) -> Blocker? {
  claim (result is none)
    == (@is_clear_at(:base, pc)
      and every address in return_addresses { @is_clear_at(:base, address - 1) })
  claim if result is some(blocker) { @is_outermost(blocker, pc, return_addresses) }

  for address in return_addresses {
    // A return address follows its call, so it's past the end of a routine that ends in one.
    // Subtracting from the lowest Int would overflow. No routine or mark has an address below 0, so
    // -1 can stand for them all.
    executing = if address > 0 { address - 1 } else { -1 }
    if not @finds_clear(executing) { return @blocker_at(address, executing) }
  }

  if @finds_clear(pc) { none } else { @blocker_at(pc, pc) }
}

fn Machine.blocker_at(self, address: Int, executing: Int) -> Blocker {
  Blocker { address, executing, is_marked: @marks.has(executing) }
}

// Works out `is_clear_at` from the machine's own tables.
//
// A frame in no routine means that the stack can't be trusted, so it's only clear if it's marked. A
// mark never excuses a routine, even one that the task would only be in after the switch. So the
// answer is the same for a task in either view.
inline fn Machine.finds_clear(self, address: Int) -> Bool {
  claim result == @is_clear_at(:base, address)

  if @layout.base.at(address) is some(id) { return not @changed.has(id) }
  @marks.has(address) and not @layout.is_in_new_room(address)
}

// How many tasks have yet to switch. Unlike `holdouts`, it takes constant time.
pub fn Machine.holdout_count(self) -> Size { @tasks.behind }

// Why a task hasn't switched, as of its latest checkpoint. An address is as the task reported it,
// and its frame is read by the routines of the task's own view.
pub type Reason =
  | no_checkpoint           // It hasn't reported since it became due to switch.
  | inside(Text, Int)       // The outermost changed routine on its stack, and that frame's address.
  | unknown_address(Int)    // A frame that's in no routine, and wasn't marked.
  | in_firmware(Text, Int)  // The other view's routine, at a marked frame that's in none here.

pub data Holdout { task: TaskId, name: Text, reason: Reason }

Holdout is Shown {
  fn text(self) -> Text {
    match @reason {
      :no_checkpoint => "{@name} hasn't reached a checkpoint"
      :inside(routine, address) => "{@name} is inside {routine}, at address {address}"
      :unknown_address(address) => "{@name} has address {address} on its stack, in no known routine"
      :in_firmware(routine, address) =>
        "{@name} is in firmware at address {address}, where the other view has {routine}"
    }
  }
}

// Lists the tasks that are holding up the update, and why.
pub fn Machine.holdouts(self) -> List<Holdout> {
  claim every task: TaskId {
    @is_holdout(task) == any holdout in result { holdout.task == task }
  }

  claim every holdout in result {
    @name_of(holdout.task) == holdout.name and @reason_for(holdout.task) == holdout.reason
  }

  claim result.size == @holdout_count()

  left: View = if @stage is :rolling_back { :patched } else { :base }
  @tasks.stragglers().map(straggler => Holdout {
    task: straggler.id,
    name: straggler.name,
    reason: reason_in(@layout, left, straggler.blocker),
  })
}

fn reason_in(rooms: Layout, view: View, blocker: Blocker?) -> Reason {
  Blocker { address, executing, is_marked } = blocker else return :no_checkpoint
  if rooms.name_at(view, executing) is some(name) { return :inside(name, address) }
  if is_marked and rooms.name_at(view.other(), executing) is some(name) {
    return :in_firmware(name, address)
  }

  :unknown_address(address)
}

pub type UpdateError =
  | no_update
  | already_confirmed
  | already_rolling_back
  | undecided
  | tasks_remain(Int)

UpdateError is Shown {
  fn text(self) -> Text {
    match self {
      :no_update => "no update is in progress"
      :already_confirmed => "the patch has been confirmed"
      :already_rolling_back => "the patch is being rolled back"
      :undecided => "the patch has been neither confirmed nor rolled back"
      :tasks_remain(count) => "still waiting for {count.with_noun("task", "tasks")}"
    }
  }
}

// Accepts the patch, whether or not every task has switched yet. Repeating it does nothing.
pub fn Machine.confirm(edit self) fails UpdateError {
  claim succeeds == (old @stage is :trial | :confirmed)
  claim if succeeds { @stage is :confirmed }

  match @stage {
    :idle => fail :no_update
    :trial | :confirmed => @stage = :confirmed
    :rolling_back => fail :already_rolling_back
  }
}

// Rejects the patch. The tasks that have switched go back, each at its next checkpoint with a
// clear stack. Repeating it does nothing.
pub fn Machine.roll_back(edit self) fails UpdateError {
  claim succeeds == (old @stage is :trial | :rolling_back)
  claim if succeeds { @stage is :rolling_back }
  claim if old @stage is :trial {
    every task: TaskId { @reason_for(task) is :no_checkpoint }
  } else {
    identical(self, old self)
  }

  match @stage {
    :idle => fail :no_update
    :trial => {
      @stage = :rolling_back
      @tasks.turn_around()
    }
    :confirmed => fail :already_confirmed
    :rolling_back => {}
  }
}

// Ends an update that's been decided and has no holdouts, and returns how many pages that freed.
// The view that the tasks are in becomes the base, and the names and addresses that only the other
// had can be used again.
//
// The last task's checkpoint doesn't do this, since that task's switch would then take longer for a
// larger patch.
pub fn Machine.finish(edit self) -> Size fails UpdateError {
  spec was = old self

  claim succeeds == (was.stage is :confirmed | :rolling_back and was.holdout_count() == 0)
  claim if succeeds {
    @stage is :idle and every task: TaskId { not was.is_holdout(task) }
  }

  claim if succeeds {
    result == was.memory.frame_count() - @memory.frame_count() and @memory.copied_pages() == 0
  }

  // Both views end up as the one that was decided on, even if there's no task to see it.
  claim if succeeds {
    every view: View, address: Int {
      @byte(view, address)
        == was.byte(if was.stage is :confirmed { :patched } else { :base }, address)
    }
  }

  claim if succeeds {
    every view: View, name: Text {
      @room_of(view, name)
        == was.room_of(if was.stage is :confirmed { :patched } else { :base }, name)
    }
  }

  // The harm that freeing could do: no task loses a byte that it could see.
  claim every task: TaskId, address: Int { @seen(task, address) == was.seen(task, address) }

  // Old code is lost only to a confirmed patch.
  claim was.stage is :confirmed
    or every address: Int { @byte(:base, address) == was.byte(:base, address) }

  kept: View = match @stage {
    :idle => fail :no_update
    :trial => fail :undecided
    :confirmed => :patched
    :rolling_back => :base
  }

  if @tasks.behind > 0 { fail :tasks_remain(@tasks.behind) }
  @stage = :idle
  @base_side = @tasks.target
  @changed.clear()
  @layout.keep_only(kept)
  @memory.keep_only(kept)
}
