// The running tasks, and which of them have yet to cross to the other view.
//
// Each task is on one of two sides, and one side is the target. Starting an update or reversing it
// only changes which side that is, so neither has to visit the tasks.

// Refers to one task. Once that has exited, the id never refers to another.
pub type TaskId { index: Size, generation: Size }

TaskId is Equal

pub data NoSuchTask {}

NoSuchTask is Shown {
  fn text(self) -> Text { "the task has exited" }
}

pub type Side = left | right

pub fn Side.other(self) -> Side {
  if self is :left { :right } else { :left }
}

// The frame that kept a task from crossing, by the address that was reported for it and the one
// that it's executing. `is_marked` is as of that report, since a later mark doesn't change a
// reason.
pub data Blocker { address: Int, executing: Int, is_marked: Bool }

// A blocker only counts in the round that it was seen in.
data Hold { round: Size, blocker: Blocker }

data Task { side: Side, name: Text, hold: Hold? = none }

// The generation counts the tasks that have exited from this slot.
data Slot { generation: Size, task: Task? }

pub type Roster {
  slots: List<Slot> = [],
  vacant: List<Size> = [],
  round: Size = 0,
  pub readonly target: Side = :left,
  pub readonly size: Size = 0,
  // How many tasks aren't on the target side.
  pub readonly behind: Size = 0,
}
  claim @size == @slots.count(slot => slot.task is not none)
  claim @behind == @slots.count(slot => slot.task is some(task) and task.side != @target)
  claim every slot in @slots {
    if slot.task is some(task) and task.hold is some(hold) { hold.round <= @round }
  }

  claim every index in @vacant { index < @slots.size and @slots[index].task is none }
  claim every i in 0..@vacant.size {
    every j in 0..i { @vacant[i] != @vacant[j] }
  }

// A task that's behind. `blocker` is none if it hasn't been held since the target last changed.
pub data Straggler { id: TaskId, name: Str, blocker: Blocker? }

pub fn Roster.new() -> Roster {
  claim result.behind == 0 and every id: TaskId { result.side(id) is none }

  Roster {}
}

// Adds a task on the target side.
pub fn Roster.add(edit self, name: Str) -> TaskId {
  claim (old self).side(result) is none and @side(result) == @target
  claim every other: TaskId { other == result or @side(other) == (old self).side(other) }
  claim @target == old @target and @behind == old @behind

  index = @vacant.pop() else {
    @slots.push(Slot { generation: 0, task: none })
    @slots.size - 1
  }

  @slots[index].task = Task { side: @target, name }
  @size += 1
  TaskId { index, generation: @slots[index].generation }
}

pub fn Roster.remove(edit self, id: TaskId) fails NoSuchTask {
  claim fails == ((old self).side(id) is none) and @side(id) is none
  claim if fails { identical(self, old self) }
  claim every other: TaskId { other == id or @side(other) == (old self).side(other) }
  claim @target == old @target and @behind <= old @behind

  side = @side(id) else fail NoSuchTask {}
  @slots[id.index] = Slot { generation: id.generation + 1, task: none }
  @vacant.push(id.index)
  @size -= 1
  if side != @target { @behind -= 1 }
}

// Returns none if the task has exited.
pub inline fn Roster.side(self, id: TaskId) -> Side? {
  slot = try @slots.get(id.index)
  if slot.generation == id.generation { slot.task?.side } else { none }
}

spec fn Roster.task(self, id: TaskId) -> Task? {
  slot = try @slots.get(id.index)
  if slot.generation == id.generation { slot.task } else { none }
}

pub spec fn Roster.name(self, id: TaskId) -> Text? { @task(id)?.name }

// What last held a task, unless the target has changed since.
pub spec fn Roster.blocker(self, id: TaskId) -> Blocker? {
  task = try @task(id)
  if task.hold is some(hold) and hold.round == @round { hold.blocker } else { none }
}

pub spec fn Roster.has_exited(self, id: TaskId) -> Bool {
  @slots.get(id.index) is some(slot) and id.generation < slot.generation
}

// Makes the other side the target, so that the tasks that were behind aren't, and the rest are.
pub fn Roster.turn_around(edit self) {
  claim @target != old @target and @behind == @size - old @behind
  claim every id: TaskId { @side(id) == (old self).side(id) and @blocker(id) is none }

  @target = @target.other()
  @behind = @size - @behind
  @round += 1
}

// Moves a task to the target side. This is the whole of a switch.
pub fn Roster.cross(edit self, id: TaskId) {
  require @side(id) == @target.other()
  claim @side(id) == @target and @target == old @target
  claim every other: TaskId { other == id or @side(other) == (old self).side(other) }

  if edit @slots[id.index].task is some(task) { task.side = @target }
  @behind -= 1
}

// Records why a task can't cross yet.
pub fn Roster.hold(edit self, id: TaskId, blocker: Blocker) {
  require @side(id) == @target.other()
  claim @target == old @target and @behind == old @behind
  claim every other: TaskId { @side(other) == (old self).side(other) }
  claim every other: TaskId {
    @blocker(other) == if other == id { blocker } else { (old self).blocker(other) }
  }

  if edit @slots[id.index].task is some(task) { task.hold = Hold { round: @round, blocker } }
}

pub fn Roster.stragglers(self) -> List<Straggler> {
  claim result.size == @behind
  claim every straggler in result { @is_behind(straggler.id) }
  claim every straggler in result {
    @name(straggler.id) == straggler.name and @blocker(straggler.id) == straggler.blocker
  }

  claim every id: TaskId {
    if @is_behind(id) {
      any straggler in result { straggler.id == id }
    }
  }

  var found = List<Straggler>()
  for index, slot in @slots {
    invariant found.size
      == @slots[..index].count(each => each.task is some(t) and t.side != @target)
    invariant every id: TaskId {
      if id.index < index and @is_behind(id) {
        any straggler in found { straggler.id == id }
      }
    }

    if slot.task is some(task) and task.side != @target {
      blocker = if task.hold is some(hold) and hold.round == @round { hold.blocker } else { none }
      id = TaskId { index, generation: slot.generation }
      found.push(Straggler { id, name: task.name, blocker })
    }
  }

  found
}

pub spec fn Roster.is_behind(self, id: TaskId) -> Bool {
  @side(id) is some(side) and side != @target
}
