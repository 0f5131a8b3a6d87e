// Starting and ending tasks. update.stet moves them between the views.

part of livepatch

// Adds a task whose stack is empty, so during an update it starts in the view that the others are
// moving to. The name is only for reports, and needn't be unique.
pub fn Machine.spawn(edit self, name: Str) -> TaskId {
  claim not (old self).is_alive(result) and @name_of(result) == name
  claim @view(result) == if @stage is :trial | :confirmed { View.patched } else { View.base }
  claim every other: TaskId { other == result or @view(other) == (old self).view(other) }
  claim @holdout_count() == (old self).holdout_count()

  @tasks.add(name)
}

pub fn Machine.exit(edit self, task: TaskId) fails NoSuchTask {
  claim succeeds == (old self).is_alive(task)
  claim if succeeds { @has_exited(task) and not @is_alive(task) }
  claim every other: TaskId { other == task or @view(other) == (old self).view(other) }

  @tasks.remove(task)
}

// Returns the view that a task sees, or none if it has exited. That name only holds until the
// update is finished, when the task's view becomes the base.
pub inline fn Machine.view(self, task: TaskId) -> View? {
  if try @tasks.side(task) == @base_side { :base } else { :patched }
}
