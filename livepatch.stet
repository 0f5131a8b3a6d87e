// Patches the code of a simulated machine while its tasks keep running.
//
// This file has the Machine, and the rules that hold across all of its calls. The parts have the
// calls, each with the rules of its own.

pub module

part setup, tasks, access, lookups, patch, requests, building, update, terms
part proofs/patch, proofs/building, proofs/update

import bitset { BitSet }
import ./layout { Layout, Moves, Overlap, room_after }
import ./marks { Marks }
import ./memory { Access, Memory }
import ./rooms { are_apart }
import ./roster { Blocker, Roster, Side }

pub const page_size = memory.page_size

pub type View = memory.View
pub type Fault = memory.Fault
pub type MapError = memory.MapError
pub type MarkError = marks.MarkError
pub type Room = rooms.Room
pub type TaskId = roster.TaskId
pub type NoSuchTask = roster.NoSuchTask

pub type Machine {
  memory: Memory,
  layout: Layout,
  tasks: Roster,
  marks: Marks = Marks.new(),
  // The tasks on this side see the base view, and the rest see the patched one.
  base_side: Side,
  pub readonly stage: Stage = :idle,
  // The ids of the base view's routines that the patch has changed, moved or removed.
  changed: BitSet = BitSet.new(),
}
  // ---- What's true of a machine between calls.
  //
  // The tasks' target is the view that the stage calls for, and an update leaves nothing behind.
  claim (@base_side == @tasks.target) == (@stage is :idle | :rolling_back)
  claim if @stage is :idle {
    @tasks.behind == 0
      and not @memory.has_patch()
      and not @layout.has_moves()
      and every id: Int { not @changed.has(id) }
  }

  // Each view has code pages for just its routines.
  claim maps_its_routines(@memory, @layout, :base)
  claim maps_its_routines(@memory, @layout, :patched)

  // `changed` is right about every routine that the base view has.
  claim every name: Text {
    if @layout.base.named(name) is some(id) { @changed.has(id) == @is_changed(name) }
  }

  // A page is only held twice if the views differ in it.
  claim @memory.copies_only_changes()

  // ---- What no call does. This and the groups below cover a method that's added later too.

  // A call that's refused changes nothing.
  claim every pub method {
    if fails { identical(self, old self) }
  }

  // A machine keeps the size that it was made with.
  claim every pub method { @memory.page_count() == (old @memory).page_count() }

  // ---- The stages of an update.

  // Only `confirm` confirms a patch.
  claim every pub method except [confirm] { old @stage is :confirmed or @stage is not :confirmed }

  // Only the supervisor's calls move an update along.
  claim every pub method except [begin, begin_entries, confirm, roll_back, finish] {
    @stage == old @stage
  }

  // ---- Tasks.

  // Only `spawn` starts a task, and only `exit` ends one.
  claim every pub method except [spawn, exit] {
    every task: TaskId { @is_alive(task) == (old self).is_alive(task) }
  }

  // The id of a task that has exited never comes back to life.
  claim every pub method {
    every task: TaskId {
      if (old self).has_exited(task) { @has_exited(task) and not @is_alive(task) }
    }
  }

  // A task keeps its name.
  claim every pub method {
    every task: TaskId {
      if (old self).is_alive(task) and @is_alive(task) {
        @name_of(task) == (old self).name_of(task)
      }
    }
  }

  // Only a checkpoint moves a task. `finish` renames the task's view, and has its own claim.
  claim every pub method except [checkpoint, finish] {
    every task: TaskId {
      (old self).view(task) is none or @view(task) is none or @view(task) == (old self).view(task)
    }
  }

  // A holdout keeps its reason until it reports again, or the update changes direction.
  claim every pub method except [begin, begin_entries, checkpoint, roll_back] {
    every task: TaskId {
      if @is_holdout(task) { @reason_for(task) == (old self).reason_for(task) }
    }
  }

  // ---- Pages and data.

  // Only these four calls map a page or unmap one, so a wild address stays a fault.
  claim every pub method except [map_data, load, begin_entries, finish] {
    every view: View, address: Int {
      (@byte(view, address) is none) == ((old self).byte(view, address) is none)
    }
  }

  // Only `map_data` changes which addresses can be written.
  claim every pub method except [map_data] {
    every address: Int { @is_data(address) == (old self).is_data(address) }
  }

  // Only a write changes data, and nothing unmaps it.
  claim every pub method except [write, write_u8, write_u32, write_u64] {
    every view: View, address: Int {
      if (old self).is_data(address) { @byte(view, address) == (old self).byte(view, address) }
    }
  }

  // ---- Routines and their code.

  // Only `load` and `finish` change which routines the base view has, or where.
  claim every pub method except [finish, load] {
    every name: Text { @room_of(:base, name) == (old self).room_of(:base, name) }
  }

  // Only they and `begin_entries` do so for the patched view.
  claim every pub method except [begin_entries, finish, load] {
    every name: Text {
      @room_of(:patched, name) == (old self).room_of(:patched, name)
    }
  }

  // Whatever its view is called, a task's routines stay where they are until it switches or exits,
  // or one is loaded. `checkpoint` has its own claim.
  claim every pub method except [checkpoint, load] {
    every task: TaskId, name: Text {
      if (old self).is_alive(task) and @is_alive(task) {
        @seen_room(task, name) == (old self).seen_room(task, name)
      }
    }
  }

  // Only `finish` takes old code away, and only it and `load`, which is refused during an update,
  // change the base view's code or its code pages at all.
  claim every pub method except [finish, load] {
    every address: Int {
      @is_data(address) or @byte(:base, address) == (old self).byte(:base, address)
    }
  }

  // From `begin` until `finish`, the patched view keeps its code too.
  claim every pub method except [finish] {
    every address: Int {
      old @stage is :idle
        or (old self).byte(:patched, address) is none
        or (old self).is_data(address)
        or @byte(:patched, address) == (old self).byte(:patched, address)
    }
  }

  // ---- Firmware.

  // Only `mark_firmware` marks an address, and nothing takes a mark away.
  claim every pub method except [mark_firmware] { identical(@marks, old @marks) }

// Returns a machine with nothing mapped, whose addresses run from 0 up to `size`, rounded up to
// whole pages. Each page takes 24 bytes in the page table, mapped or not. The index of routines
// takes as much again for each page up to the highest that has had code.
pub fn Machine.new(size: Size) -> Machine {
  claim result.stage is :idle and every task: TaskId { not result.is_alive(task) }
  claim every view: View, name: Text { result.room_of(view, name) is none }
  claim result.memory.is_blank(size)
  claim every address: Int { not result.is_marked(address) }

  tasks = Roster.new()
  Machine { memory: Memory.new(size), layout: Layout.new(), base_side: tasks.target, tasks }
}

// How many pages are allocated, counting both copies of a patched one. It walks the page table.
pub fn Machine.pages_in_use(self) -> Int {
  claim result == @memory.frame_count()

  @memory.pages_in_use()
}
