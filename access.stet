// Reading and writing memory.

part of livepatch

// Fills `into` with the code or data that a task sees from `address` on.
pub inline fn Machine.read(self, task: TaskId, address: Int, edit into: [u8])
    fails Fault | NoSuchTask {
  claim succeeds == @can_read(task, address, into.size)
  claim if succeeds { @sees(task, address, into) } else { into == old into }
  claim if fails Fault(fault) { @meets_fault(task, fault, :reading, address) }
  claim if fails NoSuchTask(_) { not @is_alive(task) }
  claim never panics

  @memory.read(@view(task) else fail NoSuchTask {}, address, edit into)
}

// Writes data, which every task sees at once. After a fault, nothing has been written.
pub inline fn Machine.write(edit self, task: TaskId, address: Int, bytes: [u8])
    fails Fault | NoSuchTask {
  claim succeeds == (old self).can_write(task, address, bytes.size)
  claim if succeeds { @memory.is_after_write(old @memory, address, bytes) }
  claim if fails Fault(fault) { @meets_fault(task, fault, :writing, address) }
  claim if fails NoSuchTask(_) { not @is_alive(task) }
  claim never panics

  view = @view(task) else fail NoSuchTask {}
  @memory.write(view, address, bytes)
}

// Reads through a view without being a task, as a supervisor or a debugger does.
pub fn Machine.inspect(self, view: View, address: Int, edit into: [u8]) fails Fault {
  claim succeeds == every at in address..address + into.size { @byte(view, at) is not none }
  claim if succeeds {
    every i in 0..into.size { @byte(view, address + i) == into[i] }
  } else {
    into == old into
  }

  claim if fails Fault(fault) { @memory.is_first_fault(fault, view, :reading, address) }
  claim never panics

  @memory.read(view, address, edit into)
}

// These read and write one number. It's little-endian, and needn't be aligned.

pub fn Machine.read_u8(self, task: TaskId, address: Int) -> u8 fails Fault | NoSuchTask {
  claim succeeds == @can_read(task, address, 1)
  claim if succeeds { @sees(task, address, [result]) }
  claim if fails Fault(fault) { @meets_fault(task, fault, :reading, address) }
  claim if fails NoSuchTask(_) { not @is_alive(task) }
  claim never panics

  var bytes = [u8(0); 1]
  @read(task, address, edit bytes)
  bytes[0]
}

pub fn Machine.read_u32(self, task: TaskId, address: Int) -> u32 fails Fault | NoSuchTask {
  claim succeeds == @can_read(task, address, 4)
  claim if succeeds { @sees(task, address, result.le_bytes()) }
  claim if fails Fault(fault) { @meets_fault(task, fault, :reading, address) }
  claim if fails NoSuchTask(_) { not @is_alive(task) }
  claim never panics

  var bytes = [u8(0); 4]
  @read(task, address, edit bytes)
  bytes.load_le32(0)
}

pub fn Machine.read_u64(self, task: TaskId, address: Int) -> u64 fails Fault | NoSuchTask {
  claim succeeds == @can_read(task, address, 8)
  claim if succeeds { @sees(task, address, result.le_bytes()) }
  claim if fails Fault(fault) { @meets_fault(task, fault, :reading, address) }
  claim if fails NoSuchTask(_) { not @is_alive(task) }
  claim never panics

  var bytes = [u8(0); 8]
  @read(task, address, edit bytes)
  bytes.load_le64(0)
}

pub fn Machine.write_u8(edit self, task: TaskId, address: Int, value: u8) fails Fault | NoSuchTask {
  claim succeeds == (old self).can_write(task, address, 1)
  claim if succeeds { @memory.is_after_write(old @memory, address, [value]) }
  claim if fails Fault(fault) { @meets_fault(task, fault, :writing, address) }
  claim if fails NoSuchTask(_) { not @is_alive(task) }
  claim never panics

  @write(task, address, [value])
}

pub fn Machine.write_u32(edit self, task: TaskId, address: Int, value: u32)
    fails Fault | NoSuchTask {
  claim succeeds == (old self).can_write(task, address, 4)
  claim if succeeds {
    @memory.is_after_write(old @memory, address, value.le_bytes())
  }

  claim if fails Fault(fault) { @meets_fault(task, fault, :writing, address) }
  claim if fails NoSuchTask(_) { not @is_alive(task) }
  claim never panics

  @write(task, address, value.le_bytes())
}

pub fn Machine.write_u64(edit self, task: TaskId, address: Int, value: u64)
    fails Fault | NoSuchTask {
  claim succeeds == (old self).can_write(task, address, 8)
  claim if succeeds {
    @memory.is_after_write(old @memory, address, value.le_bytes())
  }

  claim if fails Fault(fault) { @meets_fault(task, fault, :writing, address) }
  claim if fails NoSuchTask(_) { not @is_alive(task) }
  claim never panics

  @write(task, address, value.le_bytes())
}
