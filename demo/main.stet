// Three robot arms run a tiny controller program, and its weld routine is patched as they work.
// One arm is jammed inside that routine, and holds up the update until it's freed.
import livepatch { Change, Machine, TaskId }

// Where the routines are.
const main_loop = 0x1000
const weld = 0x1100
const grip = 0x1200

// Where the data is: two counters, and a byte for each arm that says whether it's jammed.
const cold_welds = 0x8000
const hot_welds = 0x8004
const jams = 0x8008

// An instruction has four bytes: an operation, and then an address.
type Op = call | back | jump | count | wait_while_jammed

fn assemble(program: [(Op, Int)]) -> List<u8> {
  var code = List<u8>()
  for (op, address) in program { code.put_le32(u32((address << 8) | Int(op))) }
  code
}

data Arm { task: TaskId, name: Text, jam: Int, pc: Int = main_loop, returns: List<Int> = [] }

// Runs one instruction, which is fetched through the arm's own view.
fn Arm.step(edit self, edit machine: Machine) {
  instruction = machine.read_u32(@task, @pc)
  address = Int(instruction >> 8)
  next = @pc + 4
  @pc = match Op.all[instruction & 0xff] {
    :call => {
      @returns.push(next)
      address
    }
    :back => @returns.pop() else panic("main_loop never returns")
    :jump => address
    :count => {
      machine.write_u32(@task, address, machine.read_u32(@task, address) + 1)
      next
    }
    :wait_while_jammed => if machine.read_u8(@task, @jam) == 0 { next } else { @pc }
  }
}

fn run(edit machine: Machine, edit arms: [Arm], steps: Int) {
  for _ in 0..steps {
    for edit arm in arms {
      arm.step(edit machine)
      if machine.checkpoint(arm.task, arm.pc, arm.returns) is :switched {
        Console.print("  {arm.name} switched")
      }
    }
  }

  cold = machine.read_u32(arms[0].task, cold_welds)
  hot = machine.read_u32(arms[0].task, hot_welds)
  Console.print("  {cold} cold welds and {hot} hot, with {machine.pages_in_use()} pages in use")
  for holdout in machine.holdouts() { Console.print("  waiting: {holdout}") }
}

fn main() {
  var machine = Machine.new(0x1_0000)
  machine.load("main_loop", main_loop, assemble([(:call, weld), (:jump, main_loop)]))
  machine.load("weld", weld, assemble([(:call, grip), (:count, cold_welds), (:back, 0)]))
  machine.load("grip", grip, assemble([(:wait_while_jammed, 0), (:back, 0)]))
  machine.map_data(cold_welds, livepatch.page_size)

  var arms = List.filled_by(3, number => {
    name = "arm {number + 1}"
    Arm { task: machine.spawn(name), name, jam: jams + number }
  })

  Console.print("The line starts, and arm 2 jams.")
  machine.write_u8(arms[1].task, arms[1].jam, 1)
  run(edit machine, edit arms, 30)

  Console.print("The weld routine is patched to run hot.")
  hot_weld = assemble([(:call, grip), (:count, hot_welds), (:back, 0)])
  machine.begin([Change { routine: "weld", code: hot_weld }])
  run(edit machine, edit arms, 30)

  Console.print("The patch is confirmed.")
  machine.confirm()
  _ = machine.finish() catch e {
    Console.print("  the old page stays: {e}")
    0
  }

  Console.print("Arm 1, in the new code, clears the jam. Arm 2 ends its weld in the old code.")
  machine.write_u8(arms[0].task, arms[1].jam, 0)
  run(edit machine, edit arms, 30)

  Console.print("The update is finished, which frees {machine.finish()} page.")
  run(edit machine, edit arms, 30)
}
