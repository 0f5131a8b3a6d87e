import livepatch { Change, Machine, MapError, PatchError, page_size }
import tasks
import ./helpers { add, move }

test "a routine whose room runs into data is refused, however large that room is" {
  size = 1 << 30
  tasks.isolated(limits: tasks.Limits { memory: size / 16 }, () => {
    var machine = Machine.new(size)
    machine.map_data(0x8000, 0x1000)
    expect machine.load("greedy", 0, [1], spare: size - 1) fails MapError.already_mapped(0x8000)
  })
}

// A machine of 256 MB, in 16 regions. The tests allow less memory than one region would take.
const region = 16 << 20

type Region = u8 where it < 16
type Obstacle = data | routine | same_name | update | end_of_memory

// Puts something in the way of a routine named "new", or of data, whose last page is at `address`.
fn machine_with(obstacle: Obstacle, address: Size) -> Machine {
  var machine = Machine.new(if obstacle is :end_of_memory { address } else { 16 * region })
  match obstacle {
    :data => machine.map_data(address, page_size)
    :routine | :update => machine.load("old", address, [1])
    :same_name => machine.load("new", address, [1])
    :end_of_memory => {}
  }

  if obstacle is :update { machine.begin([Change { routine: "old", code: [2] }]) }
  machine
}

test "no refusal takes memory for the size that was asked for" (a: Region, b: Region) {
  obstacle = each(Obstacle.all)
  start = Int(min(a, b)) * region
  end = (Int(max(a, b)) + 1) * region
  tasks.isolated(limits: tasks.Limits { memory: region / 2 }, () => {
    var machine = machine_with(obstacle, end - page_size)
    expect machine.load("new", start, [1], spare: end - start - 1) fails _
    expect machine.map_data(start, end - start) fails _
    expect machine.begin_entries([add("new", start, [1], spare: end - start - 1)]) fails _
  })
}

test "a patch that's refused for one entry takes no memory for another's large room" {
  tasks.isolated(limits: tasks.Limits { memory: region / 2 }, () => {
    var machine = machine_with(:routine, 0)
    large = move("old", region, [1], spare: 14 * region)
    bad = each(add("new", 15 * region, [1]), add("new", 0, []), add("old", 0, [1]))
    expect machine.begin_entries([large, bad]) fails _
  })
}

test "a patch that leaves a large room as it was is refused without copying it" {
  tasks.isolated(limits: tasks.Limits { memory: 3 * region / 2 }, () => {
    var machine = Machine.new(region)
    machine.begin_entries([add("large", 0, [1], spare: region - 1)])
    machine.confirm()
    _ = machine.finish()
    expect machine.begin_entries([
      move("large", 0, [1], spare: region - 1),
    ]) fails PatchError.changes_nothing
  })
}
