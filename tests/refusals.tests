import livepatch { Machine, MapError }
import tasks

test "a routine whose room runs into data is refused, however large that room is" {
  size = 1 << 30
  tasks.isolated(limits: tasks.Limits { memory: size / 16 }, () => {
    var machine = Machine.new(size)
    machine.map_data(0x8000, 0x1000)
    expect machine.load("greedy", 0, [1], spare: size - 1) fails MapError.already_mapped(0x8000)
  })
}
