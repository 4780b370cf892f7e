// The cycles are small, so that ties are common.
type Cycle = Int where 0 <= it <= 3

test "it agrees with a search of every core" (
  core_count: CoreCount,
  changes: List<(CoreId, Cycle?)>,
) {
  var schedule = Schedule.new(core_count), cycles = List<Int?>.filled(core_count, 0)
  for (any_core, cycle) in changes {
    core = any_core % core_count
    if cycle is some(later) { schedule.put(core, later) } else { schedule.remove(core) }
    cycles[core] = cycle
  }

  var waiting = List<Turn>()
  for core, cycle in cycles {
    if cycle is some(due) { waiting.push(Turn { cycle: due, core }) }
  }

  for turn in waiting.sorted_by(each => each.cycle) {
    expect schedule.next() == turn
    schedule.remove(turn.core)
  }

  expect schedule.next() is none
}
