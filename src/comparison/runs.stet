// Making each cell's two runs, on the host's threads.
part of comparison

// A fault in one of the runs, with what it takes to repeat that run.
pub data RunFault { name: Text, core_count: CoreCount, setting: Setting?, fault: Fault }

// The fault in the earliest cell so far, which the threads share. Earlier cells don't stop for it,
// so the one that's left at the end doesn't depend on which thread was quicker.
type FirstFault { found: (Place, RunFault)? = none }

locked port Faults = FirstFault { record, is_wanted, first }

fn FirstFault.record(edit self, place: Place, take fault: RunFault) {
  if @is_wanted(place) { @found = (place, fault) }
}

// Returns false once this cell or an earlier one has had a fault.
fn FirstFault.is_wanted(self, place: Place) -> Bool {
  if @found is some((faulted, _)) { place.comes_before(faulted) } else { true }
}

fn FirstFault.first(self) -> RunFault? { @found.map(((_, fault)) => fault) }

// The runs are independent, so they're spread over the host's threads. Fails with the first
// RunFault in the table's order.
pub fn compare(take plan: Plan) -> Comparison {
  var places = List<Place>()
  for row, setting in plan.rows {
    for column, core_count in plan.core_counts {
      places.push(Place { row, column, setting, core_count })
    }
  }

  with Faults = FirstFault {} {
    // A cell is judged at once, so that a large table doesn't keep every run's memory.
    cells = cores.map(places, place => {
      baseline = run(plan.baseline, place, plan)
      challenger = run(plan.challenger, place, plan)
      Cell { place, outcome: judge(baseline, challenger, plan.checked) }
    })

    if Faults.first() is some(fault) { fail fault }
    Comparison { plan, cells }
  }
}

// Returns the machine as the run left it. A fault cuts the run short, but then no table is printed.
fn run(contender: Contender, place: Place, plan: Plan) -> Machine {
  (setting, core_count) = (place.setting, place.core_count)
  var program = copy contender.program, config = plan.config
  match setting {
    some(:param(register, value)) => program.set_param(register, value)
    some(:hardware(adjustment)) => adjustment.apply(edit config)
    none => {}
  }

  var emulated = Machine.new([program], core_count, config)
  while Faults.is_wanted(place) {
    goes_on = emulated.take_turns(plan.turns_per_check) catch fault {
      Faults.record(place, RunFault { name: contender.name, core_count, setting, fault })
      return emulated
    }

    if not goes_on { break }
  }

  emulated
}
