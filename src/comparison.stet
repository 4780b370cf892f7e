// Times two programs on machines of several sizes, to show where one overtakes the other.
import cores
import ./core_set { CoreCount }
import ./isa { Register }
import ./machine { Config, Fault, Machine }
import ./program { Program }
import ./report

// How often a run asks whether it's still wanted. This many turns take some milliseconds at most.
const default_turns_per_check = 4096

pub data Contender { name: Text, program: Program }

// The value that one row of the table gives to a param.
pub data Param { register: Register, value: u32 }

pub data Plan {
  baseline: Contender,
  challenger: Contender,
  core_counts: List<CoreCount>,
  rows: List<Param?>,  // A row of none runs the programs as they are.
  config: Config,
  turns_per_check: Size = default_turns_per_check,
}

// The cycles that each program took, or none if it reached the limit.
data Times { baseline: Int?, challenger: Int? }

pub type Comparison { plan: Plan, times: List<Times> }  // The times go row by row.

// A fault in one of the runs, with what it takes to repeat that run.
pub data RunFault { name: Text, core_count: CoreCount, param: Param?, fault: Fault }

pub RunFault is Shown {
  fn text(self) -> Text {
    setting = if @param is some(param) { " --set {param.label()}" } else { "" }
    "{@name} with --cores {@core_count}{setting}: {@fault}"
  }
}

fn Param.label(self) -> Text { "r{@register}={@value}" }

// The fault in the earliest cell so far, which the threads share. Earlier cells don't stop for it,
// so the one that's left at the end doesn't depend on which thread was quicker.
type FirstFault { found: (Size, RunFault)? = none }

locked port Faults = FirstFault { record, is_wanted, first }

fn FirstFault.record(edit self, cell: Size, take fault: RunFault) {
  if @is_wanted(cell) { @found = (cell, fault) }
}

// Returns false once this cell or an earlier one has had a fault.
fn FirstFault.is_wanted(self, cell: Size) -> Bool {
  if @found is some((faulted, _)) { cell < faulted } else { true }
}

fn FirstFault.first(self) -> RunFault? { @found.map(((_, fault)) => fault) }

// One place in the table. They're numbered row by row.
data Cell { number: Size, param: Param?, core_count: CoreCount }

// The runs are independent, so they're spread over the host's threads. Fails with the first
// RunFault in the table's order.
pub fn compare(take plan: Plan) -> Comparison {
  var cells = List<Cell>()
  for param in plan.rows {
    for core_count in plan.core_counts {
      cells.push(Cell { number: cells.size, param, core_count })
    }
  }

  with Faults = FirstFault {} {
    times = cores.map(cells, cell => Times {
      baseline: time(plan.baseline, cell, plan),
      challenger: time(plan.challenger, cell, plan),
    })

    if Faults.first() is some(fault) { fail fault }
    Comparison { plan, times }
  }
}

// Returns none if the run reaches the limit. It also does after a fault, when no table is printed.
fn time(contender: Contender, cell: Cell, plan: Plan) -> Int? {
  Cell { number, param, core_count } = cell
  var adjusted = copy contender.program
  if param is some(given) { adjusted.set_param(given.register, given.value) }
  var emulated = Machine.new([adjusted], core_count, plan.config)
  while Faults.is_wanted(number) {
    goes_on = emulated.take_turns(plan.turns_per_check) catch fault {
      Faults.record(number, RunFault { name: contender.name, core_count, param, fault })
      return none
    }

    if not goes_on { break }
  }

  if emulated.has_halted() { emulated.elapsed() } else { none }
}

pub fn Comparison.is_complete(self) -> Bool {
  @times.all(each => each.baseline is not none and each.challenger is not none)
}

pub fn Comparison.describe(self) -> Text {
  width = @plan.core_counts.size
  var rows: List<List<Text>> = [["cores"] + @plan.core_counts.map(count => "{count}")]
  for at, param in @plan.rows {
    label = param.map(given => given.label()) else "speedup"
    rows.push([label] + @times[at * width..(at + 1) * width].map(each => each.speedup()))
  }

  heading =
    "Speedup of {@plan.challenger.name} over {@plan.baseline.name}. A * marks where it wins."
  "{heading}\n\n{report.columns(rows)}"
}

fn Times.speedup(self) -> Text {
  (some(before), some(after)) = (@baseline, @challenger) else return "unfinished"
  ratio = if after == 0 { "-" } else { "{(F64(before) / F64(after)).to_fixed(2)}x" }
  if after < before { "*{ratio}" } else { ratio }
}
