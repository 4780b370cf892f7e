// Times two programs on machines of several sizes, to show where one overtakes the other.
import parallel
import ./core_set { CoreCount }
import ./isa { Register }
import ./machine { Config, Fault, Machine }
import ./program { Program }
import ./report

pub data Contender { name: Text, program: Program }

// The value that one row of the table gives to a param.
pub data Param { register: Register, value: u32 }

pub data Plan {
  baseline: Contender,
  challenger: Contender,
  core_counts: List<CoreCount>,
  rows: List<Param?>,  // A row of none runs the programs as they are.
  config: Config,
}

// The cycles that each program took, or none if it reached the limit.
data Times { baseline: Int?, challenger: Int? }

pub type Comparison { plan: Plan, times: List<Times> }  // The times go row by row.

// A fault in one of the runs, with what it takes to repeat that run.
pub data RunFault { name: Text, core_count: CoreCount, param: Param?, fault: Fault }

pub RunFault is Shown {
  fn text(self) -> Text {
    setting = if @param is some(param) { " --set {param.label()}" } else { "" }
    "{@name} with --cores {@core_count}{setting}: {@fault}"
  }
}

fn Param.label(self) -> Text { "r{@register}={@value}" }

// The runs are independent, so they're spread over the host's threads.
pub fn compare(take plan: Plan) -> Comparison {
  cells = plan.rows.flat_map(param => plan.core_counts.map(core_count => (param, core_count)))
  times = parallel.map(cells, ((param, core_count)) => Times {
    baseline: time(plan.baseline, param, core_count, plan.config),
    challenger: time(plan.challenger, param, core_count, plan.config),
  })

  Comparison { plan, times }
}

fn time(contender: Contender, param: Param?, core_count: CoreCount, config: Config) -> Int? {
  var adjusted = copy contender.program
  if param is some(given) { adjusted.set_param(given.register, given.value) }
  var emulated = Machine.new([adjusted], core_count, config)
  emulated.run() catch fault {
    fail RunFault { name: contender.name, core_count, param, fault }
  }

  if emulated.has_halted() { emulated.elapsed() } else { none }
}

pub fn Comparison.is_complete(self) -> Bool {
  @times.all(each => each.baseline is not none and each.challenger is not none)
}

pub fn Comparison.describe(self) -> Text {
  width = @plan.core_counts.size
  var rows: List<List<Text>> = [["cores"] + @plan.core_counts.map(count => "{count}")]
  for at, param in @plan.rows {
    label = param.map(given => given.label()) else "speedup"
    rows.push([label] + @times[at * width..(at + 1) * width].map(each => each.speedup()))
  }

  heading =
    "Speedup of {@plan.challenger.name} over {@plan.baseline.name}. A * marks where it wins."
  "{heading}\n\n{report.columns(rows)}"
}

fn Times.speedup(self) -> Text {
  (some(before), some(after)) = (@baseline, @challenger) else return "unfinished"
  ratio = if after == 0 { "-" } else { "{(F64(before) / F64(after)).to_fixed(2)}x" }
  if after < before { "*{ratio}" } else { ratio }
}
