// Times two programs on machines of several sizes, to show where one overtakes the other. A
// speedup only means something if both did the same job, so it also compares their final memory.
import cores
import ./core_set { CoreCount }
import ./isa { Register }
import ./knob { Knob }
import ./machine { Config, Fault, Machine }
import ./memory { Address }
import ./program { Program }
import ./report

// How often a run asks whether it's still wanted. This many turns take some milliseconds at most.
const default_turns_per_check = 4096

pub data Contender { name: Text, program: Program }

// The value that one row of the table gives to a param, or to an option that accepts it.
pub type Setting = param(register: Register, value: u32) | hardware(knob: Knob, value: Int)

// Both ends are included.
pub data AddressRange { first: Address, last: Address } where first <= last

pub data Plan {
  baseline: Contender,
  challenger: Contender,
  core_counts: List<CoreCount>,
  rows: List<Setting?>,  // A row of none runs the programs as they are.
  config: Config,
  checked: AddressRange?,  // These are the words that both programs have to leave the same.
  turns_per_check: Size = default_turns_per_check,
}

// The cycles that each program took.
data Times { baseline: Int, challenger: Int }

// A word, and the value that each program left in it.
data Difference { address: Address, baseline: u32, challenger: u32 }

type Outcome = unfinished | differs(Difference) | agrees(Times)

// One place in the table, with what its two runs are given.
data Place { row: Size, column: Size, setting: Setting?, core_count: CoreCount }

data Cell { place: Place, outcome: Outcome }

pub type Comparison { plan: Plan, cells: List<Cell> }  // The cells go row by row.

fn Place.comes_before(self, other: Place) -> Bool { (@row, @column) < (other.row, other.column) }

// A fault in one of the runs, with what it takes to repeat that run.
pub data RunFault { name: Text, core_count: CoreCount, setting: Setting?, fault: Fault }

pub RunFault is Shown {
  fn text(self) -> Text {
    "{@name} with {run_options(@core_count, @setting)}: {@fault}"
  }
}

// Returns the options with which `run` repeats one of a cell's runs.
fn run_options(core_count: CoreCount, setting: Setting?) -> Text {
  options = "--cores {core_count}"
  given = setting else return options
  match given {
    :param(_, _) => "{options} --set {given.label()}"
    :hardware(knob, value) => "{options} --{knob.option} {value}"
  }
}

fn Setting.label(self) -> Text {
  match self {
    :param(register, value) => "r{register}={value}"
    :hardware(knob, value) => "{knob.option}={value}"
  }
}

// The fault in the earliest cell so far, which the threads share. Earlier cells don't stop for it,
// so the one that's left at the end doesn't depend on which thread was quicker.
type FirstFault { found: (Place, RunFault)? = none }

locked port Faults = FirstFault { record, is_wanted, first }

fn FirstFault.record(edit self, place: Place, take fault: RunFault) {
  if @is_wanted(place) { @found = (place, fault) }
}

// Returns false once this cell or an earlier one has had a fault.
fn FirstFault.is_wanted(self, place: Place) -> Bool {
  if @found is some((faulted, _)) { place.comes_before(faulted) } else { true }
}

fn FirstFault.first(self) -> RunFault? { @found.map(((_, fault)) => fault) }

// The runs are independent, so they're spread over the host's threads. Fails with the first
// RunFault in the table's order.
pub fn compare(take plan: Plan) -> Comparison {
  var places = List<Place>()
  for row, setting in plan.rows {
    for column, core_count in plan.core_counts {
      places.push(Place { row, column, setting, core_count })
    }
  }

  with Faults = FirstFault {} {
    // A cell is judged at once, so that a large table doesn't keep every run's memory.
    cells = cores.map(places, place => {
      baseline = run(plan.baseline, place, plan)
      challenger = run(plan.challenger, place, plan)
      Cell { place, outcome: judge(baseline, challenger, plan.checked) }
    })

    if Faults.first() is some(fault) { fail fault }
    Comparison { plan, cells }
  }
}

// Returns the machine as the run left it. A fault cuts the run short, but then no table is printed.
fn run(contender: Contender, place: Place, plan: Plan) -> Machine {
  (setting, core_count) = (place.setting, place.core_count)
  var adjusted = copy contender.program, config = plan.config
  match setting {
    some(:param(register, value)) => adjusted.set_param(register, value)
    some(:hardware(knob, value)) => {
      config = knob.apply(config, value) else panic("a row's option accepts its value")
    }
    none => {}
  }

  var emulated = Machine.new([adjusted], core_count, config)
  while Faults.is_wanted(place) {
    goes_on = emulated.take_turns(plan.turns_per_check) catch fault {
      Faults.record(place, RunFault { name: contender.name, core_count, setting, fault })
      return emulated
    }

    if not goes_on { break }
  }

  emulated
}

// Whether the address is checked, and the two runs left different values there.
spec fn differs_at(one: Machine, other: Machine, checked: AddressRange?, address: Address) -> Bool {
  checked is some(range)
    and range.first <= address <= range.last
    and one.memory.words[address] != other.memory.words[address]
}

fn judge(baseline: Machine, challenger: Machine, checked: AddressRange?) -> Outcome {
  claim (result is :unfinished) == not (baseline.has_halted() and challenger.has_halted())

  // There's no speedup if a checked word differs. Otherwise it comes from the runs' own cycles.
  claim if result is :agrees(times) {
    times == Times { baseline: baseline.elapsed(), challenger: challenger.elapsed() }
      and every address: Address { not differs_at(baseline, challenger, checked, address) }
  }

  // A difference is a real one, and the lowest.
  claim if result is :differs(word) {
    differs_at(baseline, challenger, checked, word.address)
      and word.baseline == baseline.memory.words[word.address]
      and word.challenger == challenger.memory.words[word.address]
      and every lower in 0..word.address { not differs_at(baseline, challenger, checked, lower) }
  }

  if not baseline.has_halted() or not challenger.has_halted() { return :unfinished }
  if checked is some(range) {
    for address in range.first..=range.last {
      word = Difference {
        address,
        baseline: baseline.memory.words[address],
        challenger: challenger.memory.words[address],
      }

      if word.baseline != word.challenger { return :differs(word) }
    }
  }

  :agrees(Times { baseline: baseline.elapsed(), challenger: challenger.elapsed() })
}

pub fn Comparison.is_complete(self) -> Bool { @cells.all(cell => cell.outcome is not :unfinished) }

fn Comparison.first_difference(self) -> (Place, Difference)? {
  claim match @cells.find_where(cell => cell.outcome is :differs(_)) {
    some(at) => result is some((place, word))
      and @cells[at] == Cell { place, outcome: :differs(word) }
    none => result is none
  }

  for cell in @cells {
    if cell.outcome is :differs(word) { return (cell.place, word) }
  }

  none
}

// Returns none if no cell differs.
pub fn Comparison.describe_difference(self) -> Text? {
  (place, word) = try @first_difference()
  options = run_options(place.core_count, place.setting)
  baseline = "{word.baseline} after {@plan.baseline.name}"
  challenger = "{word.challenger} after {@plan.challenger.name}"
  "with {options}: word {word.address} is {baseline}, but {challenger}"
}

pub fn Comparison.describe(self) -> Text {
  var rows: List<List<Text>> = [["cores"] + @plan.core_counts.map(count => "{count}")]
  for cells in @cells.chunks_by(cell => cell.place.row) {
    label = cells[0].place.setting.map(given => given.label()) else "speedup"
    rows.push([label] + cells.map(cell => cell.outcome.label()))
  }

  "{@plan.heading()}\n\n{report.columns(rows)}"
}

// Unicode's control characters include the line feed, the carriage return and the escape.
spec fn has_no_controls(text: [u8]) -> Bool {
  every code in utf8_chars(text) { 0x20 <= code < 0x7f or code >= 0xa0 }
}

fn Plan.heading(self) -> Text {
  claim has_no_controls(result)

  (challenger, baseline) = (escape_controls(@challenger.name), escape_controls(@baseline.name))
  "Speedup of {challenger} over {baseline}. A * marks where it wins."
}

// Writes each byte of a control character as \x and two hex digits. `system.unquoted_line` won't
// do, since it keeps tabs, and escapes some characters that aren't controls.
fn escape_controls(name: Str) -> Text {
  claim has_no_controls(result)

  var shown = ""
  for c in name.chars {
    invariant has_no_controls(shown)

    if Int(c) is 0..=0x1f | 0x7f..=0x9f {
      for byte in "{c}".bytes {
        invariant has_no_controls(shown)

        shown.add("\\x{byte.hex(2)}")
      }
    } else {
      shown.push_char(c)
    }
  }

  shown
}

fn Outcome.label(self) -> Text {
  match self {
    :unfinished => "unfinished"
    :differs(_) => "differs"
    :agrees(times) => times.speedup()
  }
}

fn Times.speedup(self) -> Text {
  ratio = if @challenger == 0 { "-" } else { "{(F64(@baseline) / F64(@challenger)).to_fixed(2)}x" }
  if @challenger < @baseline { "*{ratio}" } else { ratio }
}
