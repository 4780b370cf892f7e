// Laying out the table, and wording the messages about one of its cells.
part of comparison

pub fn Comparison.describe(self) -> Text {
  var rows: List<List<Text>> = [["cores"] + @plan.core_counts.map(count => "{count}")]
  for cells in @cells.chunks_by(cell => cell.place.row) {
    label = cells[0].place.setting.map(given => given.label()) else "speedup"
    rows.push([label] + cells.map(cell => cell.outcome.label()))
  }

  "{@plan.heading()}\n\n{report.columns(rows)}"
}

fn Plan.heading(self) -> Text {
  claim has_no_controls(result)

  (challenger, baseline) = (escape_controls(@challenger.name), escape_controls(@baseline.name))
  "Speedup of {challenger} over {baseline}. A * marks where it wins."
}

fn Setting.label(self) -> Text {
  match self {
    :param(register, value) => "r{register}={value}"
    :hardware(Adjustment { knob, value }) => "{knob.option}={value}"
  }
}

fn Outcome.label(self) -> Text {
  match self {
    :unfinished => "unfinished"
    :differs(_) => "differs"
    :agrees(times) => times.speedup()
  }
}

fn Times.speedup(self) -> Text {
  ratio = if @challenger == 0 { "-" } else { "{(F64(@baseline) / F64(@challenger)).to_fixed(2)}x" }
  if @challenger < @baseline { "*{ratio}" } else { ratio }
}

// Returns none if no cell differs.
pub fn Comparison.describe_difference(self) -> Text? {
  (place, word) = try @first_difference()
  options = run_options(place.core_count, place.setting)
  baseline = "{word.baseline} after {@plan.baseline.name}"
  challenger = "{word.challenger} after {@plan.challenger.name}"
  "with {options}: word {word.address} is {baseline}, but {challenger}"
}

pub RunFault is Shown {
  fn text(self) -> Text {
    "{@name} with {run_options(@core_count, @setting)}: {@fault}"
  }
}

// Returns the options with which `run` repeats one of a cell's runs.
fn run_options(core_count: CoreCount, setting: Setting?) -> Text {
  options = "--cores {core_count}"
  given = setting else return options
  match given {
    :param(_, _) => "{options} --set {given.label()}"
    :hardware(Adjustment { knob, value }) => "{options} --{knob.option} {value}"
  }
}
