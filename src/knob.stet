// The options for the hardware that `compare` can vary.
import ./machine { Config, Delay, TransferDelay }
import ./memory { LineWords, TableSize }

pub table Knob    | option: Str {
  transfer_cycles | "transfer-cycles"
  miss_cycles     | "miss-cycles"
  abort_cycles    | "abort-cycles"
  line_words      | "line-words"
  read_entries    | "read-entries"
  write_entries   | "write-entries"
}

fn Knob.accepts(self, value: Int) -> Bool {
  match self {
    :transfer_cycles => TransferDelay.of(value) is not none
    :miss_cycles | :abort_cycles => Delay.of(value) is not none
    :line_words => LineWords.of(value) is not none
    :read_entries | :write_entries => TableSize.of(value) is not none
  }
}

// An option, and a value that it accepts.
pub type Adjustment { pub readonly knob: Knob, pub readonly value: Int } where knob.accepts(value)

// Returns none if the option would refuse the value.
pub fn Knob.adjusted_to(self, value: Int) -> Adjustment? {
  claim never panics

  if @accepts(value) { Adjustment { knob: self, value } } else { none }
}

pub fn Adjustment.apply(self, edit config: Config) {
  claim never panics

  match @knob {
    :transfer_cycles => config.transfer_cycles = @value
    :miss_cycles => config.miss_cycles = @value
    :abort_cycles => config.abort_cycles = @value
    :line_words => config.geometry.line_words = @value
    :read_entries => config.geometry.read_entries = @value
    :write_entries => config.geometry.write_entries = @value
  }
}
