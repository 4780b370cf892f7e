// The options for the hardware that `compare` can vary.
import ./machine { Config, Delay, TransferDelay }
import ./memory { LineWords, TableSize }

pub table Knob    | option: Str {
  transfer_cycles | "transfer-cycles"
  miss_cycles     | "miss-cycles"
  abort_cycles    | "abort-cycles"
  line_words      | "line-words"
  read_entries    | "read-entries"
  write_entries   | "write-entries"
}

// Returns the config with this option changed, or none if the option would refuse the value.
pub fn Knob.apply(self, config: Config, value: Int) -> Config? {
  var changed = config
  match self {
    :transfer_cycles => changed.transfer_cycles = try TransferDelay.of(value)
    :miss_cycles => changed.miss_cycles = try Delay.of(value)
    :abort_cycles => changed.abort_cycles = try Delay.of(value)
    :line_words => changed.geometry.line_words = try LineWords.of(value)
    :read_entries => changed.geometry.read_entries = try TableSize.of(value)
    :write_entries => changed.geometry.write_entries = try TableSize.of(value)
  }

  changed
}
