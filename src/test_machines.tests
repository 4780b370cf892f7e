// Makes machines from assembly text, for the tests of several modules.
import ./assembler
import ./core_set { CoreCount }
import ./isa { Register }
import ./machine { Config, Machine }

pub type Params = [(Register, u32)]

// By default each source has a core of its own. A `|` ends a line of a source, so that a short
// program fits on one line of a test.
pub fn machine_with(
  sources: [Text],
  config: Config = Config {},
  core_count: CoreCount? = none,
  params: Params = [],
) -> Machine {
  var programs = sources.map(source => assembler.assemble(source.replace("|", "\n")))
  for (register, value) in params {
    for edit each in programs { each.set_param(register, value) }
  }

  Machine.new(programs, core_count else sources.size, config)
}

// The same, but it returns the machine as its run left it.
pub fn run_with(
  sources: [Text],
  config: Config = Config {},
  core_count: CoreCount? = none,
  params: Params = [],
) -> Machine {
  var emulated = machine_with(sources, config, core_count, params)
  emulated.run()
  emulated
}
