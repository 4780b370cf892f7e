// htm: the command line, the files and the exit codes. The other modules do no input or output.
import cli
import io
import system
import ./assembler
import ./comparison { AddressRange, Contender, Setting }
import ./core_set { CoreCount }
import ./isa { Register }
import ./knob { Knob }
import ./machine { Config, CycleLimit, Delay, Machine, TransferDelay }
import ./memory { Address, Geometry, LineWords, TableSize }
import ./program { Program }
import ./report

// Emulates a multiprocessor with hardware transactions.
type Command =
  // run byte programs, which are dealt to the cores in turn
  | run(programs: Files, RunOptions, Hardware)
  // show when the challenger finishes sooner than the baseline
  | compare(baseline: cli.File, challenger: cli.File, CompareOptions, Hardware)
  | asm(source: cli.File, AsmOptions)  // turn assembly text into a byte program
  | list(program: cli.File)            // print a byte program as assembly text

type Files = List<cli.File> where it.size > 0

data RunOptions {
  cores: CoreCount?,        // how many cores, by default one for each program
  set: List<(Text, Text)>,  // give a value to the param instruction for a register
  // how many addresses to list, and how many lines that cores waited for
  top: Size = report.default_top,
  per_core: Bool,  // also list what each core did
  dump: Bool,      // also list the final registers and memory
}

data CompareOptions {
  cores: Text = "1,2,4,8,16,32,64",  // the numbers of cores to try, with a column for each
  // the values to try, with a row for each. NAME is a param's register, or transfer-cycles,
  // miss-cycles, abort-cycles, line-words, read-entries or write-entries
  vary: (Text, Text)?,
  set: List<(Text, Text)>,  // give a value to the param instruction for a register
  check: Text = "0-65535",  // the addresses where the final memory has to agree, or none
}

data Hardware {
  line_words: LineWords = memory.default_line_words,        // words in a cache line
  read_entries: TableSize = memory.default_read_entries,    // lines that a transaction can read
  write_entries: TableSize = memory.default_write_entries,  // words that a transaction can write
  miss_cycles: Delay = machine.default_miss_cycles,         // cycles for a cache miss
  abort_cycles: Delay = machine.default_abort_cycles,       // cycles for a rollback
  // cycles a miss keeps its line busy
  transfer_cycles: TransferDelay = machine.default_transfer_cycles,
  max_cycles: CycleLimit = machine.default_max_cycles,  // stop after this many cycles
}

data AsmOptions {
  out: cli.File,  // where to write the byte program
}

Command is cli.Cli
RunOptions is cli.Cli { set as "--set REGISTER=VALUE" }

CompareOptions is cli.Cli {
  cores as "--cores N,N",
  vary as "--vary NAME=VALUES",
  set as "--set REGISTER=VALUE",
  check as "--check FIRST-LAST"
}

Hardware is cli.Cli
AsmOptions is cli.Cli { out as "-o --out FILE" }

// The ways that a command can fail, apart from an io.Error.
type Failure = bad_program(Text) | bad_usage(Text) | unfinished(CycleLimit) | differs(Text)

fn Hardware.config(self) -> Config {
  Config {
    geometry: Geometry {
      line_words: @line_words,
      read_entries: @read_entries,
      write_entries: @write_entries,
    },
    miss_cycles: @miss_cycles,
    abort_cycles: @abort_cycles,
    transfer_cycles: @transfer_cycles,
    max_cycles: @max_cycles,
  }
}

fn print(text: Str) { io.with_stdout(add => add(text)) }

fn read_program(file: cli.File) -> Program {
  bytes = io.read(file.path())
  Program.decode(bytes) catch e { fail Failure.bad_program("{file.text()}: {e}") }
}

// Reads the programs, and gives their params the values from --set.
fn read_programs(files: Files, settings: [(Text, Text)]) -> List<Program> {
  var programs = files.map(file => read_program(file))
  for (name, text) in settings {
    (register, value) = (param_register(programs, name), param_value(text))
    for edit each in programs { each.set_param(register, value) }
  }

  programs
}

// A register that no program asks for is refused, since setting it would quietly do nothing.
fn param_register(programs: [Program], name: Str) -> Register {
  register =
    isa.parse_register(name) else fail Failure.bad_usage("'{name}' isn't a register from r0 to r15")
  if not programs.any(each => each.has_param(register)) {
    fail Failure.bad_usage("no program has a param instruction for {name}")
  }

  register
}

fn param_value(text: Str) -> u32 {
  isa.parse_word(text) else fail Failure.bad_usage("'{text}' isn't a number from 0 to 4294967295")
}

fn assemble_file(source: cli.File, out: Path) {
  text = io.read(source.path()).utf8_lossy()
  if io.is_same_file(source.path(), out) {
    fail Failure.bad_usage("--out would overwrite the source")
  }

  assembled = assembler.assemble(text) catch e {
    fail Failure.bad_program("{source.text()}:{e.line_number}: {e.message}")
  }

  io.save_or_print(out, add => add(assembled.encode()))
}

fn run_programs(files: Files, options: RunOptions, config: Config) {
  core_count = options.cores else CoreCount.of(files.size) else core_set.max_cores
  if core_count < files.size { fail Failure.bad_usage("there are more programs than cores") }
  programs = read_programs(files, options.set)

  var emulated = Machine.new(programs, core_count, config)
  emulated.run() catch fault {
    fail Failure.bad_program("{files[fault.core % files.size].text()}: {fault}")
  }

  detail = report.Detail { top: options.top, per_core: options.per_core, dump: options.dump }

  print(report.describe(emulated, detail))
  if not emulated.has_halted() { fail Failure.unfinished(config.max_cycles) }
}

fn compare_programs(
  baseline: cli.File,
  challenger: cli.File,
  options: CompareOptions,
  config: Config,
) {
  core_counts = options.cores.split(',').map(text => parse_core_count(text))
  checked = parse_check(options.check)
  programs = read_programs([baseline, challenger], options.set)
  var rows: List<Setting?> = [none]
  if options.vary is some((name, values)) {
    rows = values.split(',').map(text => some(parse_setting(name, text, programs)))
  }

  compared = comparison.compare(comparison.Plan {
    baseline: Contender { name: baseline.text(), program: programs[0] },
    challenger: Contender { name: challenger.text(), program: programs[1] },
    core_counts,
    rows,
    config,
    checked,
  }) catch fault {
    fail Failure.bad_program("{fault}")
  }

  print(compared.describe())
  if compared.describe_difference() is some(message) { fail Failure.differs(message) }
  if not compared.is_complete() { fail Failure.unfinished(config.max_cycles) }
}

// Reads one of the values of --vary.
fn parse_setting(name: Str, text: Str, programs: [Program]) -> Setting {
  if isa.parse_register(name) is not none {
    return :param(param_register(programs, name), param_value(text))
  }

  knob = Knob.all.first_where(each => each.option == name) else {
    options = Knob.all.map(each => each.option).join(", ")
    fail Failure.bad_usage("'{name}' isn't a register from r0 to r15, or one of {options}")
  }

  if text.to_int() is some(value) and knob.adjusted_to(value) is some(adjustment) {
    return :hardware(adjustment)
  }

  fail Failure.bad_usage("'{text}' isn't a value that --{name} takes (see --help)")
}

fn parse_core_count(text: Str) -> CoreCount {
  if text.to_u64() is some(number) and CoreCount.of(number) is some(count) { return count }
  fail Failure.bad_usage("--cores takes numbers from 1 to {core_set.max_cores}, as in 1,2,4")
}

fn parse_check(text: Str) -> AddressRange? {
  if text == "none" { return none }
  if text.cut('-') is (left, some(right))
      and parse_address(left) is some(first)
      and parse_address(right) is some(last)
      and first <= last {
    return AddressRange { first, last }
  }

  fail Failure.bad_usage("--check takes none, or FIRST-LAST with 0 <= FIRST <= LAST <= 65535")
}

fn parse_address(text: Str) -> Address? { Address.of(try isa.parse_word(text)) }

fn perform(command: Command) {
  match command {
    :run(files, options, hardware) => run_programs(files, options, hardware.config())
    :compare(baseline, challenger, options, hardware) => {
      compare_programs(baseline, challenger, options, hardware.config())
    }
    :asm(source, options) => assemble_file(source, options.out.path())
    :list(file) => print(read_program(file).listing())
  }
}

fn complain(exit_code: u8, message: Str) -> u8 {
  io.report(exit_code, "htm: {system.unquoted_line(message)}")
}

fn main() -> u8 {
  command = cli.read<Command>("htm", reject_repeats: true) catch e { return cli.report(e) }
  perform(command) catch e {
    return match e {
      Failure(:bad_program(message)) => complain(1, message)
      Failure(:bad_usage(message)) => complain(2, message)
      Failure(:unfinished(limit)) => {
        complain(3, "not every core halted within {limit} cycles. Use --max-cycles to allow more")
      }
      Failure(:differs(message)) => complain(4, message)
      io.Error(error) => complain(2, error.unquoted())
    }
  }

  0
}
