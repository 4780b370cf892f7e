// htm: the command line, the files and the exit codes. The other modules use no ports.
import cli
import io
import system
import ./assembler
import ./program { Program }

// Emulates a multiprocessor with hardware transactions.
type Command =
  | asm(source: cli.File, AsmOptions)  // turn assembly text into a byte program
  | list(program: cli.File)            // print a byte program as assembly text

data AsmOptions {
  out: cli.File,  // where to write the byte program
}

Command is cli.Cli
AsmOptions is cli.Cli { out as "-o --out FILE" }

// The ways that a command can fail, apart from an io.Error. Each holds the message for the user.
type Failure = bad_program(Text) | bad_usage(Text)

fn read_program(file: cli.File) -> Program {
  bytes = io.read(file.path())
  Program.decode(bytes) catch e { fail Failure.bad_program("{file.text()}: {e}") }
}

fn assemble_file(source: cli.File, out: Path) {
  text = io.read(source.path()).utf8_lossy()
  if io.is_same_file(source.path(), out) {
    fail Failure.bad_usage("--out would overwrite the source")
  }

  assembled = assembler.assemble(text) catch e {
    fail Failure.bad_program("{source.text()}:{e.line_number}: {e.message}")
  }

  io.save_or_print(out, add => add(assembled.encode()))
}

fn perform(command: Command) {
  match command {
    :asm(source, options) => assemble_file(source, options.out.path())
    :list(file) => io.write_stdout(read_program(file).listing())
  }
}

fn complain(exit_code: u8, message: Str) -> u8 {
  io.report(exit_code, "htm: {system.unquoted_line(message)}")
}

fn main() -> u8 {
  command = cli.read<Command>("htm") catch e { return cli.report(e) }
  perform(command) catch e {
    return match e {
      Failure(:bad_program(message)) => complain(1, message)
      Failure(:bad_usage(message)) => complain(2, message)
      io.Error(error) => complain(2, error.unquoted())
    }
  }

  0
}
