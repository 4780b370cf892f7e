// htm: the command line, the files and the exit codes. The other modules use no ports.
import cli
import io
import system
import ./program { Program }

// Emulates a multiprocessor with hardware transactions.
type Command =
  | list(program: cli.File)  // print a byte program as assembly text

Command is cli.Cli

// A program that can't be used. Files that can't be read or written fail with io.Error instead.
type ProgramError { message: Text }

fn read_program(file: cli.File) -> Program {
  bytes = io.read(file.path())
  Program.decode(bytes) catch e { fail ProgramError { message: "{file.text()}: {e}" } }
}

fn perform(command: Command) {
  match command {
    :list(file) => io.write_stdout(read_program(file).listing())
  }
}

fn main() -> u8 {
  command = cli.read<Command>("htm") catch e { return cli.report(e) }
  perform(command) catch e {
    return match e {
      ProgramError(error) => io.report(1, "htm: {system.unquoted_line(error.message)}")
      io.Error(error) => io.report(2, "htm: {system.unquoted_line(error.unquoted())}")
    }
  }

  0
}
