// These tests run the real main on a simulated machine. Here are their helpers, and what concerns
// several commands. The rest are in end_to_end/, with a file for each subject.
import server/scenarios { CommandResult, read_file_bytes, run_command, write_file }
import ./assembler

const transactions: [u8] = embed "../examples/transactions.s"

pub fn with_tool(scene: fn()) { scenarios.run(main, autostart: false, scene) }

pub fn write_program(path: Str, source: Str) {
  write_file(path, assembler.assemble(source).encode())
}

// Returns what the command prints, and expects it to succeed with no message.
pub fn output_of(command: Str) -> Text {
  result = run_command(command)
  expect result.exit_code == 0 and result.stderr == ""
  result.stdout
}

test "a bad program exits with 1, and a missing file with 2" with scenarios {
  with_tool(() => {
    write_file("p.bin", "HTM1abc")
    expect run_command("list p.bin") == CommandResult {
      exit_code: 1,
      stderr: "htm: p.bin: it ends in the middle of an instruction\n",
    }

    expect run_command("list x")
      == CommandResult { exit_code: 2, stderr: "htm: x: no such file or folder\n" }
  })
}

test "of the options that take a value, only --set can be repeated" with scenarios {
  with_tool(() => {
    write_program("p.bin", "param r1, 0\nparam r2, 0\nhalt")
    expect run_command("run p.bin --dump --set r1=1 --set r2=2 --set r1=3").stdout
      .contains("core 0: r1=3 r2=2\n")
    command = each("run p.bin", "compare p.bin p.bin")
    option = each("--cores", "--miss-cycles")
    expect run_command("{command} {option} 2 {option} 4")
      == CommandResult { exit_code: 2, stderr: "htm: {option} was given twice (see --help)\n" }
  })
}

// `stet test --thorough` also damages these two files, and checks that nothing panics.
test "a real source and a real byte program go through every command" with scenarios {
  with_tool(() => {
    write_file("p.s", transactions)
    write_program("p.bin", transactions.utf8_lossy())
    expect run_command("asm p.s -o again.bin") == CommandResult {}
    expect read_file_bytes("again.bin") == read_file_bytes("p.bin")
    expect run_command("list p.bin").stdout.starts_with("param r15, 1000 ")

    options = "--cores 3 --set r15=2 --max-cycles 5000"
    expect run_command("run p.bin {options}").stdout.contains("\ncommits   6\n")
    expect run_command("compare p.bin p.bin {options}").stdout.ends_with("speedup  1.00x\n")
  })
}
