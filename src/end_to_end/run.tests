// The run command: its programs and their params, what it lists, and faults.
import server/scenarios { CommandResult, run_command }
import ../main { with_tool, write_program }

test "run deals the programs to the cores in turn" with scenarios {
  with_tool(() => {
    write_program("a.bin", "set r1, 1\nxadd r1, [5]\nhalt")
    write_program("b.bin", "set r1, 100\nxadd r1, [5]\nhalt")
    expect run_command("run a.bin b.bin --dump").stdout.ends_with("[5] 101\n")
    expect run_command("run a.bin b.bin --dump --cores 5").stdout.ends_with("[5] 203\n")
    expect run_command("run a.bin b.bin --cores 1")
      == CommandResult { exit_code: 2, stderr: "htm: there are more programs than cores\n" }
    expect run_command("run{" a.bin".repeat(65)}").exit_code == 2
  })
}

test "--set replaces the value of a param, and of nothing else" with scenarios {
  with_tool(() => {
    write_program("p.bin", "set r1, 3\nset r3, r1\nparam r1, 5\nparam r2, 6\nhalt")
    expect run_command("run p.bin --dump").stdout.contains("core 0: r1=5 r2=6 r3=3\n")
    expect run_command("run p.bin --dump --set r1=0x10").stdout
      .contains("core 0: r1=16 r2=6 r3=3\n")
    for (setting, message) in [
      ("r3=1", "no program has a param instruction for r3"),
      ("r16=1", "'r16' isn't a register from r0 to r15"),
      ("r1=4294967296", "'4294967296' isn't a number from 0 to 4294967295"),
    ] {
      expect run_command("run p.bin --set {setting}")
        == CommandResult { exit_code: 2, stderr: "htm: {message}\n" }
    }
  })
}

test "--set reaches every program that has the param" with scenarios {
  with_tool(() => {
    write_program("p.bin", "param r1, 5\nhalt")
    expect run_command("run p.bin p.bin --dump --set r1=9").stdout
      .contains("core 0: r1=9\ncore 1: r1=9\n")
  })
}

test "--top and --per-core choose what the report lists" with scenarios {
  with_tool(() => {
    // It overflows once at each address from 101 to 112.
    write_program(
      "p.bin",
      "set r1, 100\nnext: add r1, r1, 1\nbegin r5, lost\nstore r1, [0]\nstore r1, [r1]\nlost: jlt r1, 112, next\nhalt",
    )
    for (options, last_row) in [
      ("", "110"),
      ("--top 3", "103"),
      ("--top 99", "112"),
      ("--top 0", "write"),
      ("--per-core", "0"),
    ] {
      lines = run_command("run p.bin --write-entries 1 {options}").stdout.lines()
      expect lines[lines.size - 1].starts_with("{last_row} ")
    }
  })
}

test "a fault exits with 1, and says where it was" with scenarios {
  with_tool(() => {
    write_program("good.bin", "halt")
    write_program("bad.bin", "work 7\nload r1, [70000]\nhalt")
    expect run_command("run good.bin bad.bin") == CommandResult {
      exit_code: 1,
      stderr: "htm: bad.bin: core 1, cycle 7, instruction 1 (load r1, [70000]): the address is past the end of memory\n",
    }
  })
}

test "a fault names the program that its core was dealt" with scenarios {
  with_tool(() => {
    write_program("a.bin", "core r1\nsub r1, r1, 2\ndiv r1, r1, r1\nhalt")
    write_program("b.bin", "halt")
    expect run_command("run a.bin b.bin --cores 3").stderr.starts_with("htm: a.bin: core 2, ")
  })
}
