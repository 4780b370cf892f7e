// The compare command: its table, its faults, and its check of the final memory.
import server/scenarios { CommandResult, run_command }
import ../main { with_tool, write_program }
import ./samples { racy, safe, second_attempt, three_causes }

const heading = "Speedup of racy.bin over safe.bin. A * marks where it wins.\n\n"

test "compare prints a table, and checks its lists" with scenarios {
  with_tool(() => {
    write_program("a.bin", "param r1, 299\nwork r1\nhalt")
    write_program("b.bin", "param r2, 99\nwork r2\nhalt")
    expect run_command("compare a.bin b.bin --cores 1,64").stdout
      .ends_with("cores         1      64\nspeedup  *3.00x  *3.00x\n")
    expect run_command("compare a.bin b.bin --cores 2 --set r1=99 --vary r2=49,199").stdout
      .ends_with("r2=49   *2.00x\nr2=199   0.50x\n")
    expect run_command("compare a.bin b.bin --max-cycles 200").exit_code == 3
    for options in ["--cores 1,,2", "--cores 65", "--vary r3=1", "--vary r1=", "--vary r1"] {
      expect run_command("compare a.bin b.bin {options}").exit_code == 2
    }

    write_program("bad.bin", "commit\nhalt")
    expect run_command("compare a.bin bad.bin --vary r1=7") == CommandResult {
      exit_code: 1,
      stderr: "htm: bad.bin with --cores 1 --set r1=7: core 0, cycle 0, instruction 0 (commit): there's no transaction\n",
    }
  })
}

test "compare's heading shows a name's control characters as hex" with scenarios {
  with_tool(() => {
    for name in ["café.bin", "a\nb\u{1b}[31m.bin"] { write_program(name, "work 5\nhalt") }
    expect run_command("compare café.bin 'a\nb\u{1b}[31m.bin' --cores 1") == CommandResult {
      stdout: """
        Speedup of a\\x0ab\\x1b[31m.bin over café.bin. A * marks where it wins.

        cores        1
        speedup  1.00x

        """,
    }
  })
}

test "a fault ends compare with no table, and names the first run that had one" with scenarios {
  with_tool(() => {
    write_program("age.bin", second_attempt)
    write_program("causes.bin", three_causes)
    expect run_command("compare age.bin causes.bin --cores 2,1 --vary r8=1,0") == CommandResult {
      exit_code: 1,
      stderr: "htm: causes.bin with --cores 2 --set r8=0: core 0, cycle 2, instruction 2 (div r0, r0, r8): division by zero\n",
    }
  })
}

test "compare shows where the memory differs, names the first cell and exits with 4"
    with scenarios {
  with_tool(() => {
    write_program("safe.bin", safe)
    write_program("racy.bin", racy)
    expect run_command("compare safe.bin racy.bin --cores 1,2 --vary r3=0,7") == CommandResult {
      exit_code: 4,
      stdout: "{heading}cores        1        2\nr3=0    *1.52x  differs\nr3=7   differs  differs\n",
      stderr: "htm: with --cores 2 --set r3=0: word 64 is 2 after safe.bin, but 1 after racy.bin\n",
    }

    // Words 8 and 64 both differ. Without --vary, there's no row to name.
    expect run_command("compare safe.bin racy.bin --cores 2,1 --set r3=0x10000").stderr
      == "htm: with --cores 2: word 8 is 65536 after safe.bin, but 0 after racy.bin\n"
  })
}

test "a difference outranks an unfinished cell, and a fault outranks both" with scenarios {
  with_tool(() => {
    write_program("safe.bin", safe)
    write_program("racy.bin", racy)
    expect run_command("compare safe.bin racy.bin --cores 1,2 --vary r2=1000000000,1")
      == CommandResult {
        exit_code: 4,
        stdout: heading + """
          cores                   1           2
          r2=1000000000  unfinished  unfinished
          r2=1               *1.52x     differs

          """,
        stderr: "htm: with --cores 2 --set r2=1: word 64 is 2 after safe.bin, but 1 after racy.bin\n",
      }

    // It faults only in the last cell, where the baseline is unfinished.
    write_program("bad.bin", "param r2, 0\nsub r2, r2, 999\ndiv r2, r2, r2\nhalt")
    expect run_command("compare safe.bin bad.bin --cores 1 --vary r2=1,999 --max-cycles 500")
      == CommandResult {
        exit_code: 1,
        stderr: "htm: bad.bin with --cores 1 --set r2=999: core 0, cycle 2, instruction 2 (div r2, r2, r2): division by zero\n",
      }
  })
}

test "without --check, the first and last words of memory are checked" with scenarios {
  with_tool(() => {
    address = each(0, 65_535)
    write_program("a.bin", "halt")
    write_program("b.bin", "set r1, 0xffffffff\nstore r1, [{address}]\nhalt")
    expect run_command("compare a.bin b.bin --cores 1").stderr
      == "htm: with --cores 1: word {address} is 0 after a.bin, but 4294967295 after b.bin\n"
  })
}

test "--check chooses the words that have to agree" with scenarios {
  with_tool(() => {
    write_program("safe.bin", safe)
    write_program("racy.bin", racy)
    options = "--cores 1,2 --set r3=7 --check"
    for range in ["9-64", "64-64", "0x40-0xffff"] {
      expect run_command("compare safe.bin racy.bin {options} {range}") == CommandResult {
        exit_code: 4,
        stdout: "{heading}cores         1        2\nspeedup  *1.52x  differs\n",
        stderr: "htm: with --cores 2: word 64 is 2 after safe.bin, but 1 after racy.bin\n",
      }
    }

    for range in ["none", "9-63", "0-7", "65-65535"] {
      expect run_command("compare safe.bin racy.bin {options} {range}")
        == CommandResult { stdout: "{heading}cores         1      2\nspeedup  *1.52x  0.90x\n" }
    }

    expect run_command("compare --help").stdout.contains("--check FIRST-LAST")
  })
}

test "--check refuses all but none and a range of addresses" with scenarios {
  with_tool(() => {
    write_program("safe.bin", safe)
    write_program("racy.bin", racy)
    for range in [
      "64-9", "1-0", "0-65536", "65536-65537", "0-0x10000", "0-4294967296", "5", "5-", "-5", "-",
      "", "1-2-3", "1--2", "+1-2", "1-2,4-5", "1..2", "a-f", "all", "None", "none-none",
    ] {
      expect run_command("compare safe.bin racy.bin --check={range}") == CommandResult {
        exit_code: 2,
        stderr: "htm: --check takes none, or FIRST-LAST with 0 <= FIRST <= LAST <= 65535\n",
      }
    }

    expect run_command("compare safe.bin racy.bin --check none --check 0-9").exit_code == 2
  })
}
