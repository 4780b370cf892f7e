// These tests run the real main on a simulated machine.
import server/scenarios { CommandResult, read_file, read_file_bytes, run_command, write_file }
import ./assembler

const transactions: [u8] = embed "../examples/transactions.s"

fn with_tool(scene: fn()) { scenarios.run(main, autostart: false, scene) }

fn write_program(path: Str, source: Str) { write_file(path, assembler.assemble(source).encode()) }

// Returns what the command prints, and expects it to succeed with no message.
fn output_of(command: Str) -> Text {
  result = run_command(command)
  expect result.exit_code == 0 and result.stderr == ""
  result.stdout
}

test "list prints a byte program" with scenarios {
  with_tool(() => {
    write_file("p.bin", concat(["HTM1", [0x30, 0x10, 0, 0, 64, 0, 0, 0], [u8(0); 8]]))
    expect run_command("list p.bin").stdout.lines()
      == ["load r1, [64]                ; 0", "halt                         ; 1"]
  })
}

test "a bad program exits with 1, and a missing file with 2" with scenarios {
  with_tool(() => {
    write_file("p.bin", "HTM1abc")
    expect run_command("list p.bin") == CommandResult {
      exit_code: 1,
      stderr: "htm: p.bin: it ends in the middle of an instruction\n",
    }

    expect run_command("list x")
      == CommandResult { exit_code: 2, stderr: "htm: x: no such file or folder\n" }
  })
}

test "asm writes a byte program" with scenarios {
  with_tool(() => {
    write_file("p.s", "load r1, [64]\nhalt\n")
    expect run_command("asm p.s -o p.bin") == CommandResult {}
    expect read_file_bytes("p.bin") == concat(["HTM1", [0x30, 0x10, 0, 0, 64, 0, 0, 0], [u8(0); 8]])
  })
}

test "asm writes the bytes that the other tests run" with scenarios {
  with_tool(() => {
    source =
      each(safe, racy, adder, retrier, shop, undo, second_attempt, peeked_writer, three_causes)
    write_file("p.s", source)
    write_program("expected.bin", source)
    expect run_command("asm p.s -o p.bin") == CommandResult {}
    expect read_file_bytes("p.bin") == read_file_bytes("expected.bin")
  })
}

test "asm writes nothing after a mistake, and never over its source" with scenarios {
  with_tool(() => {
    write_file("bad.s", "halt\nfly\n")
    expect run_command("asm bad.s -o p.bin")
      == CommandResult { exit_code: 1, stderr: "htm: bad.s:2: 'fly' isn't an instruction\n" }
    expect read_file("p.bin") is none

    write_file("p.s", "halt\n")
    expect run_command("asm p.s -o ./p.s")
      == CommandResult { exit_code: 2, stderr: "htm: --out would overwrite the source\n" }
    expect read_file("p.s") == "halt\n"
  })
}

test "asm ends a comment at a lone carriage return" with scenarios {
  with_tool(() => {
    write_file("p.s", "set r1, 1 ; one\rstore r1, [0]\nhalt\n")
    expect run_command("asm p.s -o p.bin") == CommandResult {}
    expect output_of("run p.bin --dump") == """
      1 core halted after 31 cycles.

      commits   0
      aborts    0
      give-ups  0

      time on all cores  cycles   share
      committed               0    0.0%
      wasted                  0    0.0%
      paused                  0    0.0%
      other                  31  100.0%

      registers that aren't zero
      core 0: r1=1

      words that aren't zero
      [0] 1

      """
  })
}

test "asm ends a constant, a label and an instruction at a lone carriage return" with scenarios {
  with_tool(() => {
    source = "; Three sales.\rcounter = 64 ; its address\r\ragain: ; a label alone\r\nset r1, 1\r"
      + "xadd r1, [counter] ; a sale\rjlt r1, 2, again\rhalt ; done\r"
    write_file("p.s", source)
    expect run_command("asm p.s -o p.bin") == CommandResult {}
    expect output_of("list p.bin") == """
      set r1, 1                    ; 0
      xadd r1, [64]                ; 1
      jlt r1, 2, 0                 ; 2
      halt                         ; 3

      """
  })
}

test "a message counts the lines that end in a lone carriage return" with scenarios {
  with_tool(() => {
    (source, message) = each(
      ("; first\rset r1, 1\r\n\rbogus\nhalt\n", "4: 'bogus' isn't an instruction"),
      ("work 5\nset r1,\r 1\nhalt\n", "2: expected a number from 0 to 4294967295, and not ''"),
    )
    write_file("bad.s", source)
    expect run_command("asm bad.s -o bad.bin")
      == CommandResult { exit_code: 1, stderr: "htm: bad.s:{message}\n" }
  })
}

test "run deals the programs to the cores in turn" with scenarios {
  with_tool(() => {
    write_program("a.bin", "set r1, 1\nxadd r1, [5]\nhalt")
    write_program("b.bin", "set r1, 100\nxadd r1, [5]\nhalt")
    expect run_command("run a.bin b.bin --dump").stdout.ends_with("[5] 101\n")
    expect run_command("run a.bin b.bin --dump --cores 5").stdout.ends_with("[5] 203\n")
    expect run_command("run a.bin b.bin --cores 1")
      == CommandResult { exit_code: 2, stderr: "htm: there are more programs than cores\n" }
    expect run_command("run{" a.bin".repeat(65)}").exit_code == 2
  })
}

test "each option for the hardware has its effect" with scenarios {
  with_tool(() => {
    write_program(
      "p.bin",
      "begin r1, end\nload r2, [0]\nload r2, [8]\nstore r2, [0]\nstore r2, [1]\ncommit\nend: halt",
    )
    for (options, cycles) in [
      ("", 70),
      ("--miss-cycles 100", 210),
      ("--line-words 16", 41),
      ("--read-entries 1", 54),
      ("--write-entries 1", 85),
      ("--write-entries 1 --abort-cycles 5", 70),
    ] {
      expect run_command("run p.bin {options}").stdout
        .starts_with("1 core halted after {cycles} cycles.")
    }

    for options in [
      "--line-words 3", "--cores 0", "--cores 65", "--read-entries 65", "--miss-cycles 0",
    ] {
      expect run_command("run p.bin {options}").exit_code == 2
    }
  })
}

test "--transfer-cycles makes misses queue, and is 0 by default" with scenarios {
  with_tool(() => {
    write_program("p.bin", "load r1, [0]\nhalt")
    expect run_command("run p.bin --cores 3 --transfer-cycles 40").stdout
      .starts_with("3 cores halted after 110 cycles.")

    command = each("run p.bin --cores 3", "compare p.bin p.bin")
    expect run_command("{command} --transfer-cycles 0") == run_command(command)
    for (value, exit_code) in [("4294967295", 3), ("4294967296", 2), ("-1", 2)] {
      expect run_command("{command} --transfer-cycles={value}").exit_code == exit_code
    }
  })
}

test "by default, a transaction can read 16 lines and write 8 words" with scenarios {
  with_tool(() => {
    for (op, entries, cause) in [("load", 16, 3), ("store", 8, 4)] {
      write_program(
        "p.bin",
        "param r1, 0\nbegin r5, end\nnext: sub r1, r1, 8\n{op} r2, [r1]\njne r1, 0, next\ncommit\nend: halt",
      )
      expect run_command("run p.bin --dump --set r1={8 * entries}").stdout.contains("core 0:\n")
      expect run_command("run p.bin --dump --set r1={8 * entries + 8}").stdout
        .contains(" r5={cause}\n")
    }
  })
}

test "--top and --per-core choose what the report lists" with scenarios {
  with_tool(() => {
    // It overflows once at each address from 101 to 112.
    write_program(
      "p.bin",
      "set r1, 100\nnext: add r1, r1, 1\nbegin r5, lost\nstore r1, [0]\nstore r1, [r1]\nlost: jlt r1, 112, next\nhalt",
    )
    for (options, last_row) in [
      ("", "110"),
      ("--top 3", "103"),
      ("--top 99", "112"),
      ("--top 0", "write"),
      ("--per-core", "0"),
    ] {
      lines = run_command("run p.bin --write-entries 1 {options}").stdout.lines()
      expect lines[lines.size - 1].starts_with("{last_row} ")
    }
  })
}

test "a fault names the program that its core was dealt" with scenarios {
  with_tool(() => {
    write_program("a.bin", "core r1\nsub r1, r1, 2\ndiv r1, r1, r1\nhalt")
    write_program("b.bin", "halt")
    expect run_command("run a.bin b.bin --cores 3").stderr.starts_with("htm: a.bin: core 2, ")
  })
}

test "--set reaches every program that has the param" with scenarios {
  with_tool(() => {
    write_program("p.bin", "param r1, 5\nhalt")
    expect run_command("run p.bin p.bin --dump --set r1=9").stdout
      .contains("core 0: r1=9\ncore 1: r1=9\n")
  })
}

test "a fault exits with 1, and says where it was" with scenarios {
  with_tool(() => {
    write_program("good.bin", "halt")
    write_program("bad.bin", "work 7\nload r1, [70000]\nhalt")
    expect run_command("run good.bin bad.bin") == CommandResult {
      exit_code: 1,
      stderr: "htm: bad.bin: core 1, cycle 7, instruction 1 (load r1, [70000]): the address is past the end of memory\n",
    }
  })
}

test "a run that reaches its limit is still reported, and exits with 3" with scenarios {
  with_tool(() => {
    write_program("p.bin", "spin: jump spin")
    result = run_command("run p.bin --cores 2 --max-cycles 1000")
    expect result.stdout.starts_with("2 cores stopped unfinished after 1,000 cycles.\n")
    expect result.exit_code == 3
      and result.stderr
        == "htm: not every core halted within 1000 cycles. Use --max-cycles to allow more\n"
  })
}

test "the default limit is a billion cycles, exactly as if it had been given" with scenarios {
  with_tool(() => {
    write_program("p.bin", "param r1, 0\nwork r1\nhalt")
    command = each("run p.bin", "compare p.bin p.bin --cores 1,2")
    expect run_command("{command} --set r1=999999999").exit_code == 0

    too_long = "{command} --set r1=1000000000"
    stopped = run_command(too_long)
    expect stopped.exit_code == 3
      and stopped.stderr
        == "htm: not every core halted within 1000000000 cycles. Use --max-cycles to allow more\n"
    expect run_command("{too_long} --max-cycles 1000000000") == stopped
    expect run_command("{too_long} --max-cycles 1000000001").exit_code == 0
    expect run_command("{too_long} --max-cycles 1000000000000000").exit_code == 0
    expect run_command("{too_long} --max-cycles 1000000000000001").exit_code == 2
    expect run_command("{command} --help").stdout.contains("(1000000000 by default)")
  })
}

// It takes r2 cycles of work, leaves r3 in word 8, and counts the cores in word 64.
const safe = "param r2, 1\nparam r3, 0\nwork r2\nstore r3, [8]\nset r1, 1\nxadd r1, [64]\nhalt"

test "a run that's stopped by the default limit has a whole report" with scenarios {
  with_tool(() => {
    write_program("safe.bin", safe)
    result = run_command("run safe.bin --set r2=1000000000")
    expect result.exit_code == 3 and result.stderr.contains("--max-cycles")
    expect result.stdout == """
      1 core stopped unfinished after 1,000,000,002 cycles.

      commits   0
      aborts    0
      give-ups  0

      time on all cores         cycles   share
      committed                      0    0.0%
      wasted                         0    0.0%
      paused                         0    0.0%
      other              1,000,000,002  100.0%

      """
  })
}

test "a program that halts after exactly --max-cycles has finished" with scenarios {
  with_tool(() => {
    write_program("p.bin", "work 100\nhalt")
    unlimited = run_command("run p.bin")
    expect unlimited.stdout.starts_with("1 core halted after 100 cycles.\n")
    expect run_command("run p.bin --max-cycles 100") == unlimited
    expect run_command("compare p.bin p.bin --max-cycles 100") == run_command("compare p.bin p.bin")
    expect run_command("run p.bin --max-cycles 99").exit_code == 3
  })
}

test "--set replaces the value of a param, and of nothing else" with scenarios {
  with_tool(() => {
    write_program("p.bin", "set r1, 3\nset r3, r1\nparam r1, 5\nparam r2, 6\nhalt")
    expect run_command("run p.bin --dump").stdout.contains("core 0: r1=5 r2=6 r3=3\n")
    expect run_command("run p.bin --dump --set r1=0x10").stdout
      .contains("core 0: r1=16 r2=6 r3=3\n")
    for (setting, message) in [
      ("r3=1", "no program has a param instruction for r3"),
      ("r16=1", "'r16' isn't a register from r0 to r15"),
      ("r1=4294967296", "'4294967296' isn't a number from 0 to 4294967295"),
    ] {
      expect run_command("run p.bin --set {setting}")
        == CommandResult { exit_code: 2, stderr: "htm: {message}\n" }
    }
  })
}

test "compare prints a table, and checks its lists" with scenarios {
  with_tool(() => {
    write_program("a.bin", "param r1, 299\nwork r1\nhalt")
    write_program("b.bin", "param r2, 99\nwork r2\nhalt")
    expect run_command("compare a.bin b.bin --cores 1,64").stdout
      .ends_with("cores         1      64\nspeedup  *3.00x  *3.00x\n")
    expect run_command("compare a.bin b.bin --cores 2 --set r1=99 --vary r2=49,199").stdout
      .ends_with("r2=49   *2.00x\nr2=199   0.50x\n")
    expect run_command("compare a.bin b.bin --max-cycles 200").exit_code == 3
    for options in ["--cores 1,,2", "--cores 65", "--vary r3=1", "--vary r1=", "--vary r1"] {
      expect run_command("compare a.bin b.bin {options}").exit_code == 2
    }

    write_program("bad.bin", "commit\nhalt")
    expect run_command("compare a.bin bad.bin --vary r1=7") == CommandResult {
      exit_code: 1,
      stderr: "htm: bad.bin with --cores 1 --set r1=7: core 0, cycle 0, instruction 0 (commit): there's no transaction\n",
    }
  })
}

test "compare's heading shows a name's control characters as hex" with scenarios {
  with_tool(() => {
    for name in ["café.bin", "a\nb\u{1b}[31m.bin"] { write_program(name, "work 5\nhalt") }
    expect run_command("compare café.bin 'a\nb\u{1b}[31m.bin' --cores 1") == CommandResult {
      stdout: """
        Speedup of a\\x0ab\\x1b[31m.bin over café.bin. A * marks where it wins.

        cores        1
        speedup  1.00x

        """,
    }
  })
}

// It counts the cores in word 64 too, but loses updates when there are several.
const racy = "load r1, [64]\nwork 10\nadd r1, r1, 1\nstore r1, [64]\nhalt"

const heading = "Speedup of racy.bin over safe.bin. A * marks where it wins.\n\n"

test "compare shows where the memory differs, names the first cell and exits with 4"
    with scenarios {
  with_tool(() => {
    write_program("safe.bin", safe)
    write_program("racy.bin", racy)
    expect run_command("compare safe.bin racy.bin --cores 1,2 --vary r3=0,7") == CommandResult {
      exit_code: 4,
      stdout: "{heading}cores        1        2\nr3=0    *1.52x  differs\nr3=7   differs  differs\n",
      stderr: "htm: with --cores 2 --set r3=0: word 64 is 2 after safe.bin, but 1 after racy.bin\n",
    }

    // Words 8 and 64 both differ. Without --vary, there's no row to name.
    expect run_command("compare safe.bin racy.bin --cores 2,1 --set r3=0x10000").stderr
      == "htm: with --cores 2: word 8 is 65536 after safe.bin, but 0 after racy.bin\n"
  })
}

test "a difference outranks an unfinished cell, and a fault outranks both" with scenarios {
  with_tool(() => {
    write_program("safe.bin", safe)
    write_program("racy.bin", racy)
    expect run_command("compare safe.bin racy.bin --cores 1,2 --vary r2=1000000000,1")
      == CommandResult {
        exit_code: 4,
        stdout: heading + """
          cores                   1           2
          r2=1000000000  unfinished  unfinished
          r2=1               *1.52x     differs

          """,
        stderr: "htm: with --cores 2 --set r2=1: word 64 is 2 after safe.bin, but 1 after racy.bin\n",
      }

    // It faults only in the last cell, where the baseline is unfinished.
    write_program("bad.bin", "param r2, 0\nsub r2, r2, 999\ndiv r2, r2, r2\nhalt")
    expect run_command("compare safe.bin bad.bin --cores 1 --vary r2=1,999 --max-cycles 500")
      == CommandResult {
        exit_code: 1,
        stderr: "htm: bad.bin with --cores 1 --set r2=999: core 0, cycle 2, instruction 2 (div r2, r2, r2): division by zero\n",
      }
  })
}

test "--check chooses the words that have to agree" with scenarios {
  with_tool(() => {
    write_program("safe.bin", safe)
    write_program("racy.bin", racy)
    options = "--cores 1,2 --set r3=7 --check"
    for range in ["9-64", "64-64", "0x40-0xffff"] {
      expect run_command("compare safe.bin racy.bin {options} {range}") == CommandResult {
        exit_code: 4,
        stdout: "{heading}cores         1        2\nspeedup  *1.52x  differs\n",
        stderr: "htm: with --cores 2: word 64 is 2 after safe.bin, but 1 after racy.bin\n",
      }
    }

    for range in ["none", "9-63", "0-7", "65-65535"] {
      expect run_command("compare safe.bin racy.bin {options} {range}")
        == CommandResult { stdout: "{heading}cores         1      2\nspeedup  *1.52x  0.90x\n" }
    }

    expect run_command("compare --help").stdout.contains("--check FIRST-LAST")
  })
}

test "without --check, the first and last words of memory are checked" with scenarios {
  with_tool(() => {
    address = each(0, 65_535)
    write_program("a.bin", "halt")
    write_program("b.bin", "set r1, 0xffffffff\nstore r1, [{address}]\nhalt")
    expect run_command("compare a.bin b.bin --cores 1").stderr
      == "htm: with --cores 1: word {address} is 0 after a.bin, but 4294967295 after b.bin\n"
  })
}

test "--check refuses anything else" with scenarios {
  with_tool(() => {
    write_program("safe.bin", safe)
    write_program("racy.bin", racy)
    for range in [
      "64-9", "1-0", "0-65536", "65536-65537", "0-0x10000", "0-4294967296", "5", "5-", "-5", "-",
      "", "1-2-3", "1--2", "+1-2", "1-2,4-5", "1..2", "a-f", "all", "None", "none-none",
    ] {
      expect run_command("compare safe.bin racy.bin --check={range}") == CommandResult {
        exit_code: 2,
        stderr: "htm: --check takes none, or FIRST-LAST with 0 <= FIRST <= LAST <= 65535\n",
      }
    }

    expect run_command("compare safe.bin racy.bin --check none --check 0-9").exit_code == 2
  })
}

test "a second --vary is refused, since a table can only show one" with scenarios {
  with_tool(() => {
    write_program("p.bin", "param r1, 100\nparam r2, 100\nwork r1\nwork r2\nhalt")
    expect run_command("compare p.bin p.bin --vary r1=5 --vary r2=1,2")
      == CommandResult { exit_code: 2, stderr: "htm: --vary was given twice (see --help)\n" }
  })
}

test "of the options that take a value, only --set can be repeated" with scenarios {
  with_tool(() => {
    write_program("p.bin", "param r1, 0\nparam r2, 0\nhalt")
    expect run_command("run p.bin --dump --set r1=1 --set r2=2 --set r1=3").stdout
      .contains("core 0: r1=3 r2=2\n")
    command = each("run p.bin", "compare p.bin p.bin")
    option = each("--cores", "--miss-cycles")
    expect run_command("{command} {option} 2 {option} 4")
      == CommandResult { exit_code: 2, stderr: "htm: {option} was given twice (see --help)\n" }
  })
}

// A higher core gets to the counter sooner.
const adder =
  "param r1, 1\ncore r2\nset r3, 5\nsub r3, r3, r2\nwork r3\nxadd r1, [64]\nload r4, [65]\nhalt"

const retrier = "try: begin r5, try\nload r1, [64]\nwork 20\nadd r1, r1, 1\nstore r1, [64]\ncommit\nload r2, [8]\nhalt"

test "the report shows the time spent queuing, and for which line" with scenarios {
  with_tool(() => {
    write_program("add.bin", adder)
    expect output_of("run add.bin --cores 3 --transfer-cycles 40 --dump") == """
      3 cores halted after 118 cycles.

      commits   0
      aborts    0
      give-ups  0

      time on all cores  cycles  share
      committed               0   0.0%
      wasted                  0   0.0%
      paused                  0   0.0%
      queued                117  50.0%
      other                 117  50.0%

      line   waits  longest  cycles waited
      64-71      2       78            117

      registers that aren't zero
      core 0: r1=2 r3=5
      core 1: r1=1 r2=1 r3=4
      core 2: r2=2 r3=3

      words that aren't zero
      [64] 3

      """
  })
}

test "a transaction's waits count as its other cycles do, and still show by line" with scenarios {
  with_tool(() => {
    write_program("tx.bin", retrier)
    expect output_of("run tx.bin --cores 3 --transfer-cycles 40 --per-core") == """
      3 cores halted after 399 cycles.

      commits   3
      aborts    3
      give-ups  0

      time on all cores  cycles  share
      committed             397  44.4%
      wasted                408  45.6%
      paused                  0   0.0%
      queued                  0   0.0%
      other                  90  10.1%

      cause                               aborts   share  wasted cycles
      conflict with an older transaction       3  100.0%            408

      address  aborts   share  wasted cycles
      64            3  100.0%            408

      line   waits  longest  cycles waited
      64-71      8       80            335

      core  cycles  commits  aborts  give-ups  wasted cycles
      0        188        1       0         0              0
      1        308        1       1         0            144
      2        399        1       2         0            264

      """
  })
}

test "--max-cycles ends the waits" with scenarios {
  with_tool(() => {
    write_program("add.bin", adder)
    result = run_command("run add.bin --cores 3 --transfer-cycles 4294967295")
    expect result.exit_code == 3 and result.stderr.contains("--max-cycles")
    expect result.stdout == """
      3 cores stopped unfinished after 1,000,000,000 cycles.

      commits   0
      aborts    0
      give-ups  0

      time on all cores         cycles   share
      committed                      0    0.0%
      wasted                         0    0.0%
      paused                         0    0.0%
      queued             1,999,999,983  100.0%
      other                         55    0.0%

      line   waits      longest  cycles waited
      64-71      2  999,999,992  1,999,999,983

      """
  })
}

test "--vary tries several machines, and overrides the option" with scenarios {
  with_tool(() => {
    write_program("add.bin", adder)
    write_program("tx.bin", retrier)
    options = "--cores 1,2,4 --transfer-cycles 7 --vary transfer-cycles=0,40,200"
    expect run_command("compare add.bin tx.bin {options}") == CommandResult {
      stdout: """
        Speedup of tx.bin over add.bin. A * marks where it wins.

        cores                    1      2      4
        transfer-cycles=0    0.44x  0.31x  0.16x
        transfer-cycles=40   0.44x  0.33x  0.26x
        transfer-cycles=200  0.44x  0.51x  0.34x

        """,
    }
  })
}

test "a message names a cell by the option that was varied" with scenarios {
  with_tool(() => {
    write_program("add.bin", adder)
    write_program("tx.bin", retrier)
    expect run_command("compare add.bin tx.bin --cores 2 --set r1=3 --vary miss-cycles=5,50")
      == CommandResult {
        exit_code: 4,
        stdout: """
          Speedup of tx.bin over add.bin. A * marks where it wins.

          cores                 2
          miss-cycles=5   differs
          miss-cycles=50  differs

          """,
        stderr: "htm: with --cores 2 --miss-cycles 5: word 64 is 6 after add.bin, but 2 after tx.bin\n",
      }

    write_program("bad.bin", "commit\nhalt")
    expect run_command("compare add.bin bad.bin --vary transfer-cycles=010").stderr
      .starts_with("htm: bad.bin with --cores 1 --transfer-cycles 10: core 0, ")
  })
}

fn last_words(printed: Str) -> List<Text> {
  lines = printed.lines()
  lines[lines.size - 1].words().map(word => Text(word))
}

test "--vary takes just the values that an option does, and gives the same run" with scenarios {
  with_tool(() => {
    // Each of the options changes how long this takes.
    write_program(
      "p.bin",
      "begin r1, end\nload r2, [0]\nload r2, [8]\nstore r2, [0]\nstore r2, [1]\ncommit\nend: halt",
    )
    write_program("long.bin", "work 100000\nhalt")
    command = "compare long.bin p.bin --cores 2 --max-cycles 1000000000000"
    name = each(Knob.all).option
    usual = last_words(run_command(command).stdout)[1]
    var has_effect = false
    for text in [
      "0", "-0", "-1", "1", "3", "+16", "064", "65", "4294967295", "4294967296", "0x10", "1.0", "",
    ] {
      given = run_command("{command} --{name}={text}")
      varied = run_command("{command} --vary {name}=2,{text}")
      if given.exit_code == 2 {
        message = "htm: '{text}' isn't a value that --{name} takes (see --help)\n"
        expect varied == CommandResult { exit_code: 2, stderr: message }
      } else {
        speedup = last_words(given.stdout)[1]
        expect given.exit_code == 0 and varied.exit_code == 0
        expect last_words(varied.stdout) == ["{name}={text.to_int() else panic("it ran")}", speedup]
        has_effect = has_effect or speedup != usual
      }
    }

    expect has_effect and run_command("compare --help").stdout.count(name) == 2
  })
}

test "--vary refuses any other name, or a bad value, before anything runs" with scenarios {
  with_tool(() => {
    write_program("add.bin", adder)
    write_program("tx.bin", retrier)
    options = "transfer-cycles, miss-cycles, abort-cycles, line-words, read-entries, write-entries"
    for name in ["max-cycles", "cores", "miss_cycles", "r16"] {
      expect run_command("compare add.bin tx.bin --vary {name}=1") == CommandResult {
        exit_code: 2,
        stderr: "htm: '{name}' isn't a register from r0 to r15, or one of {options}\n",
      }
    }

    write_program("bad.bin", "commit\nhalt")
    expect run_command("compare add.bin {each("tx.bin", "bad.bin")} --vary line-words=8,3")
      == CommandResult {
        exit_code: 2,
        stderr: "htm: '3' isn't a value that --line-words takes (see --help)\n",
      }

    expect run_command("compare add.bin tx.bin --set miss-cycles=5").exit_code == 2
  })
}

// Core 0 writes word 64 in a transaction, and the others watch it.
const shop = """
  param r15, 64 ; the word to watch
  core r0
  jne r0, 0, watch
  begin r5, done
  set r1, 7
  store r1, [64]
  work 50
  peek r2, [64]
  commit
  done: halt
  watch: pause 10
  peek r3, [r15]
  pause 100
  peek r4, [r15]
  halt
  """

// The same, but the transaction aborts.
const undo = """
  core r0
  jne r0, 0, watch
  set r1, 3
  store r1, [64]
  begin r5, done
  set r1, 7
  store r1, [64]
  work 30
  store r1, [65]
  abort 2
  done: halt
  watch: pause 50
  peek r3, [64]
  pause 100
  peek r4, [64]
  halt
  """

test "asm reads peek, and list prints it" with scenarios {
  with_tool(() => {
    write_file("p.s", shop)
    expect run_command("asm p.s -o p.bin") == CommandResult {}
    expect output_of("list p.bin") == """
      param r15, 64                ; 0
      core r0                      ; 1
      jne r0, 0, 10                ; 2
      begin r5, 9                  ; 3
      set r1, 7                    ; 4
      store r1, [64]               ; 5
      work 50                      ; 6
      peek r2, [64]                ; 7
      commit                       ; 8
      halt                         ; 9
      pause 10                     ; 10
      peek r3, [r15]               ; 11
      pause 100                    ; 12
      peek r4, [r15]               ; 13
      halt                         ; 14

      """
  })
}

test "a transaction that's watched commits, and peeks at its own write" with scenarios {
  with_tool(() => {
    write_program("p.bin", shop)
    expect output_of("run p.bin --cores 2 --dump") == """
      2 cores halted after 144 cycles.

      commits   1
      aborts    0
      give-ups  0

      time on all cores  cycles  share
      committed              90  38.0%
      wasted                  0   0.0%
      paused                110  46.4%
      other                  37  15.6%

      registers that aren't zero
      core 0: r1=7 r2=7 r15=64
      core 1: r0=1 r4=7 r15=64

      words that aren't zero
      [64] 7

      """
  })
}

test "a peek queues as a load does" with scenarios {
  with_tool(() => {
    write_program("p.bin", shop)
    expect output_of("run p.bin --cores 3 --transfer-cycles 45 --dump") == """
      3 cores halted after 229 cycles.

      commits   1
      aborts    0
      give-ups  0

      time on all cores  cycles  share
      committed              90  17.8%
      wasted                  0   0.0%
      paused                220  43.5%
      queued                125  24.7%
      other                  71  14.0%

      line   waits  longest  cycles waited
      64-71      2       85            125

      registers that aren't zero
      core 0: r1=7 r2=7 r15=64
      core 1: r0=1 r4=7 r15=64
      core 2: r0=2 r3=7 r4=7 r15=64

      words that aren't zero
      [64] 7

      """
  })
}

test "a peek never shows a write that's rolled back" with scenarios {
  with_tool(() => {
    write_program("p.bin", undo)
    expect output_of("run p.bin --cores 2 --dump") == """
      2 cores halted after 212 cycles.

      commits   0
      aborts    1
      give-ups  0

      time on all cores  cycles  share
      committed               0   0.0%
      wasted                 86  26.0%
      paused                150  45.3%
      other                  95  28.7%

      cause              aborts   share  wasted cycles
      abort instruction       1  100.0%             86

      registers that aren't zero
      core 0: r1=3 r5=517
      core 1: r0=1 r3=3 r4=3

      words that aren't zero
      [64] 3

      """
  })
}

test "a peek needs an address in brackets, and inside memory" with scenarios {
  with_tool(() => {
    write_file("bad.s", "peek r1, 64\nhalt\n")
    expect run_command("asm bad.s -o bad.bin") == CommandResult {
      exit_code: 1,
      stderr: "htm: bad.s:1: expected an address in brackets, and not '64'\n",
    }

    write_program("shop.bin", shop)
    expect run_command("run shop.bin --cores 2 --set r15=65536") == CommandResult {
      exit_code: 1,
      stderr: "htm: shop.bin: core 1, cycle 13, instruction 11 (peek r3, [r15]): the address is past the end of memory\n",
    }
  })
}

// `stet test --thorough` also damages these two files, and checks that nothing panics.
test "a real source and a real byte program go through every command" with scenarios {
  with_tool(() => {
    write_file("p.s", transactions)
    write_program("p.bin", transactions.utf8_lossy())
    expect run_command("asm p.s -o again.bin") == CommandResult {}
    expect read_file_bytes("again.bin") == read_file_bytes("p.bin")
    expect run_command("list p.bin").stdout.starts_with("param r15, 1000 ")

    options = "--cores 3 --set r15=2 --max-cycles 5000"
    expect run_command("run p.bin {options}").stdout.contains("\ncommits   6\n")
    expect run_command("compare p.bin p.bin {options}").stdout.ends_with("speedup  1.00x\n")
  })
}

// Core 0 aborts and begins again, by when core 1 has begun. Both write one line.
const second_attempt = """
  param r9, 0 ; 1 gives up before the second attempt
  core r0
  jne r0, 0, rival
  begin r5, again
  abort 7
  again: jeq r9, 0, retry
  giveup
  retry: begin r6, done
  set r1, 1
  work 50
  store r1, [64]
  commit
  done: halt
  rival: work 10
  begin r6, done
  set r1, 2
  store r1, [65]
  work 200
  commit
  halt
  """

test "a retry keeps its age, and beats a transaction that began meanwhile" with scenarios {
  with_tool(() => {
    write_program("p.bin", second_attempt)
    expect output_of("run p.bin --cores 2 --per-core --dump") == """
      2 cores halted after 117 cycles.

      commits   1
      aborts    2
      give-ups  0

      time on all cores  cycles  share
      committed              89  40.5%
      wasted                114  51.8%
      paused                  0   0.0%
      other                  17   7.7%

      cause                               aborts  share  wasted cycles
      conflict with an older transaction       1  50.0%             90
      abort instruction                        1  50.0%             24

      address  aborts  share  wasted cycles
      64            1  50.0%             90

      core  cycles  commits  aborts  give-ups  wasted cycles
      0        117        1       1         0             24
      1        103        0       1         0             90

      registers that aren't zero
      core 0: r1=1 r5=1797
      core 1: r0=1 r6=1

      words that aren't zero
      [64] 1

      """
  })
}

test "after giveup, the next attempt is the younger and loses" with scenarios {
  with_tool(() => {
    write_program("p.bin", second_attempt)
    command = "run p.bin --cores 2 --set r9=0 --set r9=1 --dump --dump"
    expect output_of(command) == """
      2 cores halted after 252 cycles.

      commits   1
      aborts    2
      give-ups  1

      time on all cores  cycles  share
      committed             239  67.1%
      wasted                 99  27.8%
      paused                  0   0.0%
      other                  18   5.1%

      cause                               aborts  share  wasted cycles
      conflict with an older transaction       1  50.0%             75
      abort instruction                        1  50.0%             24

      address  aborts  share  wasted cycles
      64            1  50.0%             75

      registers that aren't zero
      core 0: r5=1797 r6=1 r9=1
      core 1: r0=1 r1=2 r9=1

      words that aren't zero
      [65] 2

      """
  })
}

// Core 0 peeks at a line that core 1's younger transaction has written, and stays open.
const peeked_writer = """
  core r0
  jne r0, 0, writer
  begin r5, done
  work 100
  peek r1, [8]
  work 500
  commit
  done: halt
  writer: set r1, 7
  again: begin r5, again
  store r1, [16]
  store r1, [9]
  store r1, [8]
  work 200
  commit
  halt
  """

test "a commit loses while an older transaction has peeked at its line" with scenarios {
  with_tool(() => {
    write_program("p.bin", peeked_writer)
    expect output_of("run p.bin --cores 2 --per-core --dump") == """
      2 cores halted after 878 cycles.

      commits    2
      aborts    15
      give-ups   0

      time on all cores  cycles  share
      committed             878  57.8%
      wasted                635  41.8%
      paused                  0   0.0%
      other                   5   0.3%

      cause                               aborts   share  wasted cycles
      conflict with an older transaction      15  100.0%            635

      address  aborts   share  wasted cycles
      9            15  100.0%            635

      core  cycles  commits  aborts  give-ups  wasted cycles
      0        640        1       0         0              0
      1        878        1      15         0            635

      registers that aren't zero
      core 0:
      core 1: r0=1 r1=7 r5=1

      words that aren't zero
      [8] 7
      [9] 7
      [16] 7

      """
  })
}

// Cores 0 and 1 overflow tables of one entry, and core 3's plain access aborts core 2.
const three_causes = """
  param r8, 1 ; 0 makes it fault
  core r0
  div r0, r0, r8
  set r1, 5
  jeq r0, 3, plain
  begin r5, done
  set r1, 9 ; Each abort undoes this.
  jeq r0, 1, writes
  jeq r0, 2, victim
  load r2, [0]
  load r2, [300]
  writes: store r1, [16]
  store r1, [17]
  victim: store r1, [40]
  work 500
  commit
  done: halt
  plain: work 100
  set r2, 6
  cas r3, r2, [41]
  swap r1, [41]
  halt
  """

test "both overflows and a plain access each abort with their own cause" with scenarios {
  with_tool(() => {
    write_program("p.bin", three_causes)
    command = "run p.bin --cores 4 --read-entries 1 --write-entries 1 --top 2 --dump"
    expect output_of(command) == """
      4 cores halted after 137 cycles.

      commits   0
      aborts    3
      give-ups  0

      time on all cores  cycles  share
      committed               0   0.0%
      wasted                234  60.6%
      paused                  0   0.0%
      other                 152  39.4%

      cause                              aborts  share  wasted cycles
      access from outside a transaction       1  33.3%            121
      read table overflow                     1  33.3%             57
      write table overflow                    1  33.3%             56

      address  aborts  share  wasted cycles
      17            1  33.3%             56
      41            1  33.3%            121

      registers that aren't zero
      core 0: r1=5 r5=3 r8=1
      core 1: r0=1 r1=5 r5=4 r8=1
      core 2: r0=2 r1=5 r5=2 r8=1
      core 3: r0=3 r1=6 r2=6 r8=1

      words that aren't zero
      [41] 5

      """
  })
}

test "a fault ends compare with no table, and names the first run that had one" with scenarios {
  with_tool(() => {
    write_program("age.bin", second_attempt)
    write_program("causes.bin", three_causes)
    expect run_command("compare age.bin causes.bin --cores 2,1 --vary r8=1,0") == CommandResult {
      exit_code: 1,
      stderr: "htm: causes.bin with --cores 2 --set r8=0: core 0, cycle 2, instruction 2 (div r0, r0, r8): division by zero\n",
    }
  })
}
