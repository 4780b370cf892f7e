// The options for the hardware, and the queues that --transfer-cycles brings.
import server/scenarios { run_command }
import ../main { output_of, with_tool, write_program }
import ./samples { adder, retrier }

test "each option for the hardware has its effect" with scenarios {
  with_tool(() => {
    write_program(
      "p.bin",
      "begin r1, end\nload r2, [0]\nload r2, [8]\nstore r2, [0]\nstore r2, [1]\ncommit\nend: halt",
    )
    for (options, cycles) in [
      ("", 70),
      ("--miss-cycles 100", 210),
      ("--line-words 16", 41),
      ("--read-entries 1", 54),
      ("--write-entries 1", 85),
      ("--write-entries 1 --abort-cycles 5", 70),
    ] {
      expect run_command("run p.bin {options}").stdout
        .starts_with("1 core halted after {cycles} cycles.")
    }

    for options in [
      "--line-words 3", "--cores 0", "--cores 65", "--read-entries 65", "--miss-cycles 0",
    ] {
      expect run_command("run p.bin {options}").exit_code == 2
    }
  })
}

test "by default, a transaction can read 16 lines and write 8 words" with scenarios {
  with_tool(() => {
    for (op, entries, cause) in [("load", 16, 3), ("store", 8, 4)] {
      write_program(
        "p.bin",
        "param r1, 0\nbegin r5, end\nnext: sub r1, r1, 8\n{op} r2, [r1]\njne r1, 0, next\ncommit\nend: halt",
      )
      expect run_command("run p.bin --dump --set r1={8 * entries}").stdout.contains("core 0:\n")
      expect run_command("run p.bin --dump --set r1={8 * entries + 8}").stdout
        .contains(" r5={cause}\n")
    }
  })
}

test "--transfer-cycles makes misses queue, and is 0 by default" with scenarios {
  with_tool(() => {
    write_program("p.bin", "load r1, [0]\nhalt")
    expect run_command("run p.bin --cores 3 --transfer-cycles 40").stdout
      .starts_with("3 cores halted after 110 cycles.")

    command = each("run p.bin --cores 3", "compare p.bin p.bin")
    expect run_command("{command} --transfer-cycles 0") == run_command(command)
    for (value, exit_code) in [("4294967295", 3), ("4294967296", 2), ("-1", 2)] {
      expect run_command("{command} --transfer-cycles={value}").exit_code == exit_code
    }
  })
}

test "the report shows the time spent queuing, and for which line" with scenarios {
  with_tool(() => {
    write_program("add.bin", adder)
    expect output_of("run add.bin --cores 3 --transfer-cycles 40 --dump") == """
      3 cores halted after 118 cycles.

      commits   0
      aborts    0
      give-ups  0

      time on all cores  cycles  share
      committed               0   0.0%
      wasted                  0   0.0%
      paused                  0   0.0%
      queued                117  50.0%
      other                 117  50.0%

      line   waits  longest  cycles waited
      64-71      2       78            117

      registers that aren't zero
      core 0: r1=2 r3=5
      core 1: r1=1 r2=1 r3=4
      core 2: r2=2 r3=3

      words that aren't zero
      [64] 3

      """
  })
}

test "a transaction's waits count as its other cycles do, and still show by line" with scenarios {
  with_tool(() => {
    write_program("tx.bin", retrier)
    expect output_of("run tx.bin --cores 3 --transfer-cycles 40 --per-core") == """
      3 cores halted after 399 cycles.

      commits   3
      aborts    3
      give-ups  0

      time on all cores  cycles  share
      committed             397  44.4%
      wasted                408  45.6%
      paused                  0   0.0%
      queued                  0   0.0%
      other                  90  10.1%

      cause                               aborts   share  wasted cycles
      conflict with an older transaction       3  100.0%            408

      address  aborts   share  wasted cycles
      64            3  100.0%            408

      line   waits  longest  cycles waited
      64-71      8       80            335

      core  cycles  commits  aborts  give-ups  wasted cycles
      0        188        1       0         0              0
      1        308        1       1         0            144
      2        399        1       2         0            264

      """
  })
}
