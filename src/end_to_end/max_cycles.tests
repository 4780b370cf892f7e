// The limit on cycles.
import server/scenarios { run_command }
import ../main { with_tool, write_program }
import ./samples { adder, safe }

test "a run that reaches its limit is still reported, and exits with 3" with scenarios {
  with_tool(() => {
    write_program("p.bin", "spin: jump spin")
    result = run_command("run p.bin --cores 2 --max-cycles 1000")
    expect result.stdout.starts_with("2 cores stopped unfinished after 1,000 cycles.\n")
    expect result.exit_code == 3
      and result.stderr
        == "htm: not every core halted within 1000 cycles. Use --max-cycles to allow more\n"
  })
}

test "a program that halts after exactly --max-cycles has finished" with scenarios {
  with_tool(() => {
    write_program("p.bin", "work 100\nhalt")
    unlimited = run_command("run p.bin")
    expect unlimited.stdout.starts_with("1 core halted after 100 cycles.\n")
    expect run_command("run p.bin --max-cycles 100") == unlimited
    expect run_command("compare p.bin p.bin --max-cycles 100") == run_command("compare p.bin p.bin")
    expect run_command("run p.bin --max-cycles 99").exit_code == 3
  })
}

test "the default limit is a billion cycles, exactly as if it had been given" with scenarios {
  with_tool(() => {
    write_program("p.bin", "param r1, 0\nwork r1\nhalt")
    command = each("run p.bin", "compare p.bin p.bin --cores 1,2")
    expect run_command("{command} --set r1=999999999").exit_code == 0

    too_long = "{command} --set r1=1000000000"
    stopped = run_command(too_long)
    expect stopped.exit_code == 3
      and stopped.stderr
        == "htm: not every core halted within 1000000000 cycles. Use --max-cycles to allow more\n"
    expect run_command("{too_long} --max-cycles 1000000000") == stopped
    expect run_command("{too_long} --max-cycles 1000000001").exit_code == 0
    expect run_command("{too_long} --max-cycles 1000000000000000").exit_code == 0
    expect run_command("{too_long} --max-cycles 1000000000000001").exit_code == 2
    expect run_command("{command} --help").stdout.contains("(1000000000 by default)")
  })
}

test "a run that's stopped by the default limit has a whole report" with scenarios {
  with_tool(() => {
    write_program("safe.bin", safe)
    result = run_command("run safe.bin --set r2=1000000000")
    expect result.exit_code == 3 and result.stderr.contains("--max-cycles")
    expect result.stdout == """
      1 core stopped unfinished after 1,000,000,002 cycles.

      commits   0
      aborts    0
      give-ups  0

      time on all cores         cycles   share
      committed                      0    0.0%
      wasted                         0    0.0%
      paused                         0    0.0%
      other              1,000,000,002  100.0%

      """
  })
}

test "--max-cycles ends the waits" with scenarios {
  with_tool(() => {
    write_program("add.bin", adder)
    result = run_command("run add.bin --cores 3 --transfer-cycles 4294967295")
    expect result.exit_code == 3 and result.stderr.contains("--max-cycles")
    expect result.stdout == """
      3 cores stopped unfinished after 1,000,000,000 cycles.

      commits   0
      aborts    0
      give-ups  0

      time on all cores         cycles   share
      committed                      0    0.0%
      wasted                         0    0.0%
      paused                         0    0.0%
      queued             1,999,999,983  100.0%
      other                         55    0.0%

      line   waits      longest  cycles waited
      64-71      2  999,999,992  1,999,999,983

      """
  })
}
