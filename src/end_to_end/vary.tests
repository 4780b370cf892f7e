// The rows that --vary gives compare's table.
import server/scenarios { CommandResult, run_command }
import ../knob { Knob }
import ../main { with_tool, write_program }
import ./samples { adder, retrier }

fn last_words(printed: Str) -> List<Text> {
  lines = printed.lines()
  lines[lines.size - 1].words().map(word => Text(word))
}

test "--vary tries several machines, and overrides the option" with scenarios {
  with_tool(() => {
    write_program("add.bin", adder)
    write_program("tx.bin", retrier)
    options = "--cores 1,2,4 --transfer-cycles 7 --vary transfer-cycles=0,40,200"
    expect run_command("compare add.bin tx.bin {options}") == CommandResult {
      stdout: """
        Speedup of tx.bin over add.bin. A * marks where it wins.

        cores                    1      2      4
        transfer-cycles=0    0.44x  0.31x  0.16x
        transfer-cycles=40   0.44x  0.33x  0.26x
        transfer-cycles=200  0.44x  0.51x  0.34x

        """,
    }
  })
}

test "a message names a cell by the option that was varied" with scenarios {
  with_tool(() => {
    write_program("add.bin", adder)
    write_program("tx.bin", retrier)
    expect run_command("compare add.bin tx.bin --cores 2 --set r1=3 --vary miss-cycles=5,50")
      == CommandResult {
        exit_code: 4,
        stdout: """
          Speedup of tx.bin over add.bin. A * marks where it wins.

          cores                 2
          miss-cycles=5   differs
          miss-cycles=50  differs

          """,
        stderr: "htm: with --cores 2 --miss-cycles 5: word 64 is 6 after add.bin, but 2 after tx.bin\n",
      }

    write_program("bad.bin", "commit\nhalt")
    expect run_command("compare add.bin bad.bin --vary transfer-cycles=010").stderr
      .starts_with("htm: bad.bin with --cores 1 --transfer-cycles 10: core 0, ")
  })
}

test "--vary takes just the values that an option does, and gives the same run" with scenarios {
  with_tool(() => {
    // Each of the options changes how long this takes.
    write_program(
      "p.bin",
      "begin r1, end\nload r2, [0]\nload r2, [8]\nstore r2, [0]\nstore r2, [1]\ncommit\nend: halt",
    )
    write_program("long.bin", "work 100000\nhalt")
    command = "compare long.bin p.bin --cores 2 --max-cycles 1000000000000"
    name = each(Knob.all).option
    usual = last_words(run_command(command).stdout)[1]
    var has_effect = false
    for text in [
      "0", "-0", "-1", "1", "3", "+16", "064", "65", "4294967295", "4294967296", "0x10", "1.0", "",
    ] {
      given = run_command("{command} --{name}={text}")
      varied = run_command("{command} --vary {name}=2,{text}")
      if given.exit_code == 2 {
        message = "htm: '{text}' isn't a value that --{name} takes (see --help)\n"
        expect varied == CommandResult { exit_code: 2, stderr: message }
      } else {
        speedup = last_words(given.stdout)[1]
        expect given.exit_code == 0 and varied.exit_code == 0
        expect last_words(varied.stdout) == ["{name}={text.to_int() else panic("it ran")}", speedup]
        has_effect = has_effect or speedup != usual
      }
    }

    expect has_effect and run_command("compare --help").stdout.count(name) == 2
  })
}

test "--vary refuses an unknown name, or a bad value, before anything runs" with scenarios {
  with_tool(() => {
    write_program("add.bin", adder)
    write_program("tx.bin", retrier)
    options = "transfer-cycles, miss-cycles, abort-cycles, line-words, read-entries, write-entries"
    for name in ["max-cycles", "cores", "miss_cycles", "r16"] {
      expect run_command("compare add.bin tx.bin --vary {name}=1") == CommandResult {
        exit_code: 2,
        stderr: "htm: '{name}' isn't a register from r0 to r15, or one of {options}\n",
      }
    }

    write_program("bad.bin", "commit\nhalt")
    expect run_command("compare add.bin {each("tx.bin", "bad.bin")} --vary line-words=8,3")
      == CommandResult {
        exit_code: 2,
        stderr: "htm: '3' isn't a value that --line-words takes (see --help)\n",
      }

    expect run_command("compare add.bin tx.bin --set miss-cycles=5").exit_code == 2
  })
}

test "a second --vary is refused, since a table can only show one" with scenarios {
  with_tool(() => {
    write_program("p.bin", "param r1, 100\nparam r2, 100\nwork r1\nwork r2\nhalt")
    expect run_command("compare p.bin p.bin --vary r1=5 --vary r2=1,2")
      == CommandResult { exit_code: 2, stderr: "htm: --vary was given twice (see --help)\n" }
  })
}
