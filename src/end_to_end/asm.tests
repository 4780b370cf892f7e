// The asm and list commands.
import server/scenarios { CommandResult, read_file, read_file_bytes, run_command, write_file }
import ../main { output_of, with_tool, write_program }
import ./samples {
  adder, peeked_writer, racy, retrier, safe, second_attempt, shop, three_causes, undo,
}

test "list prints a byte program" with scenarios {
  with_tool(() => {
    write_file("p.bin", concat(["HTM1", [0x30, 0x10, 0, 0, 64, 0, 0, 0], [u8(0); 8]]))
    expect run_command("list p.bin").stdout.lines()
      == ["load r1, [64]                ; 0", "halt                         ; 1"]
  })
}

test "asm writes a byte program" with scenarios {
  with_tool(() => {
    write_file("p.s", "load r1, [64]\nhalt\n")
    expect run_command("asm p.s -o p.bin") == CommandResult {}
    expect read_file_bytes("p.bin") == concat(["HTM1", [0x30, 0x10, 0, 0, 64, 0, 0, 0], [u8(0); 8]])
  })
}

test "asm writes the bytes that the other tests run" with scenarios {
  with_tool(() => {
    source =
      each(safe, racy, adder, retrier, shop, undo, second_attempt, peeked_writer, three_causes)
    write_file("p.s", source)
    write_program("expected.bin", source)
    expect run_command("asm p.s -o p.bin") == CommandResult {}
    expect read_file_bytes("p.bin") == read_file_bytes("expected.bin")
  })
}

test "asm writes nothing after a mistake, and never over its source" with scenarios {
  with_tool(() => {
    write_file("bad.s", "halt\nfly\n")
    expect run_command("asm bad.s -o p.bin")
      == CommandResult { exit_code: 1, stderr: "htm: bad.s:2: 'fly' isn't an instruction\n" }
    expect read_file("p.bin") is none

    write_file("p.s", "halt\n")
    expect run_command("asm p.s -o ./p.s")
      == CommandResult { exit_code: 2, stderr: "htm: --out would overwrite the source\n" }
    expect read_file("p.s") == "halt\n"
  })
}

test "asm reads peek, and list prints it" with scenarios {
  with_tool(() => {
    write_file("p.s", shop)
    expect run_command("asm p.s -o p.bin") == CommandResult {}
    expect output_of("list p.bin") == """
      param r15, 64                ; 0
      core r0                      ; 1
      jne r0, 0, 10                ; 2
      begin r5, 9                  ; 3
      set r1, 7                    ; 4
      store r1, [64]               ; 5
      work 50                      ; 6
      peek r2, [64]                ; 7
      commit                       ; 8
      halt                         ; 9
      pause 10                     ; 10
      peek r3, [r15]               ; 11
      pause 100                    ; 12
      peek r4, [r15]               ; 13
      halt                         ; 14

      """
  })
}

test "asm ends a comment at a lone carriage return" with scenarios {
  with_tool(() => {
    write_file("p.s", "set r1, 1 ; one\rstore r1, [0]\nhalt\n")
    expect run_command("asm p.s -o p.bin") == CommandResult {}
    expect output_of("run p.bin --dump") == """
      1 core halted after 31 cycles.

      commits   0
      aborts    0
      give-ups  0

      time on all cores  cycles   share
      committed               0    0.0%
      wasted                  0    0.0%
      paused                  0    0.0%
      other                  31  100.0%

      registers that aren't zero
      core 0: r1=1

      words that aren't zero
      [0] 1

      """
  })
}

test "asm ends a constant, a label and an instruction at a lone carriage return" with scenarios {
  with_tool(() => {
    source = "; Three sales.\rcounter = 64 ; its address\r\ragain: ; a label alone\r\nset r1, 1\r"
      + "xadd r1, [counter] ; a sale\rjlt r1, 2, again\rhalt ; done\r"
    write_file("p.s", source)
    expect run_command("asm p.s -o p.bin") == CommandResult {}
    expect output_of("list p.bin") == """
      set r1, 1                    ; 0
      xadd r1, [64]                ; 1
      jlt r1, 2, 0                 ; 2
      halt                         ; 3

      """
  })
}

test "a message counts the lines that end in a lone carriage return" with scenarios {
  with_tool(() => {
    (source, message) = each(
      ("; first\rset r1, 1\r\n\rbogus\nhalt\n", "4: 'bogus' isn't an instruction"),
      ("work 5\nset r1,\r 1\nhalt\n", "2: expected a number from 0 to 4294967295, and not ''"),
    )
    write_file("bad.s", source)
    expect run_command("asm bad.s -o bad.bin")
      == CommandResult { exit_code: 1, stderr: "htm: bad.s:{message}\n" }
  })
}
