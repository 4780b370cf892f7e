// These tests run the real main on a simulated machine.
import server/scenarios { CommandResult, read_file, read_file_bytes, run_command, write_file }

fn with_tool(scene: fn()) { scenarios.run(main, autostart: false, scene) }

test "list prints a byte program" with scenarios {
  with_tool(() => {
    write_file("p.bin", concat(["HTM1", [0x30, 0x10, 0, 0, 64, 0, 0, 0], [u8(0); 8]]))
    expect run_command("list p.bin").stdout.lines()
      == ["load r1, [64]                ; 0", "halt                         ; 1"]
  })
}

test "a bad program exits with 1, and a missing file with 2" with scenarios {
  with_tool(() => {
    write_file("p.bin", "HTM1abc")
    expect run_command("list p.bin") == CommandResult {
      exit_code: 1,
      stderr: "htm: p.bin: it ends in the middle of an instruction\n",
    }

    expect run_command("list x")
      == CommandResult { exit_code: 2, stderr: "htm: x: no such file or folder\n" }
  })
}

test "asm writes a byte program" with scenarios {
  with_tool(() => {
    write_file("p.s", "load r1, [64]\nhalt\n")
    expect run_command("asm p.s -o p.bin") == CommandResult {}
    expect read_file_bytes("p.bin") == concat(["HTM1", [0x30, 0x10, 0, 0, 64, 0, 0, 0], [u8(0); 8]])
  })
}

test "asm writes nothing after a mistake, and never over its source" with scenarios {
  with_tool(() => {
    write_file("bad.s", "halt\nfly\n")
    expect run_command("asm bad.s -o p.bin")
      == CommandResult { exit_code: 1, stderr: "htm: bad.s:2: 'fly' isn't an instruction\n" }
    expect read_file("p.bin") is none

    write_file("p.s", "halt\n")
    expect run_command("asm p.s -o ./p.s")
      == CommandResult { exit_code: 2, stderr: "htm: --out would overwrite the source\n" }
    expect read_file("p.s") == "halt\n"
  })
}
