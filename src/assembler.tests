fn assembly_of(source: Str) -> List<Text> { assemble(source).code.map(each => each.assembly()) }

fn complaint(source: Str) -> Text {
  _ = assemble(source) catch e { return "{e.line_number}: {e.message}" }
  "accepted"
}

test "labels, constants and comments" {
  source = """
    ; A comment may hold anything: a = b.
    lock = 0x40
    again:  begin r5, failed   ; this label comes later
    \tload\tr1,[ lock ]
            cas r1, r2, [r15]
    failed:
            jlt r1, most, again
            halt
    most = 4294967295
    """
  expect assembly_of(source)
    == ["begin r5, 3", "load r1, [64]", "cas r1, r2, [r15]", "jlt r1, 4294967295, 0", "halt"]
}

test complaint {
  ""                       => "1: the last instruction has to be halt or jump"
  "halt\ncommit\n\n"       => "2: the last instruction has to be halt or jump"
  "\nfly r1"               => "2: 'fly' isn't an instruction"
  "add r1, r2"             => "1: add takes 3 operands"
  "halt r1"                => "1: halt takes 0 operands"
  "set r1, r16"            => "1: expected a register from r0 to r15, and not 'r16'"
  "set 1, 2"               => "1: expected a register from r0 to r15, and not '1'"
  "load r1, 8"             => "1: expected an address in brackets, and not '8'"
  "set r1, 4294967296"     => "1: expected a number from 0 to 4294967295, and not '4294967296'"
  "set r1, -1"             => "1: expected a number from 0 to 4294967295, and not '-1'"
  "set r1,"                => "1: expected a number from 0 to 4294967295, and not ''"
  "jump nowhere"           => "1: 'nowhere' isn't defined"
  "jump 65536"             => "1: the target '65536' is past the end of the program"
  "\njump end\nhalt\nend:" => "2: the target of instruction 0 is past the end of the program"
  "a = 1\na: halt"         => "2: 'a' is already defined"
  "r1: halt"               => "1: 'r1' can't be used as a name"
  "two words = 3"          => "1: 'two words' can't be used as a name"
}

table Ending | text: Str {
  lf         | "\n"
  cr_lf      | "\r\n"
  cr         | "\r"
}

type Content = nothing | label | constant | instruction
data Line { content: Content, comment: Text?, ending: Ending }

// Its names and its operand come from its number, so no two lines are alike.
fn Line.written(self, number: Int) -> Text {
  content = match @content {
    :nothing => ""
    :label => "name{number}:"
    :constant => "name{number} = 1"
    :instruction => "work {number}"
  }

  comment = @comment.map(text => ";" + text.replace("\r", "").replace("\n", "")) else ""
  content + comment + @ending.text
}

test "any mix of line endings gives every instruction, and each mistake's own line" (
  lines: List<Line>,
  last_ending: Ending?,
  has_byte_order_mark: Bool,
) {
  var source = if has_byte_order_mark { "\u{feff}" } else { "" }, expected = List<Text>()
  for index, line in lines {
    written = line.written(index + 1)
    if source.ends_with("\r") and written == "\n" { source.add(" ") }  // Or they'd be one CR LF.
    source.add(written)
    if line.content is :instruction { expected.push("work {index + 1}") }
  }

  ending = last_ending?.text else ""
  expect assembly_of("{source}halt{ending}") == expected + ["halt"]

  // These are found while defining names, while parsing, and in the whole program.
  for mistake in ["r1: halt", "fly", "commit"] {
    expect complaint("{source}{mistake}{ending}").starts_with("{lines.size + 1}: ")
  }
}

test "no other character ends a line" {
  for code in 0..=0x2029 {  // This is the last of Unicode's line breaks.
    c = Char.of(u32(code)) else panic("it isn't a surrogate")
    expect complaint("; a{c}halt\nfly").starts_with(if c is '\r' | '\n' { "3: " } else { "2: " })
  }
}

// Clears the fields that the instruction doesn't use, and aims its target inside the program.
fn tidied(instruction: Instruction, program_size: Int) -> Instruction {
  shape = instruction.op.shape
  Instruction {
    op: instruction.op,
    a: if shape.has_a { instruction.a } else { 0 },
    b: if shape.has_b { instruction.b } else { 0 },
    x: if shape.has_x { instruction.x } else { :number(0) },
    target: if shape.has_target { u16(Int(instruction.target) % program_size) } else { 0 },
  }
}

test "a listing assembles to the same program" (body: List<Instruction>) {
  code = body.map(each => tidied(each, body.size + 1)) + [Instruction { op: :halt }]
  expect assemble(Program.new(code).listing()).code == code
}

test "only instructions count toward the limit, and the first one too many is blamed" {
  set_time_limit(120s)
  size = each(65_535, 65_536, 65_537, 65_540)
  ending = each("", "end:", "last = 1\n; done")
  source = "start: jump last_one\n{"halt\n".repeat(size - 2)}last_one: halt\n{ending}"
  expect complaint(source)
    == if size <= 65_536 {
      "accepted"
    } else {
      "65537: a program can have at most 65536 instructions"
    }
}
