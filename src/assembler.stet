// Turns assembly text into a program. Each line may have a `label:`, an instruction or a
// `name = number`, and a `; comment`. An instruction can use a name that a later line defines.
import ./isa { Instruction, Op, Operand, Register }
import ./program { Program }

pub data BadSource { line_number: Int, message: Text }

// A mistake whose line isn't known yet.
type Mistake { message: Text }

type Names = Map<Text, u32>
type Statement { line_number: Int, text: Str }

const name_bytes = ascii_set_where(c => c is 'a'..='z' | 'A'..='Z' | '0'..='9' | '_')

pub fn assemble(source: Str) -> Program {
  // A lone CR ends a line too, though `lines` only knows LF and CR LF.
  lf_source = source.replace("\r\n", "\n").replace("\r", "\n")

  // The first pass defines the names, and sets the instructions aside.
  var names = Names(), statements = List<Statement>()
  for index, line in lf_source.lines() {
    line_number = index + 1
    text = define_names(edit names, line.cut(';').0, statements.size) catch e {
      fail BadSource { line_number, message: e.message }
    }

    if text.is_empty() { continue }
    if statements.size == program.max_instructions {
      fail BadSource { line_number, message: "{program.BadProgram.too_long}" }
    }

    statements.push(Statement { line_number, text })
  }

  var code = List<Instruction>()
  for statement in statements {
    code.push(parse_instruction(statement.text, names) catch e {
      fail BadSource { line_number: statement.line_number, message: e.message }
    })
  }

  Program.new(code) catch e {
    at = if e is :bad_target(jump) { jump } else { statements.size - 1 }
    fail BadSource { line_number: statements.get(at)?.line_number else 1, message: "{e}" }
  }
}

// Defines the line's label or constant, and returns its instruction, which may be empty.
fn define_names(edit names: Names, line: Str, next_instruction: Size) -> Str {
  from line

  if line.cut('=') is (name, some(value)) {
    define(edit names, name.trim(), parse_value(value.trim(), names))
    return line[..0]
  }

  (label, some(rest)) = line.cut(':') else return line.trim()
  define(edit names, label.trim(), u32(next_instruction))
  rest.trim()
}

fn define(edit names: Names, name: Str, value: u32) {
  if not is_name(name) { fail Mistake { message: "'{name}' can't be used as a name" } }
  if names.has(name) { fail Mistake { message: "'{name}' is already defined" } }
  names[name] = value
}

fn is_name(text: Str) -> Bool {
  first = text.get(0) else return false
  not first.is_digit() and not looks_like_register(text) and text.bytes.all(c => name_bytes.has(c))
}

fn looks_like_register(text: Str) -> Bool {
  text.strip_prefix("r") is some(digits)
    and not digits.is_empty()
    and digits.bytes.all(c => c.is_digit())
}

fn parse_instruction(text: Str, names: Names) -> Instruction {
  mnemonic = text.words().first() else panic("a statement isn't blank")
  op = Op.all.first_where(each => each.mnemonic == mnemonic)
    else fail Mistake { message: "'{mnemonic}' isn't an instruction" }
  rest = text[mnemonic.size..]
  var operands: List<Str> = if rest.is_blank() { [] } else { rest.split(',').map(s => s.trim()) }

  shape = op.shape
  wanted = Int(shape.has_a) + Int(shape.has_b) + Int(shape.has_x) + Int(shape.has_target)
  if operands.size != wanted {
    fail Mistake { message: "{mnemonic} takes {wanted.with_noun("operand", "operands")}" }
  }

  var instruction = Instruction { op }
  if shape.has_a { instruction.a = parse_register(operands.remove(0)) }
  if shape.has_b { instruction.b = parse_register(operands.remove(0)) }
  if shape.has_x {
    x = operands.remove(0)
    instruction.x = parse_operand(if op.access is not none { inside_brackets(x) } else { x }, names)
  }

  if shape.has_target { instruction.target = parse_target(operands.remove(0), names) }
  instruction
}

fn inside_brackets(text: Str) -> Str {
  inside = text.strip_prefix("[")?.strip_suffix("]")
    else fail Mistake { message: "expected an address in brackets, and not '{text}'" }
  inside.trim()
}

fn parse_operand(text: Str, names: Names) -> Operand {
  if looks_like_register(text) { return :register(parse_register(text)) }
  :number(parse_value(text, names))
}

fn parse_register(text: Str) -> Register {
  isa.parse_register(text)
    else fail Mistake { message: "expected a register from r0 to r15, and not '{text}'" }
}

fn parse_target(text: Str, names: Names) -> u16 {
  u16.of(parse_value(text, names))
    else fail Mistake { message: "the target '{text}' is past the end of the program" }
}

fn parse_value(text: Str, names: Names) -> u32 {
  if is_name(text) {
    return names.get(text) else fail Mistake { message: "'{text}' isn't defined" }
  }

  isa.parse_word(text)
    else fail Mistake { message: "expected a number from 0 to 4294967295, and not '{text}'" }
}
