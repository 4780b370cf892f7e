import ./assembler

const all_memory = AddressRange { first: 0, last: 65_535 }

fn Comparison.outcomes(self) -> List<Outcome> { @cells.map(cell => cell.outcome) }

fn contender(name: Str, source: Str) -> Contender {
  Contender { name, program: assembler.assemble(source) }
}

// The baseline takes 100 cycles for each core, and the challenger takes as many as its param says.
fn timed_plan(values: [u32], config: Config = Config {}) -> Plan {
  Plan {
    baseline: contender("a", "cores r2\nmul r2, r2, 100\nsub r2, r2, 3\nwork r2\nhalt"),
    challenger: contender("b", "param r1, 1\ndiv r2, r1, r1\nsub r1, r1, 3\nwork r1\nhalt"),
    core_counts: [1, 2, 8],
    rows: values.map(value => some(Setting.param(1, value))),
    config,
    checked: all_memory,
  }
}

test "each cell is the baseline's cycles over the challenger's, and a tie is no win" {
  comparison = compare(timed_plan([50, 200]))
  expect comparison.is_complete()
  expect comparison.describe() == """
    Speedup of b over a. A * marks where it wins.

    cores        1       2        8
    r1=50   *2.00x  *4.00x  *16.00x
    r1=200   0.50x   1.00x   *4.00x

    """
}

test "a value that's given twice has two rows" {
  expect compare(timed_plan([50, 50])).describe().lines()[3..]
    == ["r1=50  *2.00x  *4.00x  *16.00x", "r1=50  *2.00x  *4.00x  *16.00x"]
}

test "a run that reaches the limit has no speedup" {
  comparison = compare(timed_plan([50], Config { max_cycles: 500 }))
  expect not comparison.is_complete()
  expect comparison.describe().ends_with("r1=50  *2.00x  *4.00x  unfinished\n")
}

test "the baseline and the challenger get the same cores, params and limit" {
  plan = timed_plan([50, 600], Config { max_cycles: 500 })
  swapped = compare(Plan { ..plan, baseline: plan.challenger, challenger: plan.baseline })
  expect swapped.describe().lines()[3..].map(line => line.words().list().join(" "))
    == ["r1=50 0.50x 0.25x unfinished", "r1=600 unfinished unfinished unfinished"]
}

test "a comparison is incomplete if only the challenger reaches the limit" {
  expect not compare(timed_plan([2000], Config { max_cycles: 1000 })).is_complete()
}

test "a fault names the run that it was in" {
  expect compare(timed_plan([50, 0])) fails RunFault {
    name: "b",
    core_count: 1,
    setting: some(:param(1, 0)),
    ..,
  }
}

expect Times { baseline: 0, challenger: 0 }.speedup() == "-"

fn one_cell_plan(baseline: Str, challenger: Str) -> Plan {
  Plan {
    baseline: contender("a", baseline),
    challenger: contender("b", challenger),
    core_counts: [1],
    rows: [none],
    config: Config { max_cycles: 500 },
    checked: all_memory,
  }
}

test "the heading shows each control character of either name as its bytes, and no other" {
  var compared = compare(one_cell_plan("halt", "halt"))
  table_lines = compared.describe().lines()[1..].join("\n")

  // The second range has the line separator and the direction marks. In the last are the stand-ins
  // for the bytes of a name that isn't UTF-8.
  (first, last) = each((0, 0x1ff), (0x2000, 0x206f), (0x10_fe80, 0x10_feff))
  for code in first..=last {
    c = Char.of(u32(code)) else panic("it isn't a surrogate")
    shown = match code {
      0..=0x1f | 0x7f => "\\x{code.hex(2)}"
      0x80..=0x9f => "\\xc2\\x{code.hex(2)}"
      else => "{c}"
    }

    compared.plan.baseline.name = "{c}é{c}"
    compared.plan.challenger.name = "a{c}{c}.bin"
    heading = "Speedup of a{shown}{shown}.bin over {shown}é{shown}. A * marks where it wins."
    expect compared.describe() == "{heading}\n{table_lines}\n"
  }
}

test "every word is checked, and no register is" {
  address = each(0, 65_535)
  expect compare(one_cell_plan("set r1, 9\nstore r1, [{address}]\nhalt", "halt"))
      .describe_difference()
    == "with --cores 1: word {address} is 9 after a, but 0 after b"
  expect compare(one_cell_plan("set r1, 9\nstore r2, [{address}]\nhalt", "halt")).outcomes()
    is [:agrees(_)]
}

test "a cell isn't checked if either run is unfinished" {
  stuck = "set r1, 9\nstore r1, [5]\nspin: jump spin"
  comparison = compare(each(one_cell_plan(stuck, "halt"), one_cell_plan("halt", stuck)))
  expect comparison.outcomes() == [:unfinished] and comparison.describe_difference() is none
}

// A few addresses, so that stores and the ends of a range often meet.
table Spot | address: Address {
  bottom   | 0
  low      | 7
  next     | 8
  high     | 65_534
  top      | 65_535
}

// What a program stores at a spot.
table Value | operand: Str {
  zero      | "r0"
  row       | "r1"
  cores     | "r2"
}

type Stores = List<(Spot, Value)> where it.size <= 4

fn storing(stores: Stores) -> Text {
  lines = stores.map(((spot, value)) => "store {value.operand}, [{spot.address}]\n")
  "param r1, 0\ncores r2\n{lines.join("")}halt"
}

// Works out a final word without running anything.
fn left_by(stores: Stores, spot: Spot, row: u32, core_count: Int) -> Int {
  match stores.last_where(((stored, _)) => stored == spot) {
    some((_, :row)) => row
    some((_, :cores)) => core_count
    some((_, :zero)) | none => 0
  }
}

test "checking only replaces the speedups of the cells that differ, and names the first" (
  a: Stores,
  b: Stores,
  one_end: Spot,
  other_end: Spot,
) {
  (first, last) = (min(one_end.address, other_end.address), max(one_end.address, other_end.address))
  rows: List<u32> = [2, 0]
  plan = Plan {
    ..one_cell_plan(storing(a), storing(b)),
    core_counts: [2, 1],
    rows: rows.map(value => some(Setting.param(1, value))),
    checked: AddressRange { first, last },
  }

  unchecked = compare(Plan { ..plan, checked: none })
  expect unchecked.outcomes().all(each => each is :agrees(_))

  var expected = unchecked.describe().lines()[3..].map(line => line.words().map(word => Text(word)))
  var messages = List<Text>()
  for y, row in rows {
    for x, count in plan.core_counts {
      for spot in Spot.all {
        (by_a, by_b) = (left_by(a, spot, row, count), left_by(b, spot, row, count))
        if by_a == by_b or spot.address < first or spot.address > last { continue }
        expected[y][x + 1] = "differs"
        word = "word {spot.address} is {by_a} after a, but {by_b} after b"
        messages.push("with --cores {count} --set r1={row}: {word}")
      }
    }
  }

  checked = compare(plan)
  expect checked.describe().lines()[3..].map(line => line.words().map(word => Text(word)))
    == expected
  expect checked.describe_difference() == messages.first()
}

// What one run does, which its param chooses.
table Fate    | param: u32 {
  halts       | 0
  never_halts | 1
  faults_soon | 2
  faults_late | 3
}

type Fates = List<Fate> where 1 <= it.size <= 6

const fated = """
  param r1, 0
  jeq r1, 0, end
  spin: jeq r1, 1, spin
  jeq r1, 2, fault
  count: xadd r3, [0]
  add r2, r2, 1
  jlt r2, 20, count
  fault: commit
  end: halt
  """

test "the first fault in the table ends a comparison, whatever the later runs would do" (
  fates: Fates,
) {
  // A plain loop would stop at this run. If it never halts, there's no answer to wait for.
  first = fates.first_where(fate => fate is not :halts)
  if first is some(:never_halts) { return }

  plan = Plan {
    ..timed_plan(fates.map(fate => fate.param)),
    baseline: contender("a", "halt"),
    challenger: contender("b", fated),
    core_counts: [1],
    config: Config { max_cycles: machine.end_of_time },  // A lower limit could hide a wait.
    turns_per_check: 4,
  }

  simulate(only: [], () => {
    compared = compare(plan) catch fault {
      expect first is some(fate) and fault.setting == Setting.param(1, fate.param)
      return
    }

    expect first is none and compared.is_complete()
  })
}
