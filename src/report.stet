// Describes a finished run.
import unicode
import ./core { Cause, Tally }
import ./machine { Blame, Machine }

pub const default_top = 10

pub data Detail { top: Size = default_top, per_core: Bool = false, dump: Bool = false }

pub fn describe(machine: Machine, detail: Detail) -> Text {
  var sections: List<Text> = [headline(machine), outcomes(machine), cycles(machine)]
  if total(machine, tally => tally.aborts) > 0 { sections.push(causes(machine)) }
  if detail.top > 0 and not machine.by_address.is_empty() {
    sections.push(addresses(machine, detail.top))
  }

  if detail.top > 0 and not machine.queues.by_line.is_empty() {
    sections.push(lines(machine, detail.top))
  }

  if detail.per_core { sections.push(per_core(machine)) }
  if detail.dump { sections += [registers(machine), words(machine)] }
  sections.join("\n")
}

fn total(machine: Machine, count: fn(Tally) -> Int) -> Int {
  machine.cores.sum(each => count(each.tally))
}

fn headline(machine: Machine) -> Text {
  ending = if machine.has_halted() { "halted" } else { "stopped unfinished" }
  "{counted(machine.cores.size, "core")} {ending} after {counted(machine.elapsed(), "cycle")}.\n"
}

fn outcomes(machine: Machine) -> Text {
  columns([
    ["commits", total(machine, tally => tally.commits).with_commas()],
    ["aborts", total(machine, tally => tally.aborts).with_commas()],
    ["give-ups", total(machine, tally => tally.give_ups).with_commas()],
  ])
}

// Divides up the cycles of all the cores, each counted until it halted.
fn cycles(machine: Machine) -> Text {
  whole = machine.cores.sum(each => each.clock)
  committed = total(machine, tally => tally.committed_cycles)
  wasted = total(machine, tally => tally.wasted_cycles)
  paused = total(machine, tally => tally.paused_cycles)
  queued = total(machine, tally => tally.queued_cycles)
  var parts: List<(Str, Int)> = [("committed", committed), ("wasted", wasted), ("paused", paused)]
  if machine.config.transfer_cycles > 0 { parts.push(("queued", queued)) }
  parts.push(("other", whole - committed - wasted - paused - queued))

  var rows: List<List<Text>> = [["time on all cores", "cycles", "share"]]
  for (label, part) in parts { rows.push([label, part.with_commas(), percent(part, whole)]) }

  columns(rows)
}

fn causes(machine: Machine) -> Text {
  blamed = Cause.all.map(cause => (Text(cause.description), machine.by_cause[Int(cause)]))
  blame_table(machine, "cause", blamed.filter(((_, blame)) => blame.aborts > 0))
}

// Lists the addresses with the most aborts first, and those with equally many in their own order.
fn addresses(machine: Machine, top: Size) -> Text {
  ranked = machine.by_address.entry_list().sorted_by(entry => (-entry.value.aborts, entry.key))
  blame_table(
    machine,
    "address",
    ranked.first_items(top).map(entry => ("{entry.key}", entry.value)),
  )
}

fn blame_table(machine: Machine, heading: Str, blamed: [(Text, Blame)]) -> Text {
  all_aborts = total(machine, tally => tally.aborts)
  var rows: List<List<Text>> = [[heading, "aborts", "share", "wasted cycles"]]
  for (label, blame) in blamed {
    share = percent(blame.aborts, all_aborts)
    rows.push([label, blame.aborts.with_commas(), share, blame.wasted_cycles.with_commas()])
  }

  columns(rows)
}

// Lists the lines with the most cycles waited first, and those with equally many in their own
// order.
fn lines(machine: Machine, top: Size) -> Text {
  line_words = machine.config.geometry.line_words
  ranked = machine.queues.by_line.entry_list().sorted_by(entry => (-entry.value.cycles, entry.key))
  var rows: List<List<Text>> = [["line", "waits", "longest", "cycles waited"]]
  for entry in ranked.first_items(top) {
    (first, waited) = (Int(entry.key) * line_words, entry.value)
    numbers = [waited.waits, waited.longest, waited.cycles].map(number => number.with_commas())
    rows.push(["{first}-{first + line_words - 1}"] + numbers)
  }

  columns(rows)
}

fn per_core(machine: Machine) -> Text {
  var rows: List<List<Text>> = [
    ["core", "cycles", "commits", "aborts", "give-ups", "wasted cycles"],
  ]
  for id, each in machine.cores {
    tally = each.tally
    numbers = [id, each.clock, tally.commits, tally.aborts, tally.give_ups, tally.wasted_cycles]
    rows.push(numbers.map(number => number.with_commas()))
  }

  columns(rows)
}

fn registers(machine: Machine) -> Text {
  var text = "registers that aren't zero\n"
  for id, each in machine.cores {
    text += "core {id}:"
    for register, value in each.registers {
      if value != 0 { text += " r{register}={value}" }
    }

    text += "\n"
  }

  text
}

fn words(machine: Machine) -> Text {
  var text = "words that aren't zero\n"
  for address, value in machine.memory.words {
    if value != 0 { text += "[{address}] {value}\n" }
  }

  text
}

// Lines up a column of labels on the left, and the numbers after it on the right.
pub fn columns(rows: [List<Text>]) -> Text {
  unicode.format_table(rows, List.filled_by(rows[0].size, at => if at == 0 {
    unicode.Align.left
  } else {
    :right
  }))
}

fn counted(count: Int, noun: Str) -> Text {
  "{count.with_commas()} {noun}{if count == 1 { "" } else { "s" }}"
}

fn percent(part: Int, whole: Int) -> Text {
  if whole == 0 { "-" } else { "{(100.0 * F64(part) / F64(whole)).to_fixed(1)}%" }
}
