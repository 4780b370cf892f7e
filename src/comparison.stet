// Times two programs on machines of several sizes, to show where one overtakes the other. A
// speedup only means something if both did the same job, so it also compares their final memory.
part comparison/runs, comparison/judging, comparison/wording

import cores
import ./core_set { CoreCount }
import ./escaping { escape_controls, has_no_controls }
import ./isa { Register }
import ./knob { Adjustment }
import ./machine { Config, Fault, Machine }
import ./memory { Address }
import ./program { Program }
import ./report

// How often a run asks whether it's still wanted. This many turns take some milliseconds at most.
const default_turns_per_check = 4096

pub data Contender { name: Text, program: Program }

// The value that one row of the table gives to a param, or to an option for the hardware.
pub type Setting = param(register: Register, value: u32) | hardware(Adjustment)

// Both ends are included.
pub data AddressRange { first: Address, last: Address } where first <= last

pub data Plan {
  baseline: Contender,
  challenger: Contender,
  core_counts: List<CoreCount>,
  rows: List<Setting?>,  // A row of none runs the programs as they are.
  config: Config,
  checked: AddressRange?,  // These are the words that both programs have to leave the same.
  turns_per_check: Size = default_turns_per_check,
}

// One place in the table, with what its two runs are given.
data Place { row: Size, column: Size, setting: Setting?, core_count: CoreCount }

data Cell { place: Place, outcome: Outcome }

pub type Comparison { plan: Plan, cells: List<Cell> }  // The cells go row by row.

fn Place.comes_before(self, other: Place) -> Bool { (@row, @column) < (other.row, other.column) }

pub fn Comparison.is_complete(self) -> Bool { @cells.all(cell => cell.outcome is not :unfinished) }

fn Comparison.first_difference(self) -> (Place, Difference)? {
  claim match @cells.find_where(cell => cell.outcome is :differs(_)) {
    some(at) => result is some((place, word))
      and @cells[at] == Cell { place, outcome: :differs(word) }
    none => result is none
  }

  for cell in @cells {
    if cell.outcome is :differs(word) { return (cell.place, word) }
  }

  none
}
