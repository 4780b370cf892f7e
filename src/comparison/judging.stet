// Judging a cell by its two runs.
part of comparison

// The cycles that each program took.
data Times { baseline: Int, challenger: Int }

// A word, and the value that each program left in it.
data Difference { address: Address, baseline: u32, challenger: u32 }

type Outcome = unfinished | differs(Difference) | agrees(Times)

// Whether the address is checked, and the two runs left different values there.
spec fn differs_at(one: Machine, other: Machine, checked: AddressRange?, address: Address) -> Bool {
  checked is some(range)
    and range.first <= address <= range.last
    and one.memory.words[address] != other.memory.words[address]
}

fn judge(baseline: Machine, challenger: Machine, checked: AddressRange?) -> Outcome {
  claim (result is :unfinished) == not (baseline.has_halted() and challenger.has_halted())

  // There's no speedup if a checked word differs. Otherwise it comes from the runs' own cycles.
  claim if result is :agrees(times) {
    times == Times { baseline: baseline.elapsed(), challenger: challenger.elapsed() }
      and every address: Address { not differs_at(baseline, challenger, checked, address) }
  }

  // A difference is a real one, and the lowest.
  claim if result is :differs(word) {
    differs_at(baseline, challenger, checked, word.address)
      and word.baseline == baseline.memory.words[word.address]
      and word.challenger == challenger.memory.words[word.address]
      and every lower in 0..word.address { not differs_at(baseline, challenger, checked, lower) }
  }

  if not baseline.has_halted() or not challenger.has_halted() { return :unfinished }
  if checked is some(range) {
    for address in range.first..=range.last {
      word = Difference {
        address,
        baseline: baseline.memory.words[address],
        challenger: challenger.memory.words[address],
      }

      if word.baseline != word.challenger { return :differs(word) }
    }
  }

  :agrees(Times { baseline: baseline.elapsed(), challenger: challenger.elapsed() })
}
