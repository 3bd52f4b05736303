// Laws about several calls. This file is only here for its proofs, and can't be imported by users.

import ./ladder { Alkane, Ladder }
import ./phase { Phase, same_measurements_same_entry }
import ./units { Index, Time, Width }

// Indexes a peak by any rows that an analyst could type. If it gets an index at all, then the rows
// have it between the alkanes with n and n+1 carbons, and the index is from 100n to 100(n+1).
pub fn index_by_rows(rows: [Alkane], time: Time) -> Index {
  claim if succeeds {
    any before in rows {
      any after in rows {
        Int(after.carbons) == Int(before.carbons) + 1
          and before.time <= time <= after.time
          and 10_000 * Int(before.carbons) <= result.units <= 10_000 * Int(after.carbons)
      }
    }
  }

  Ladder.new(rows).index_of(time)
}

// Offers any series of measurements to a new entry, and returns the ones that were accepted. The
// claims are about those measurements themselves, and not about the range that the entry records.
pub fn measure_repeatedly(edit phase: Phase, compound: Str, offered: [Index]) -> List<Index> {
  require not phase.entries.has(compound)
  claim stands_for(phase, compound, result)
  claim every a in result {
    every b in result { a.units - b.units <= phase.tolerance.units }
  }

  claim if phase.entries.get(compound) is some(entry) {
    (any low in result { low <= entry.index() }) and any high in result { entry.index() <= high }
  }

  var accepted = List<Index>()
  for measured in offered {
    // A rejection changes neither the entry nor the list, and an acceptance adds to both.
    invariant stands_for(phase, compound, accepted)

    if phase.add(compound, measured) is :merged(_) { accepted.push(measured) }
  }

  accepted
}

// Sends a compound in one run any number of times, at any indices, and it counts at most once.
pub fn send_repeatedly(edit phase: Phase, compound: Str, run: Str, offered: [Index]) {
  spec before = count_of(old phase, compound)
  claim before <= count_of(phase, compound) <= before + 1

  for measured in offered {
    invariant count_of(phase, compound) == before
      or (count_of(phase, compound) == before + 1 and phase.recorded(compound, run) is not none)

    _ = phase.add(compound, measured, run)
  }
}

// A mistake that's withdrawn leaves no trace in its entry, and takes nothing else with it.
pub fn add_and_withdraw(edit phase: Phase, compound: Str, run: Str, mistake: Index) {
  require phase.recorded(compound, run) is none
  claim phase.entries.get(compound) == (old phase).entries.get(compound)

  if phase.add(compound, mistake, run) is :rejected(_) { return }
  _ = phase.withdraw(compound, run)
  proof same_measurements_same_entry(old phase, phase, compound)
}

// A rename to a name that's free always works, and renaming back undoes it.
pub fn rename_and_undo(edit phase: Phase, compound: Str, mistake: Str) {
  require phase.entries.has(compound), not phase.entries.has(mistake)
  claim succeeds
  claim phase.entries.get(compound) == (old phase).entries.get(compound)
  claim not phase.entries.has(mistake)

  _ = phase.rename(compound, mistake)
  _ = phase.rename(mistake, compound)
  proof same_measurements_same_entry(old phase, phase, compound)
}

// Whatever an analyst renames, and whether or not it's refused, no run loses an index that it had,
// and no unlabelled measurement is lost or counted twice.
pub fn rename_anything(edit phase: Phase, from: Str, to: Str) {
  claim every compound: Text {
    every run: Text {
      if (old phase).recorded(compound, run) is some(index) {
        phase.recorded(compound, run) == index or phase.recorded(to, run) == index
      }
    }
  }

  claim unlabelled_count(phase, from) + unlabelled_count(phase, to)
    == unlabelled_count(old phase, from) + unlabelled_count(old phase, to)

  _ = phase.rename(from, to)
}

spec fn unlabelled_count(phase: Phase, compound: Str) -> Int {
  phase.unlabelled(compound)?.count else 0
}

spec fn count_of(phase: Phase, compound: Str) -> Int { phase.entries.get(compound)?.count else 0 }

// Whether the compound's entry has the count, total, lowest and highest of these measurements.
spec fn stands_for(phase: Phase, compound: Str, accepted: [Index]) -> Bool {
  entry = phase.entries.get(compound) else return accepted.size == 0
  entry.count == accepted.size
    and entry.total.units == accepted.sum(measured => measured.units)
    and accepted.has(entry.lowest)
    and accepted.has(entry.highest)
    and every measured in accepted { entry.lowest <= measured <= entry.highest }
}
