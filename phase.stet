// The entries of one stationary phase. Each job that's done on one has a part in phase/, with the
// spec functions that describe it.

part phase/adding, phase/listing, phase/renaming, phase/searching, phase/withdrawing

import json { Json }
import ./entry {
  Entry, Misfit, combine, is_combined, is_merged, is_reason, joint_range, merge, must_reject,
}
import ./names { BlankName }
import ./rejection { Rejection, misfit_in, rejection_for }
import ./sources { RunDiffers, Sources, adds_up, is_within, join_runs, only_in, order_is_ignored }
import ./units { Index, Width }

// `entries` has each compound's entry, by the compound's name. `sources` only has the compounds
// that are in some run, so the other entries' measurements are all unlabelled.
pub type Phase {
  pub readonly name: Text,
  pub readonly tolerance: Width,
  pub readonly entries: Map<Text, Entry>,
  sources: Map<Text, Sources> = Map(),
}
  claim every _, entry in @entries { entry.highest.units - entry.lowest.units <= @tolerance.units }
  claim every compound, parts in @sources {
    parts.runs.size > 0 and adds_up(@entries.get(compound), parts.unlabelled, parts.runs.values())
  }

// A phase with no runs is saved as earlier versions saved it. They refuse a file that has
// `sources`, and so can't save over it.
pub Phase is Json {
  is_saved = true
  omits_defaults = true
}

pub data Measurement { compound: Text, index: Index }

internal fn Phase.new(name: Str, tolerance: Width) -> Phase {
  claim result.name == name and result.tolerance == tolerance and result.entries.size == 0

  Phase { name, tolerance, entries: Map() }
}

// The index that a run has for a compound.
internal fn Phase.recorded(self, compound: Str, run: Str?) -> Index? {
  (try @sources.get(compound)).runs.get(try run)
}

// The index that each run has for a compound.
fn Phase.indices_by_run(self, compound: Str) -> Map<Text, Index> {
  @sources.get(compound)?.runs else Map()
}

// The entry that a compound's unlabelled measurements would make by themselves.
internal fn Phase.unlabelled(self, compound: Str) -> Entry? {
  if @sources.get(compound) is some(parts) { parts.unlabelled } else { @entries.get(compound) }
}

// Whether all that may differ is the compound's entry and its measurement in `run`, or if that's
// none, its unlabelled ones. Adding and withdrawing both claim this.
pub spec fn keeps_the_rest(was: Phase, compound: Str, run: Str?, now: Phase) -> Bool {
  now.name == was.name
    and now.tolerance == was.tolerance
    and (every other: Text {
      other == compound or now.entries.get(other) == was.entries.get(other)
    })
    and (every other: Text {
      (other == compound and run is none) or now.unlabelled(other) == was.unlabelled(other)
    })
    and every other: Text {
      every other_run: Text {
        (other == compound and run == other_run)
          or now.recorded(other, other_run) == was.recorded(other, other_run)
      }
    }
}

// An entry only depends on the measurements that it has now, and not on their order or history.
pub proof fn same_measurements_same_entry(a: Phase, b: Phase, compound: Str) {
  require a.unlabelled(compound) == b.unlabelled(compound)
  require every run: Text { a.recorded(compound, run) == b.recorded(compound, run) }
  claim a.entries.get(compound) == b.entries.get(compound)

  // If either phase has the compound in a run, then so does the other.
  if a.sources.get(compound) is some(ours) {
    prove a.recorded(compound, ours.runs.key_at(0)) is not none
  }

  if b.sources.get(compound) is some(theirs) {
    prove b.recorded(compound, theirs.runs.key_at(0)) is not none
  }

  if a.sources.get(compound) is some(ours) and b.sources.get(compound) is some(theirs) {
    permutation_of_equal_maps(ours.runs, theirs.runs)
    order_is_ignored(
      a.entries.get(compound),
      b.entries.get(compound),
      ours.unlabelled,
      ours.runs.values(),
      theirs.runs.values(),
    )
  }
}
