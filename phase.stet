// The entries of one stationary phase.

part phase/adding, phase/searching

import json { Json }
import ./entry {
  Entry, Measurement, Misfit, combine, is_combined, is_merged, is_reason, merge, must_reject,
  joint_range,
}
import ./names { BlankName }
import ./rejection { Rejection, misfit_in, rejection_for }
import ./sources { RunDiffers, Sources, adds_up, is_within, join_runs, only_in, order_is_ignored }
import ./units { Index, Width }

// `entries` has each compound's entry, by the compound's name. `sources` only has the compounds
// that are in some run, so the other entries' measurements are all unlabelled.
pub type Phase {
  pub readonly name: Text,
  pub readonly tolerance: Width,
  pub readonly entries: Map<Text, Entry>,
  sources: Map<Text, Sources> = Map(),
}
  claim every _, entry in @entries { entry.highest.units - entry.lowest.units <= @tolerance.units }
  claim every compound, parts in @sources {
    parts.runs.size > 0 and adds_up(@entries.get(compound), parts.unlabelled, parts.runs.values())
  }

// A phase with no runs is saved as earlier versions saved it. They refuse a file that has
// `sources`, and so can't save over it.
pub Phase is Json {
  is_saved = true
  omits_defaults = true
}

// A run, and how many measurements it has on the phase.
pub data RunCount { name: Text, count: Int }

// One of an entry's measurements that has a run.
pub data Labelled { run: Text, index: Index }

// An entry's measurements. Those with no run are given as the entry that they'd make by themselves.
pub data Breakdown { labelled: List<Labelled>, unlabelled: Entry? }

internal fn Phase.new(name: Str, tolerance: Width) -> Phase {
  claim result.name == name and result.tolerance == tolerance and result.entries.size == 0

  Phase { name, tolerance, entries: Map() }
}

// The index that a run has for a compound.
internal fn Phase.recorded(self, compound: Str, run: Str?) -> Index? {
  (try @sources.get(compound)).runs.get(try run)
}

// The index that each run has for a compound.
fn Phase.indices_by_run(self, compound: Str) -> Map<Text, Index> {
  @sources.get(compound)?.runs else Map()
}

// The entry that a compound's unlabelled measurements would make by themselves.
internal fn Phase.unlabelled(self, compound: Str) -> Entry? {
  if @sources.get(compound) is some(parts) { parts.unlabelled } else { @entries.get(compound) }
}

// Takes out a compound's measurement in a run, and returns it, or none if there isn't one.
internal fn Phase.withdraw(edit self, compound: Str, run: Str) -> Measurement? {
  claim result?.index == (old self).recorded(compound, run)
  claim if result is some(taken) {
    taken.compound == compound and has_withdrawn(old self, compound, run, self)
  }

  index = try @recorded(compound, run)
  @remove(compound, run)
  Measurement { compound, index }
}

// Takes out all of a run's measurements, and returns them, or none if it hasn't any.
internal fn Phase.withdraw_run(edit self, run: Str) -> List<Measurement>? {
  claim is_whole_run(old self, run, result else [])
  claim if result is some(taken) { taken.size > 0 and has_withdrawn_run(old self, run, self) }

  taken = @recorded_in(run)
  if taken.is_empty() { return none }
  for at, measurement in taken {
    // Nothing else has been touched, and what the run still has is in the rest of the list.
    invariant keeps_all_but_run(old self, run, self)
    invariant every compound: Text {
      @recorded(compound, run) is none or any one in taken[at..] { one.compound == compound }
    }

    @remove(measurement.compound, run)
  }

  taken
}

// Takes out a compound's unlabelled measurements, and returns them, or none if it hasn't any.
internal fn Phase.withdraw_unlabelled(edit self, compound: Str) -> Entry? {
  claim result == (old self).unlabelled(compound)
  claim result is none or has_withdrawn(old self, compound, none, self)

  taken = try @unlabelled(compound)
  @remove(compound, none)
  taken
}

// Removes the compound's measurement in `run`, or if that's none, its unlabelled ones. The entry
// is made again from what's left, since a range can't be narrowed without its measurements.
fn Phase.remove(edit self, compound: Str, run: Str?) {
  claim has_withdrawn(old self, compound, run, self)

  var parts = @sources.swap_remove(compound)
    else Sources { unlabelled: @entries.get(compound), runs: Map() }

  if run is some(name) { parts.runs.swap_remove(name) } else { parts.unlabelled = none }

  // What's left is within the old entry's range, so it can't be too wide.
  spec low = @entries.get(compound)?.lowest.units else 0
  prove is_within(parts, low, low + @tolerance.units)
  remaining = parts.entry(@tolerance) catch _ { never }
  if remaining is some(entry) { @entries[compound] = entry } else { @entries.swap_remove(compound) }
  if parts.runs.size > 0 { @sources[compound] = parts }
}

// Moves a compound's measurements to another name, and returns the entry that's then there. It's
// none if there's no such compound.
internal fn Phase.rename(edit self, from: Str, to: Str) -> Entry? fails RunDiffers | Misfit {
  claim if fails or from == to or not (old @entries).has(from) { identical(self, old self) }
  claim if from == to or not (old @entries).has(from) { succeeds and result == @entries.get(from) }
  claim if fails RunDiffers(e) { is_difference(old self, from, to, e) }
  claim if fails Misfit(reason) { is_misfit(old self, from, to, reason) }
  claim if succeeds and from != to and (old @entries).has(from) {
    result is some(joined) and @entries.get(to) == joined and has_renamed(old self, from, to, self)
  }

  entry = try @entries.get(from)
  if from == to { return entry }

  runs = join_runs(@indices_by_run(from), @indices_by_run(to))

  // The whole entries are compared first, so that a rejection gives their whole spread.
  if @entries.get(to) is some(other) { _ = joint_range(entry, other, @tolerance) }
  parts = Sources { unlabelled: combine(@unlabelled(from), @unlabelled(to), @tolerance), runs }

  // The parts fit the tolerance, so all that can still fail is two entries' count or total.
  spec low = min(entry.lowest, @entries.get(to)?.lowest else entry.lowest).units
  prove is_within(parts, low, low + @tolerance.units)
  prove parts.count() == joined_count(self, from, to)
    and parts.total() == joined_total(self, from, to)
  prove if not @entries.has(to) {
    parts.count() == entry.count and parts.total() == entry.total.units
  }

  joined = parts.entry(@tolerance) else never

  @entries.swap_remove(from)
  @sources.swap_remove(from)
  @entries[to] = joined
  if parts.runs.size > 0 { @sources[to] = parts }
  joined
}

// Returns the name of each run that has a measurement, with how many it has, in order of name.
pub fn Phase.runs(self) -> List<RunCount> {
  var counts = Map<Text, Int>()
  for _, parts in @sources {
    for run, _ in parts.runs { counts.increment(run) }
  }

  counts.map((name, count) => RunCount { name, count }).sorted_by(run => run.name[..])
}

// Returns a run's measurements, in order of compound. Its name is cleaned as when adding.
pub fn Phase.measurements_in(self, run: Str) -> List<Measurement> fails BlankName {
  claim fails == names.cleans_to_nothing(run)
  claim if succeeds { is_whole_run(self, names.as_cleaned(run), result) }

  @recorded_in(names.clean(run))
}

// What `measurements_in` returns, for a run whose name is already clean.
fn Phase.recorded_in(self, run: Str) -> List<Measurement> {
  claim is_whole_run(self, run, result)

  var found = List<Measurement>()
  for compound, parts in @sources {
    invariant every one in found {
      not _rest.has(one.compound) and @recorded(one.compound, run) == one.index
    }

    invariant every name, each in @sources {
      if not _rest.has(name) and each.runs.has(run) {
        found.count(one => one.compound == name) == 1
      }
    }

    if parts.runs.get(run) is some(index) { found.push(Measurement { compound, index }) }
  }

  found.sort_by(one => one.compound[..])
  found
}

// Returns an entry's measurements, in order of run, or none if there's no such entry. The name has
// to be exactly as a search gives it, since an earlier version may have saved it uncleaned.
pub fn Phase.measurements_of(self, compound: Str) -> Breakdown? {
  claim (result is none) == not @entries.has(compound)
  claim if result is some(found) { found.unlabelled == @unlabelled(compound) }

  parts = @sources.get(compound)
    else return Breakdown { labelled: [], unlabelled: some(try @entries.get(compound)) }

  labelled = parts.runs.map((run, index) => Labelled { run, index }).sorted_by(one => one.run[..])
  Breakdown { labelled, unlabelled: parts.unlabelled }
}

// Whether `found` has each of the run's measurements once, and nothing else, in order of compound.
pub spec fn is_whole_run(phase: Phase, run: Str, found: [Measurement]) -> Bool {
  (every one in found { phase.recorded(one.compound, run) == one.index })
    and (every compound: Text {
      phase.recorded(compound, run) is none or found.count(one => one.compound == compound) == 1
    })
    and every later in 0..found.size {
      every earlier in 0..later { found[earlier].compound <= found[later].compound }
    }
}

// Whether `now` is `was` without the compound's measurement in `run`, or if that's none, without
// its unlabelled ones. Phase's own claim says that the entry is what the others make it.
pub spec fn has_withdrawn(was: Phase, compound: Str, run: Str?, now: Phase) -> Bool {
  keeps_the_rest(was, compound, run, now)
    and if run is none {
      now.unlabelled(compound) is none
    } else {
      now.recorded(compound, run) is none
    }
}

// Whether `now` is `was` without any of the run's measurements.
pub spec fn has_withdrawn_run(was: Phase, run: Str, now: Phase) -> Bool {
  keeps_all_but_run(was, run, now) and every compound: Text { now.recorded(compound, run) is none }
}

spec fn keeps_all_but_run(was: Phase, run: Str, now: Phase) -> Bool {
  now.name == was.name
    and now.tolerance == was.tolerance
    and (every compound: Text { now.unlabelled(compound) == was.unlabelled(compound) })
    and every compound: Text {
      every other: Text {
        other == run or now.recorded(compound, other) == was.recorded(compound, other)
      }
    }
}

// Whether all that may differ is the compound's entry and its measurement in `run`, or if that's
// none, its unlabelled ones.
pub spec fn keeps_the_rest(was: Phase, compound: Str, run: Str?, now: Phase) -> Bool {
  now.name == was.name
    and now.tolerance == was.tolerance
    and (every other: Text {
      other == compound or now.entries.get(other) == was.entries.get(other)
    })
    and (every other: Text {
      (other == compound and run is none) or now.unlabelled(other) == was.unlabelled(other)
    })
    and every other: Text {
      every other_run: Text {
        (other == compound and run == other_run)
          or now.recorded(other, other_run) == was.recorded(other, other_run)
      }
    }
}

// Whether `now` is `was` with all of one compound's measurements under another name, beside any
// that were there. Phase's own claim says that the entry is what they make it.
pub spec fn has_renamed(was: Phase, from: Str, to: Str, now: Phase) -> Bool {
  now.name == was.name
    and now.tolerance == was.tolerance
    and not now.entries.has(from)
    and is_combined(was.unlabelled(from), was.unlabelled(to), now.unlabelled(to))
    and (every run: Text {
      now.recorded(to, run) == (was.recorded(from, run) else was.recorded(to, run))
        and now.recorded(to, run) == (was.recorded(to, run) else was.recorded(from, run))
    })
    and (every other: Text {
      other == from or other == to or now.entries.get(other) == was.entries.get(other)
    })
    and (every other: Text {
      other == from or other == to or now.unlabelled(other) == was.unlabelled(other)
    })
    and every other: Text {
      every run: Text {
        other == from or other == to or now.recorded(other, run) == was.recorded(other, run)
      }
    }
}

// Whether the run does have the two names at these indices, and they differ.
pub spec fn is_difference(was: Phase, from: Str, to: Str, reason: RunDiffers) -> Bool {
  was.recorded(from, reason.run) == reason.under_old_name
    and was.recorded(to, reason.run) == reason.under_new_name
    and reason.under_old_name != reason.under_new_name
}

// Whether the two entries are too far apart, and `reason` has their true spread, or else their
// counts or totals add up to more than 64 bits.
pub spec fn is_misfit(was: Phase, from: Str, to: Str, reason: Misfit) -> Bool {
  a = was.entries.get(from) else return false
  b = was.entries.get(to) else return false
  would_span = max(a.highest, b.highest).units - min(a.lowest, b.lowest).units
  from != to and match reason {
    :too_wide(spread, limit) =>
      spread.units == would_span and limit == was.tolerance and spread > limit
    :overflow => would_span <= was.tolerance.units
      and max(joined_count(was, from, to), joined_total(was, from, to)) > Int.max_value()
  }
}

// The count and the total of two entries together, with a run that's in both counted once.
pub spec fn joined_count(was: Phase, from: Str, to: Str) -> Int {
  (was.entries.get(to)?.count else 0)
    + (was.unlabelled(from)?.count else 0)
    + only_in(was.indices_by_run(from).entry_list(), was.indices_by_run(to)).size
}

pub spec fn joined_total(was: Phase, from: Str, to: Str) -> Int {
  (was.entries.get(to)?.total.units else 0)
    + (was.unlabelled(from)?.total.units else 0)
    + only_in(was.indices_by_run(from).entry_list(), was.indices_by_run(to)).sum(one => one.units)
}

// An entry only depends on the measurements that it has now, and not on their order or history.
pub proof fn same_measurements_same_entry(a: Phase, b: Phase, compound: Str) {
  require a.unlabelled(compound) == b.unlabelled(compound)
  require every run: Text { a.recorded(compound, run) == b.recorded(compound, run) }
  claim a.entries.get(compound) == b.entries.get(compound)

  // If either phase has the compound in a run, then so does the other.
  if a.sources.get(compound) is some(ours) {
    prove a.recorded(compound, ours.runs.key_at(0)) is not none
  }

  if b.sources.get(compound) is some(theirs) {
    prove b.recorded(compound, theirs.runs.key_at(0)) is not none
  }

  if a.sources.get(compound) is some(ours) and b.sources.get(compound) is some(theirs) {
    permutation_of_equal_maps(ours.runs, theirs.runs)
    order_is_ignored(
      a.entries.get(compound),
      b.entries.get(compound),
      ours.unlabelled,
      ours.runs.values(),
      theirs.runs.values(),
    )
  }
}
