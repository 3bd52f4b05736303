// The entries of one stationary phase.

import json { Json }
import ./entry {
  Entry, Measurement, Misfit, combine, is_combined, is_merged, is_reason, merge, must_reject,
  joint_range,
}
import ./names { BlankName }
import ./rejection { Rejection, misfit_in, rejection_for }
import ./sources { RunDiffers, Sources, adds_up, is_within, join_runs, only_in, order_is_ignored }
import ./units { Index, Width }

// `entries` has each compound's entry, by the compound's name. `sources` only has the compounds
// that are in some run, so the other entries' measurements are all unlabelled.
pub type Phase {
  pub readonly name: Text,
  pub readonly tolerance: Width,
  pub readonly entries: Map<Text, Entry>,
  sources: Map<Text, Sources> = Map(),
}
  claim every _, entry in @entries { entry.highest.units - entry.lowest.units <= @tolerance.units }
  claim every compound, parts in @sources {
    parts.runs.size > 0 and adds_up(@entries.get(compound), parts.unlabelled, parts.runs.values())
  }

// A phase with no runs is saved as earlier versions saved it. They refuse a file that has
// `sources`, and so can't save over it.
pub Phase is Json {
  is_saved = true
  omits_defaults = true
}

// What became of one measurement in a batch. It's `already_recorded` if its run has the compound at
// the same index, and then the entry is unchanged.
pub type Outcome = merged(Entry) | rejected(Rejection) | already_recorded(Entry)

// An entry that a search found. `distance` is how far its index is from the measured one.
pub data Candidate {
  compound: Text,
  distance: Width,
  index: Index,
  spread: Width,
  lowest: Index,
  highest: Index,
  count: Int,
}

// A run, and how many measurements it has on the phase.
pub data RunCount { name: Text, count: Int }

// One of an entry's measurements that has a run.
pub data Labelled { run: Text, index: Index }

// An entry's measurements. Those with no run are given as the entry that they'd make by themselves.
pub data Breakdown { labelled: List<Labelled>, unlabelled: Entry? }

internal fn Phase.new(name: Str, tolerance: Width) -> Phase {
  claim result.name == name and result.tolerance == tolerance and result.entries.size == 0

  Phase { name, tolerance, entries: Map() }
}

// The index that a run has for a compound.
internal fn Phase.recorded(self, compound: Str, run: Str?) -> Index? {
  (try @sources.get(compound)).runs.get(try run)
}

// The entry that a compound's unlabelled measurements would make by themselves.
internal fn Phase.unlabelled(self, compound: Str) -> Entry? {
  if @sources.get(compound) is some(parts) { parts.unlabelled } else { @entries.get(compound) }
}

// Merges a measurement into the compound's entry, unless its run already has the compound or the
// entry can't take it.
internal fn Phase.add(edit self, compound: Str, measured: Index, run: Str? = none) -> Outcome {
  spec was = old self
  claim is_outcome(
    was.entries.get(compound),
    was.recorded(compound, run),
    measured,
    was.tolerance,
    result,
  )
  claim if result is :merged(after) {
    @entries.get(compound) == after and has_merged(was, compound, measured, run, self)
  } else {
    identical(self, was)
  }

  if @recorded(compound, run) is some(recorded) {
    if recorded != measured { return :rejected(:index_differs(recorded)) }
    return :already_recorded(@entries[compound])
  }

  before = @entries.get(compound)
  merged = merge(before, measured, @tolerance) catch misfit {
    return :rejected(rejection_for(misfit))
  }

  if run is some(name) {
    edit parts = @sources.get_or_insert(compound, Sources { unlabelled: before, runs: Map() })
    parts.runs[name] = measured
  } else if edit @sources.get(compound) is some(parts) {
    // This can't fail, since the whole entry had room for it.
    parts.unlabelled = merge(parts.unlabelled, measured, @tolerance) catch _ { never }
  }

  @entries[compound] = merged
  :merged(merged)
}

// Whether `outcome` is what has to become of a measurement that meets the entry `before`, when its
// run has `recorded` for the compound.
pub spec fn is_outcome(
  before: Entry?,
  recorded: Index?,
  measured: Index,
  tolerance: Width,
  outcome: Outcome,
) -> Bool {
  match outcome {
    :merged(after) => recorded is none
      and not must_reject(before, measured, tolerance)
      and is_merged(before, measured, after)
    :already_recorded(after) => recorded == measured and before == after
    :rejected(:index_differs(index)) => recorded == index and index != measured
    :rejected(reason) => recorded is none
      and misfit_in(reason) is some(misfit)
      and is_reason(before, measured, tolerance, misfit)
  }
}

// Takes out a compound's measurement in a run, and returns it, or none if there isn't one.
internal fn Phase.withdraw(edit self, compound: Str, run: Str) -> Measurement? {
  claim result?.index == (old self).recorded(compound, run)
  claim if result is some(taken) {
    taken.compound == compound and has_withdrawn(old self, compound, run, self)
  }

  index = try @recorded(compound, run)
  @remove(compound, run)
  Measurement { compound, index }
}

// Takes out all of a run's measurements, and returns them, or none if it hasn't any.
internal fn Phase.withdraw_run(edit self, run: Str) -> List<Measurement>? {
  claim is_whole_run(old self, run, result else [])
  claim if result is some(taken) { taken.size > 0 and has_withdrawn_run(old self, run, self) }

  taken = @listing(run)
  if taken.is_empty() { return none }
  for at, measurement in taken {
    // Nothing else has been touched, and what the run still has is in the rest of the list.
    invariant keeps_all_but_run(old self, run, self)
    invariant every compound: Text {
      @recorded(compound, run) is none or any one in taken[at..] { one.compound == compound }
    }

    @remove(measurement.compound, run)
  }

  taken
}

// Takes out a compound's unlabelled measurements, and returns them, or none if it hasn't any.
internal fn Phase.withdraw_unlabelled(edit self, compound: Str) -> Entry? {
  claim result == (old self).unlabelled(compound)
  claim result is none or has_withdrawn(old self, compound, none, self)

  taken = try @unlabelled(compound)
  @remove(compound, none)
  taken
}

// Removes the compound's measurement in `run`, or if that's none, its unlabelled ones. The entry
// is made again from what's left, since a range can't be narrowed without its measurements.
fn Phase.remove(edit self, compound: Str, run: Str?) {
  claim has_withdrawn(old self, compound, run, self)

  var parts = @sources.swap_remove(compound)
    else Sources { unlabelled: @entries.get(compound), runs: Map() }

  if run is some(name) { parts.runs.swap_remove(name) } else { parts.unlabelled = none }

  // What's left is within the old entry's range, so it can't be too wide.
  spec low = @entries.get(compound)?.lowest.units else 0
  prove is_within(parts, low, low + @tolerance.units)
  remaining = parts.entry(@tolerance) catch _ { never }
  if remaining is some(entry) { @entries[compound] = entry } else { @entries.swap_remove(compound) }
  if parts.runs.size > 0 { @sources[compound] = parts }
}

// Moves a compound's measurements to another name, and returns the entry that's then there. It's
// none if there's no such compound.
internal fn Phase.rename(edit self, from: Str, to: Str) -> Entry? fails RunDiffers | Misfit {
  claim if fails or from == to or not (old @entries).has(from) { identical(self, old self) }
  claim if from == to or not (old @entries).has(from) { succeeds and result == @entries.get(from) }
  claim if fails RunDiffers(e) { is_difference(old self, from, to, e) }
  claim if fails Misfit(reason) { is_misfit(old self, from, to, reason) }
  claim if succeeds and from != to and (old @entries).has(from) {
    result is some(joined) and @entries.get(to) == joined and has_renamed(old self, from, to, self)
  }

  entry = try @entries.get(from)
  if from == to { return entry }

  runs = join_runs(@runs_of(from), @runs_of(to))

  // The whole entries are compared first, so that a rejection gives their whole spread.
  if @entries.get(to) is some(other) { _ = joint_range(entry, other, @tolerance) }
  parts = Sources { unlabelled: combine(@unlabelled(from), @unlabelled(to), @tolerance), runs }

  // The parts fit the tolerance, so all that can still fail is two entries' count or total.
  spec low = min(entry.lowest, @entries.get(to)?.lowest else entry.lowest).units
  prove is_within(parts, low, low + @tolerance.units)
  prove parts.count() == joined_count(self, from, to)
    and parts.total() == joined_total(self, from, to)
  prove if not @entries.has(to) {
    parts.count() == entry.count and parts.total() == entry.total.units
  }

  joined = parts.entry(@tolerance) else never

  @entries.swap_remove(from)
  @sources.swap_remove(from)
  @entries[to] = joined
  if parts.runs.size > 0 { @sources[to] = parts }
  joined
}

fn Phase.runs_of(self, compound: Str) -> Map<Text, Index> {
  @sources.get(compound)?.runs else Map()
}

// Returns the entries whose index is at most `window` from `measured`, closest first. Those at the
// same distance are in order of name.
pub fn Phase.search(self, measured: Index, window: Width) -> List<Candidate> {
  claim is_search_result(self, measured, window, result)

  var found = List<Candidate>()
  for compound, entry in @entries {
    invariant every candidate in found {
      not _rest.has(candidate.compound) and is_match(self, measured, window, candidate)
    }

    invariant every name, each in @entries {
      if not _rest.has(name) and is_in_window(each, measured, window) {
        times_listed(found, name) == 1
      }
    }

    candidate = Candidate.of(compound, entry, measured)
    if candidate.distance <= window { found.push(candidate) }
  }

  found.sort_by(candidate => (candidate.distance, candidate.compound[..]))
  found
}

fn Candidate.of(compound: Str, entry: Entry, measured: Index) -> Candidate {
  claim result.compound == compound and describes(result, entry, measured)

  index = entry.index()
  Candidate {
    compound,
    distance: max(index, measured) - min(index, measured),
    index,
    spread: entry.spread(),
    lowest: entry.lowest,
    highest: entry.highest,
    count: entry.count,
  }
}

// Returns the runs that have a measurement, in order of name.
pub fn Phase.runs(self) -> List<RunCount> {
  var counts = Map<Text, Int>()
  for _, parts in @sources {
    for run, _ in parts.runs { counts.increment(run) }
  }

  counts.map((name, count) => RunCount { name, count }).sorted_by(run => run.name[..])
}

// Returns a run's measurements, in order of compound. Its name is cleaned as when adding.
pub fn Phase.measurements_in(self, run: Str) -> List<Measurement> fails BlankName {
  claim fails == names.cleans_to_nothing(run)
  claim if succeeds { is_whole_run(self, names.as_cleaned(run), result) }

  @listing(names.clean(run))
}

fn Phase.listing(self, run: Str) -> List<Measurement> {
  claim is_whole_run(self, run, result)

  var found = List<Measurement>()
  for compound, parts in @sources {
    invariant every one in found {
      not _rest.has(one.compound) and @recorded(one.compound, run) == one.index
    }

    invariant every name, each in @sources {
      if not _rest.has(name) and each.runs.has(run) {
        found.count(one => one.compound == name) == 1
      }
    }

    if parts.runs.get(run) is some(index) { found.push(Measurement { compound, index }) }
  }

  found.sort_by(one => one.compound[..])
  found
}

// Returns an entry's measurements, in order of run, or none if there's no such entry. The name has
// to be exactly as a search gives it, since an earlier version may have saved it uncleaned.
pub fn Phase.measurements_of(self, compound: Str) -> Breakdown? {
  claim (result is none) == not @entries.has(compound)
  claim if result is some(found) { found.unlabelled == @unlabelled(compound) }

  parts = @sources.get(compound)
    else return Breakdown { labelled: [], unlabelled: some(try @entries.get(compound)) }

  labelled = parts.runs.map((run, index) => Labelled { run, index }).sorted_by(one => one.run[..])
  Breakdown { labelled, unlabelled: parts.unlabelled }
}

// Whether `found` has each of the run's measurements once, and nothing else, in order of compound.
pub spec fn is_whole_run(phase: Phase, run: Str, found: [Measurement]) -> Bool {
  (every one in found { phase.recorded(one.compound, run) == one.index })
    and (every compound: Text {
      phase.recorded(compound, run) is none or found.count(one => one.compound == compound) == 1
    })
    and every later in 0..found.size {
      every earlier in 0..later { found[earlier].compound <= found[later].compound }
    }
}

// Whether the run has the compound at another index, or else lacks it and the entry can't take it.
pub spec fn must_refuse(was: Phase, compound: Str, measured: Index, run: Str?) -> Bool {
  if was.recorded(compound, run) is some(recorded) { return recorded != measured }
  must_reject(was.entries.get(compound), measured, was.tolerance)
}

// Whether the measurement has to be refused, and `reason` says why, with the true numbers.
pub spec fn is_refusal(
  was: Phase,
  compound: Str,
  measured: Index,
  run: Str?,
  reason: Rejection,
) -> Bool {
  if was.recorded(compound, run) is some(recorded) {
    return recorded != measured and reason == :index_differs(recorded)
  }

  misfit_in(reason) is some(misfit)
    and is_reason(was.entries.get(compound), measured, was.tolerance, misfit)
}

// Whether `now` is `was` with this measurement merged in and kept under its run, or with the
// unlabelled ones, and with nothing else changed.
pub spec fn has_merged(was: Phase, compound: Str, measured: Index, run: Str?, now: Phase) -> Bool {
  now.entries.get(compound) is some(entry)
    and is_merged(was.entries.get(compound), measured, entry)
    and keeps_the_rest(was, compound, run, now)
    and if run is none {
      now.unlabelled(compound) is some(part) and is_merged(was.unlabelled(compound), measured, part)
    } else {
      now.recorded(compound, run) == measured
    }
}

// Whether `now` is `was` without the compound's measurement in `run`, or if that's none, without
// its unlabelled ones. Phase's own claim says that the entry is what the others make it.
pub spec fn has_withdrawn(was: Phase, compound: Str, run: Str?, now: Phase) -> Bool {
  keeps_the_rest(was, compound, run, now)
    and if run is none {
      now.unlabelled(compound) is none
    } else {
      now.recorded(compound, run) is none
    }
}

// Whether `now` is `was` without any of the run's measurements.
pub spec fn has_withdrawn_run(was: Phase, run: Str, now: Phase) -> Bool {
  keeps_all_but_run(was, run, now) and every compound: Text { now.recorded(compound, run) is none }
}

spec fn keeps_all_but_run(was: Phase, run: Str, now: Phase) -> Bool {
  now.name == was.name
    and now.tolerance == was.tolerance
    and (every compound: Text { now.unlabelled(compound) == was.unlabelled(compound) })
    and every compound: Text {
      every other: Text {
        other == run or now.recorded(compound, other) == was.recorded(compound, other)
      }
    }
}

// Whether all that may differ is the compound's entry and its measurement in `run`, or if that's
// none, its unlabelled ones.
pub spec fn keeps_the_rest(was: Phase, compound: Str, run: Str?, now: Phase) -> Bool {
  now.name == was.name
    and now.tolerance == was.tolerance
    and (every other: Text {
      other == compound or now.entries.get(other) == was.entries.get(other)
    })
    and (every other: Text {
      (other == compound and run is none) or now.unlabelled(other) == was.unlabelled(other)
    })
    and every other: Text {
      every other_run: Text {
        (other == compound and run == other_run)
          or now.recorded(other, other_run) == was.recorded(other, other_run)
      }
    }
}

// Whether `now` is `was` with all of one compound's measurements under another name, beside any
// that were there. Phase's own claim says that the entry is what they make it.
pub spec fn has_renamed(was: Phase, from: Str, to: Str, now: Phase) -> Bool {
  now.name == was.name
    and now.tolerance == was.tolerance
    and not now.entries.has(from)
    and is_combined(was.unlabelled(from), was.unlabelled(to), now.unlabelled(to))
    and (every run: Text {
      now.recorded(to, run) == (was.recorded(from, run) else was.recorded(to, run))
        and now.recorded(to, run) == (was.recorded(to, run) else was.recorded(from, run))
    })
    and (every other: Text {
      other == from or other == to or now.entries.get(other) == was.entries.get(other)
    })
    and (every other: Text {
      other == from or other == to or now.unlabelled(other) == was.unlabelled(other)
    })
    and every other: Text {
      every run: Text {
        other == from or other == to or now.recorded(other, run) == was.recorded(other, run)
      }
    }
}

// Whether the run does have the two names at these indices, and they differ.
pub spec fn is_difference(was: Phase, from: Str, to: Str, reason: RunDiffers) -> Bool {
  was.recorded(from, reason.run) == reason.under_old_name
    and was.recorded(to, reason.run) == reason.under_new_name
    and reason.under_old_name != reason.under_new_name
}

// Whether the two entries are too far apart, and `reason` has their true spread, or else their
// counts or totals add up to more than 64 bits.
pub spec fn is_misfit(was: Phase, from: Str, to: Str, reason: Misfit) -> Bool {
  a = was.entries.get(from) else return false
  b = was.entries.get(to) else return false
  would_span = max(a.highest, b.highest).units - min(a.lowest, b.lowest).units
  from != to and match reason {
    :too_wide(spread, limit) =>
      spread.units == would_span and limit == was.tolerance and spread > limit
    :overflow => would_span <= was.tolerance.units
      and max(joined_count(was, from, to), joined_total(was, from, to)) > Int.max_value()
  }
}

// The count and the total of two entries together, with a run that's in both counted once.
pub spec fn joined_count(was: Phase, from: Str, to: Str) -> Int {
  (was.entries.get(to)?.count else 0)
    + (was.unlabelled(from)?.count else 0)
    + only_in(was.runs_of(from).entry_list(), was.runs_of(to)).size
}

pub spec fn joined_total(was: Phase, from: Str, to: Str) -> Int {
  (was.entries.get(to)?.total.units else 0)
    + (was.unlabelled(from)?.total.units else 0)
    + only_in(was.runs_of(from).entry_list(), was.runs_of(to)).sum(one => one.units)
}

// Whether `found` has each entry in the window once, and nothing else, closest first.
pub spec fn is_search_result(
  phase: Phase,
  measured: Index,
  window: Width,
  found: [Candidate],
) -> Bool {
  (every candidate in found { is_match(phase, measured, window, candidate) })
    and (every compound, entry in phase.entries {
      if is_in_window(entry, measured, window) { times_listed(found, compound) == 1 }
    })
    and every later in 0..found.size {
      every earlier in 0..later { is_in_order(found[earlier], found[later]) }
    }
}

spec fn is_in_order(earlier: Candidate, later: Candidate) -> Bool {
  earlier.distance < later.distance
    or (earlier.distance == later.distance and earlier.compound <= later.compound)
}

spec fn is_match(phase: Phase, measured: Index, window: Width, candidate: Candidate) -> Bool {
  phase.entries.get(candidate.compound) is some(entry)
    and is_in_window(entry, measured, window)
    and describes(candidate, entry, measured)
}

spec fn times_listed(found: [Candidate], compound: Str) -> Int {
  found.count(candidate => candidate.compound == compound)
}

spec fn is_in_window(entry: Entry, measured: Index, window: Width) -> Bool {
  measured.units - window.units <= entry.index().units <= measured.units + window.units
}

spec fn describes(candidate: Candidate, entry: Entry, measured: Index) -> Bool {
  candidate.index == entry.index()
    and candidate.distance.units == (entry.index().units - measured.units).abs()
    and candidate.spread.units == entry.highest.units - entry.lowest.units
    and candidate.lowest == entry.lowest
    and candidate.highest == entry.highest
    and candidate.count == entry.count
}

// An entry only depends on the measurements that it has now, and not on their order or history.
pub proof fn same_measurements_same_entry(a: Phase, b: Phase, compound: Str) {
  require a.unlabelled(compound) == b.unlabelled(compound)
  require every run: Text { a.recorded(compound, run) == b.recorded(compound, run) }
  claim a.entries.get(compound) == b.entries.get(compound)

  // If either phase has the compound in a run, then so does the other.
  if a.sources.get(compound) is some(ours) {
    prove a.recorded(compound, ours.runs.key_at(0)) is not none
  }

  if b.sources.get(compound) is some(theirs) {
    prove b.recorded(compound, theirs.runs.key_at(0)) is not none
  }

  if a.sources.get(compound) is some(ours) and b.sources.get(compound) is some(theirs) {
    permutation_of_equal_maps(ours.runs, theirs.runs)
    order_is_ignored(
      a.entries.get(compound),
      b.entries.get(compound),
      ours.unlabelled,
      ours.runs.values(),
      theirs.runs.values(),
    )
  }
}
