// Adds a measurement to a phase.

part of phase

// What became of one measurement in a batch. It's `already_recorded` if its run has the compound at
// the same index, and then the entry is unchanged.
pub type Outcome = merged(Entry) | rejected(Rejection) | already_recorded(Entry)

// Merges a measurement into the compound's entry, unless its run already has the compound or the
// entry can't take it.
internal fn Phase.add(edit self, compound: Str, measured: Index, run: Str? = none) -> Outcome {
  spec was = old self
  claim is_outcome(
    was.entries.get(compound),
    was.recorded(compound, run),
    measured,
    was.tolerance,
    result,
  )
  claim if result is :merged(after) {
    @entries.get(compound) == after and has_merged(was, compound, measured, run, self)
  } else {
    identical(self, was)
  }

  if @recorded(compound, run) is some(recorded) {
    if recorded != measured { return :rejected(:index_differs(recorded)) }
    return :already_recorded(@entries[compound])
  }

  before = @entries.get(compound)
  merged = merge(before, measured, @tolerance) catch misfit {
    return :rejected(rejection_for(misfit))
  }

  if run is some(name) {
    edit parts = @sources.get_or_insert(compound, Sources { unlabelled: before, runs: Map() })
    parts.runs[name] = measured
  } else if edit @sources.get(compound) is some(parts) {
    // This can't fail, since the whole entry had room for it.
    parts.unlabelled = merge(parts.unlabelled, measured, @tolerance) catch _ { never }
  }

  @entries[compound] = merged
  :merged(merged)
}

// Whether `outcome` is what has to become of a measurement that meets the entry `before`, when its
// run has `recorded` for the compound.
pub spec fn is_outcome(
  before: Entry?,
  recorded: Index?,
  measured: Index,
  tolerance: Width,
  outcome: Outcome,
) -> Bool {
  match outcome {
    :merged(after) => recorded is none
      and not must_reject(before, measured, tolerance)
      and is_merged(before, measured, after)
    :already_recorded(after) => recorded == measured and before == after
    :rejected(:index_differs(index)) => recorded == index and index != measured
    :rejected(reason) => recorded is none
      and misfit_in(reason) is some(misfit)
      and is_reason(before, measured, tolerance, misfit)
  }
}

// Whether the run has the compound at another index, or else lacks it and the entry can't take it.
pub spec fn must_refuse(was: Phase, compound: Str, measured: Index, run: Str?) -> Bool {
  if was.recorded(compound, run) is some(recorded) { return recorded != measured }
  must_reject(was.entries.get(compound), measured, was.tolerance)
}

// Whether the measurement has to be refused, and `reason` says why, with the true numbers.
pub spec fn is_refusal(
  was: Phase,
  compound: Str,
  measured: Index,
  run: Str?,
  reason: Rejection,
) -> Bool {
  if was.recorded(compound, run) is some(recorded) {
    return recorded != measured and reason == :index_differs(recorded)
  }

  misfit_in(reason) is some(misfit)
    and is_reason(was.entries.get(compound), measured, was.tolerance, misfit)
}

// Whether `now` is `was` with this measurement merged in and kept under its run, or with the
// unlabelled ones, and with nothing else changed.
pub spec fn has_merged(was: Phase, compound: Str, measured: Index, run: Str?, now: Phase) -> Bool {
  now.entries.get(compound) is some(entry)
    and is_merged(was.entries.get(compound), measured, entry)
    and keeps_the_rest(was, compound, run, now)
    and if run is none {
      now.unlabelled(compound) is some(part) and is_merged(was.unlabelled(compound), measured, part)
    } else {
      now.recorded(compound, run) == measured
    }
}
