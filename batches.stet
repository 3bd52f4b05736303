// Adds a batch of measurements to a phase that's in memory.

import ./entry { Entry }
import ./names { BlankName }
import ./phase { Measurement, Outcome, Phase, is_outcome }
import ./units { Index }

// Adds measurements to the phase in order, and returns what became of each. `run` is already clean.
pub fn add_all(edit current: Phase, batch: [Measurement], run: Str?) -> List<Outcome>
    fails BlankName {
  claim fails == has_blank_name(batch)
  claim if succeeds {
    are_outcomes(old current, batch, run, result)
      and has_merged_all(old current, batch, run, result, current)
  }

  var outcomes = List<Outcome>()
  for at, measurement in batch {
    // The outcomes and the phase are right for the part of the batch that's done.
    invariant are_outcomes(old current, batch[..at], run, outcomes)
    invariant has_merged_all(old current, batch[..at], run, outcomes, current)

    outcomes.push(current.add(names.clean(measurement.compound), measurement.index, run))
  }

  outcomes
}

pub spec fn has_blank_name(batch: [Measurement]) -> Bool {
  any measurement in batch { names.cleans_to_nothing(measurement.compound) }
}

// Whether each measurement has the right outcome for the entry and run that those before it left.
pub spec fn are_outcomes(was: Phase, batch: [Measurement], run: Str?, outcomes: [Outcome]) -> Bool {
  outcomes.size == batch.size and every at in 0..batch.size {
    compound = names.as_cleaned(batch[at].compound)
    before = entry_after(was, batch[..at], outcomes[..at], compound)
    recorded = recorded_after(was, batch[..at], run, outcomes[..at], compound)
    is_outcome(before, recorded, batch[at].index, was.tolerance, outcomes[at])
  }
}

// Whether `now` is `was` with the measurements that the batch merged, and with nothing else
// changed.
pub spec fn has_merged_all(
  was: Phase,
  batch: [Measurement],
  run: Str?,
  outcomes: [Outcome],
  now: Phase,
) -> Bool {
  now.name == was.name
    and now.tolerance == was.tolerance
    and (every compound: Text {
      now.entries.get(compound) == entry_after(was, batch, outcomes, compound)
    })
    and (every compound: Text {
      now.recorded(compound, run) == recorded_after(was, batch, run, outcomes, compound)
    })
    and (every compound: Text {
      run is none or now.unlabelled(compound) == was.unlabelled(compound)
    })
    and every compound: Text {
      every other: Text {
        run == other or now.recorded(compound, other) == was.recorded(compound, other)
      }
    }
}

// The entry in the compound's last `:merged` outcome, or else the one that it had in `was`.
spec fn entry_after(
  was: Phase,
  batch: [Measurement],
  outcomes: [Outcome],
  compound: Str,
) -> Entry? {
  if batch.size == 0 or outcomes.size != batch.size { return was.entries.get(compound) }
  end = batch.size - 1
  if outcomes[end] is :merged(merged) and names.as_cleaned(batch[end].compound) == compound {
    return merged
  }

  entry_after(was, batch[..end], outcomes[..end], compound)
}

// The index of the compound's `:merged` measurement, or else the one that the run had in `was`.
spec fn recorded_after(
  was: Phase,
  batch: [Measurement],
  run: Str?,
  outcomes: [Outcome],
  compound: Str,
) -> Index? {
  if run is none { return none }
  if batch.size == 0 or outcomes.size != batch.size { return was.recorded(compound, run) }
  end = batch.size - 1
  if outcomes[end] is :merged(_) and names.as_cleaned(batch[end].compound) == compound {
    return batch[end].index
  }

  recorded_after(was, batch[..end], run, outcomes[..end], compound)
}
