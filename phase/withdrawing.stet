// Takes measurements out of a phase.

part of phase

// Takes out a compound's measurement in a run, and returns it, or none if there isn't one.
internal fn Phase.withdraw(edit self, compound: Str, run: Str) -> Measurement? {
  claim result?.index == (old self).recorded(compound, run)
  claim if result is some(taken) {
    taken.compound == compound and has_withdrawn(old self, compound, run, self)
  }

  index = try @recorded(compound, run)
  @remove(compound, run)
  Measurement { compound, index }
}

// Takes out a compound's unlabelled measurements, and returns them, or none if it hasn't any.
internal fn Phase.withdraw_unlabelled(edit self, compound: Str) -> Entry? {
  claim result == (old self).unlabelled(compound)
  claim result is none or has_withdrawn(old self, compound, none, self)

  taken = try @unlabelled(compound)
  @remove(compound, none)
  taken
}

// Whether `now` is `was` without the compound's measurement in `run`, or if that's none, without
// its unlabelled ones. Phase's own claim says that the entry is what the others make it.
pub spec fn has_withdrawn(was: Phase, compound: Str, run: Str?, now: Phase) -> Bool {
  keeps_the_rest(was, compound, run, now)
    and if run is none {
      now.unlabelled(compound) is none
    } else {
      now.recorded(compound, run) is none
    }
}

// Takes out all of a run's measurements, and returns them, or none if it hasn't any.
internal fn Phase.withdraw_run(edit self, run: Str) -> List<Measurement>? {
  claim is_whole_run(old self, run, result else [])
  claim if result is some(taken) { taken.size > 0 and has_withdrawn_run(old self, run, self) }

  taken = @recorded_in(run)
  if taken.is_empty() { return none }
  for at, measurement in taken {
    // Nothing else has been touched, and what the run still has is in the rest of the list.
    invariant keeps_all_but_run(old self, run, self)
    invariant every compound: Text {
      @recorded(compound, run) is none or any one in taken[at..] { one.compound == compound }
    }

    @remove(measurement.compound, run)
  }

  taken
}

// Whether `now` is `was` without any of the run's measurements.
pub spec fn has_withdrawn_run(was: Phase, run: Str, now: Phase) -> Bool {
  keeps_all_but_run(was, run, now) and every compound: Text { now.recorded(compound, run) is none }
}

spec fn keeps_all_but_run(was: Phase, run: Str, now: Phase) -> Bool {
  now.name == was.name
    and now.tolerance == was.tolerance
    and (every compound: Text { now.unlabelled(compound) == was.unlabelled(compound) })
    and every compound: Text {
      every other: Text {
        other == run or now.recorded(compound, other) == was.recorded(compound, other)
      }
    }
}

// Removes the compound's measurement in `run`, or if that's none, its unlabelled ones. The entry
// is made again from what's left, since a range can't be narrowed without its measurements.
fn Phase.remove(edit self, compound: Str, run: Str?) {
  claim has_withdrawn(old self, compound, run, self)

  var parts = @sources.swap_remove(compound)
    else Sources { unlabelled: @entries.get(compound), runs: Map() }

  if run is some(name) { parts.runs.swap_remove(name) } else { parts.unlabelled = none }

  // What's left is within the old entry's range, so it can't be too wide.
  spec low = @entries.get(compound)?.lowest.units else 0
  prove is_within(parts, low, low + @tolerance.units)
  remaining = parts.entry(@tolerance) catch _ { never }
  if remaining is some(entry) { @entries[compound] = entry } else { @entries.swap_remove(compound) }
  if parts.runs.size > 0 { @sources[compound] = parts }
}
