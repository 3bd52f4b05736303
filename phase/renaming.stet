// Moves a compound's measurements to another name.

part of phase

// Moves a compound's measurements to another name, and returns the entry that's then there. It's
// none if there's no such compound.
internal fn Phase.rename(edit self, from: Str, to: Str) -> Entry? fails RunDiffers | Misfit {
  claim if fails or from == to or not (old @entries).has(from) { identical(self, old self) }
  claim if from == to or not (old @entries).has(from) { succeeds and result == @entries.get(from) }
  claim if fails RunDiffers(e) { is_difference(old self, from, to, e) }
  claim if fails Misfit(reason) { is_misfit(old self, from, to, reason) }
  claim if succeeds and from != to and (old @entries).has(from) {
    result is some(joined) and @entries.get(to) == joined and has_renamed(old self, from, to, self)
  }

  entry = try @entries.get(from)
  if from == to { return entry }

  runs = join_runs(@indices_by_run(from), @indices_by_run(to))

  // The whole entries are compared first, so that a rejection gives their whole spread.
  if @entries.get(to) is some(other) { _ = joint_range(entry, other, @tolerance) }
  parts = Sources { unlabelled: combine(@unlabelled(from), @unlabelled(to), @tolerance), runs }

  // The parts fit the tolerance, so all that can still fail is two entries' count or total.
  spec low = min(entry.lowest, @entries.get(to)?.lowest else entry.lowest).units
  prove is_within(parts, low, low + @tolerance.units)
  prove parts.count() == joined_count(self, from, to)
    and parts.total() == joined_total(self, from, to)
  prove if not @entries.has(to) {
    parts.count() == entry.count and parts.total() == entry.total.units
  }

  joined = parts.entry(@tolerance) else never

  @entries.swap_remove(from)
  @sources.swap_remove(from)
  @entries[to] = joined
  if parts.runs.size > 0 { @sources[to] = parts }
  joined
}

// Whether `now` is `was` with all of one compound's measurements under another name, beside any
// that were there. Phase's own claim says that the entry is what they make it.
pub spec fn has_renamed(was: Phase, from: Str, to: Str, now: Phase) -> Bool {
  now.name == was.name
    and now.tolerance == was.tolerance
    and not now.entries.has(from)
    and is_combined(was.unlabelled(from), was.unlabelled(to), now.unlabelled(to))
    and (every run: Text {
      now.recorded(to, run) == (was.recorded(from, run) else was.recorded(to, run))
        and now.recorded(to, run) == (was.recorded(to, run) else was.recorded(from, run))
    })
    and (every other: Text {
      other == from or other == to or now.entries.get(other) == was.entries.get(other)
    })
    and (every other: Text {
      other == from or other == to or now.unlabelled(other) == was.unlabelled(other)
    })
    and every other: Text {
      every run: Text {
        other == from or other == to or now.recorded(other, run) == was.recorded(other, run)
      }
    }
}

// Whether the run does have the two names at these indices, and they differ.
pub spec fn is_difference(was: Phase, from: Str, to: Str, reason: RunDiffers) -> Bool {
  was.recorded(from, reason.run) == reason.under_old_name
    and was.recorded(to, reason.run) == reason.under_new_name
    and reason.under_old_name != reason.under_new_name
}

// Whether the two entries are too far apart, and `reason` has their true spread, or else their
// counts or totals add up to more than 64 bits.
pub spec fn is_misfit(was: Phase, from: Str, to: Str, reason: Misfit) -> Bool {
  a = was.entries.get(from) else return false
  b = was.entries.get(to) else return false
  would_span = max(a.highest, b.highest).units - min(a.lowest, b.lowest).units
  from != to and match reason {
    :too_wide(spread, limit) =>
      spread.units == would_span and limit == was.tolerance and spread > limit
    :overflow => would_span <= was.tolerance.units
      and max(joined_count(was, from, to), joined_total(was, from, to)) > Int.max_value()
  }
}

// The count and the total of two entries together, with a run that's in both counted once.
pub spec fn joined_count(was: Phase, from: Str, to: Str) -> Int {
  (was.entries.get(to)?.count else 0)
    + (was.unlabelled(from)?.count else 0)
    + only_in(was.indices_by_run(from).entry_list(), was.indices_by_run(to)).size
}

pub spec fn joined_total(was: Phase, from: Str, to: Str) -> Int {
  (was.entries.get(to)?.total.units else 0)
    + (was.unlabelled(from)?.total.units else 0)
    + only_in(was.indices_by_run(from).entry_list(), was.indices_by_run(to)).sum(one => one.units)
}
