// Merges a compound's repeat measurements on one phase.

import json { Json }
import ./units { Index, IndexUnits, Width }

// The exact total is kept in place of the mean, so that rounding errors don't build up and the
// order of the measurements doesn't matter.
pub type Entry {
  pub readonly count: Int,
  pub readonly lowest: Index,
  pub readonly highest: Index,
  pub readonly total: IndexUnits,
}
  claim @count >= 1 and @lowest <= @highest
  claim @count * @lowest.units <= @total.units <= @count * @highest.units

pub Entry is Json

// Why measurements can't be one entry: it would have this spread, which is over the tolerance, or
// its count or total wouldn't fit in 64 bits. A caller is given it as a Rejection.
pub type Misfit = too_wide(spread: Width, tolerance: Width) | overflow

// The mean of the accepted measurements, to the nearest hundredth.
pub fn Entry.index(self) -> Index {
  claim @lowest <= result <= @highest
  claim -@count <= 2 * (result.units * @count - @total.units) <= @count
  claim if 2 * (result.units * @count - @total.units).abs() == @count { result.units % 2 == 0 }

  @total.div(@count, :half_even)
}

pub fn Entry.spread(self) -> Width {
  claim result.units == @highest.units - @lowest.units

  @highest - @lowest
}

// Returns the entry with one more measurement. `before` is none for a compound's first.
pub fn merge(before: Entry?, measured: Index, tolerance: Width) -> Entry fails Misfit {
  claim fails == must_reject(before, measured, tolerance)
  claim if fails Misfit(reason) { is_reason(before, measured, tolerance, reason) }
  claim if succeeds {
    is_merged(before, measured, result) and result.spread() <= tolerance
  }

  alone = Entry { count: 1, lowest: measured, highest: measured, total: measured }
  if before is some(entry) { join(entry, alone, tolerance) } else { alone }
}

// Returns the entry that has the measurements of both, or none if neither has any.
pub fn combine(a: Entry?, b: Entry?, tolerance: Width) -> Entry? fails Misfit {
  claim if succeeds { is_combined(a, b, result) }

  ours = a else return b
  theirs = b else return a
  join(ours, theirs, tolerance)
}

fn join(a: Entry, b: Entry, tolerance: Width) -> Entry fails Misfit {
  (lowest, highest) = joint_range(a, b, tolerance)
  count = a.count.checked_add(b.count) else fail :overflow
  total = a.total.checked_add(b.total) else fail :overflow
  Entry { count, lowest, highest, total }
}

// Returns the lowest and the highest of two entries together, if that's within the tolerance.
pub fn joint_range(a: Entry, b: Entry, tolerance: Width) -> (Index, Index) fails Misfit {
  lowest = min(a.lowest, b.lowest)
  highest = max(a.highest, b.highest)
  if highest - lowest > tolerance { fail :too_wide(highest - lowest, tolerance) }
  (lowest, highest)
}

// Whether the measurement is too far from one that was accepted, or the entry has no room for it.
pub spec fn must_reject(before: Entry?, measured: Index, tolerance: Width) -> Bool {
  entry = before else return false
  measured.units > entry.lowest.units + tolerance.units
    or measured.units < entry.highest.units - tolerance.units
    or entry.highest.units - entry.lowest.units > tolerance.units
    or entry.count == Int.max_value()
    or entry.total.units + measured.units > Int.max_value()
}

// Whether the measurement has to be rejected, and `reason` says why, with the true numbers.
pub spec fn is_reason(before: Entry?, measured: Index, tolerance: Width, reason: Misfit) -> Bool {
  entry = before else return false
  would_span = max(entry.highest, measured).units - min(entry.lowest, measured).units
  must_reject(before, measured, tolerance) and match reason {
    :too_wide(spread, limit) => spread.units == would_span and limit == tolerance and spread > limit
    :overflow => would_span <= tolerance.units
  }
}

// Whether `after` stands for all the measurements in `before`, and `measured` too.
pub spec fn is_merged(before: Entry?, measured: Index, after: Entry) -> Bool {
  if before is some(entry) {
    after.count == entry.count + 1
      and after.total.units == entry.total.units + measured.units
      and after.lowest == min(entry.lowest, measured)
      and after.highest == max(entry.highest, measured)
  } else {
    after.count == 1
      and after.total == measured
      and after.lowest == measured
      and after.highest == measured
  }
}

// Whether `whole` stands for all the measurements in `a` and in `b`.
pub spec fn is_combined(a: Entry?, b: Entry?, whole: Entry?) -> Bool {
  ours = a else return whole == b
  theirs = b else return whole == a
  whole is some(both)
    and both.count == ours.count + theirs.count
    and both.total.units == ours.total.units + theirs.total.units
    and both.lowest == min(ours.lowest, theirs.lowest)
    and both.highest == max(ours.highest, theirs.highest)
}
