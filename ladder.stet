// Converts retention times into indices, by a ladder of n-alkanes.

import ./units { Index, IndexUnits, Time }

pub type Carbons = u16 where 1 <= it
pub data Alkane { carbons: Carbons, time: Time }

// The alkanes are lightest first, and none is skipped unless the ladder's maker allowed gaps.
pub type Ladder { pub readonly alkanes: List<Alkane> }
  claim is_ladder(@alkanes)

// Why some alkanes can't be a ladder. `missing_alkane` has the carbons of the lightest they lack.
pub type BadLadder =
  | too_few_alkanes
  | negative_time(Alkane)
  | repeated(Carbons)
  | out_of_order(lighter: Alkane, heavier: Alkane)
  | missing_alkane(Carbons)

pub BadLadder is Shown {
  fn text(self) -> Text {
    match self {
      :too_few_alkanes => "a ladder needs at least two alkanes"
      :negative_time(alkane) => "C{alkane.carbons} has a negative time"
      :repeated(carbons) => "C{carbons} is in the ladder twice"
      :out_of_order(lighter, heavier) => "C{heavier.carbons} has to elute after C{lighter.carbons}"
      :missing_alkane(carbons) => "C{carbons} is missing from the ladder"
    }
  }
}

// A peak eluted before the ladder's first alkane or after its last.
pub data OutsideLadder { time: Time, first: Alkane, last: Alkane }

pub OutsideLadder is Shown {
  fn text(self) -> Text {
    "the peak at {@time.text().without_trailing_zeros()} is outside the ladder"
      + " of C{@first.carbons} to C{@last.carbons}"
  }
}

// Makes a ladder from a list of alkanes in any order. It needs every alkane from its lightest to
// its heaviest, unless `allow_gaps` is set, as for a ladder of the even ones.
//
// The list has nothing to do with a measurement's run. It's called `run` because a caller may pass
// it by that label.
pub fn Ladder.new(run: [Alkane], allow_gaps: Bool = false) -> Ladder fails BadLadder {
  spec sorted = run.sorted_by(alkane => alkane.carbons)
  claim if succeeds { is_permutation(result.alkanes, run) }
  claim if succeeds { allow_gaps or has_no_gaps(result.alkanes) }
  claim if is_ladder(sorted) and (allow_gaps or has_no_gaps(sorted)) { succeeds }

  // A gap is the reason exactly when it's the list's only fault.
  claim (fails :missing_alkane(_))
    == (is_ladder(sorted) and not allow_gaps and not has_no_gaps(sorted))
  claim if fails :missing_alkane(carbons) { is_lightest_missing(sorted, carbons) }

  alkanes = run.sorted_by(alkane => alkane.carbons)
  if alkanes.size < 2 { fail :too_few_alkanes }
  if alkanes[0].time < 0 { fail :negative_time(alkanes[0]) }

  for at in 1..alkanes.size {
    lighter = alkanes[at - 1]
    heavier = alkanes[at]
    if lighter.carbons == heavier.carbons { fail :repeated(heavier.carbons) }
    if lighter.time >= heavier.time { fail :out_of_order(lighter, heavier) }
  }

  // This comes last, so that any other fault is reported whether or not gaps are allowed.
  if not allow_gaps and lightest_missing(alkanes) is some(carbons) { fail :missing_alkane(carbons) }

  Ladder { alkanes }
}

fn lightest_missing(alkanes: [Alkane]) -> Carbons? {
  proved require is_ladder(alkanes)
  claim (result is none) == has_no_gaps(alkanes)
  claim if result is some(carbons) { is_lightest_missing(alkanes, carbons) }

  for at in 1..alkanes.size {
    next = alkanes[at - 1].carbons + 1
    if next < alkanes[at].carbons { return next }
  }

  none
}

// Returns the index of the peak at `time`, by linear interpolation between the alkanes around it.
pub fn Ladder.index_of(self, time: Time) -> Index fails OutsideLadder {
  claim fails == (time < @alkanes[0].time or time > @alkanes[@alkanes.size - 1].time)
  claim if fails OutsideLadder { time: peak, first, last } {
    peak == time and first == @alkanes[0] and last == @alkanes[@alkanes.size - 1]
  }

  // The index is on the right side of every alkane's own. So a peak between Cn and Cn+1 gets from
  // 100n to 100(n+1), and one that elutes with Cn gets exactly 100n.
  claim if succeeds {
    every alkane in @alkanes {
      (if alkane.time <= time { result.units >= hundredths(alkane) })
        and (if time <= alkane.time { result.units <= hundredths(alkane) })
    }
  }

  claim if succeeds {
    every at in 1..@alkanes.size {
      if @alkanes[at - 1].time < time <= @alkanes[at].time {
        is_on_line(@alkanes[at - 1], @alkanes[at], time, result)
      }
    }
  }

  if time >= @alkanes[0].time {
    for at in 1..@alkanes.size {
      if time <= @alkanes[at].time { return interpolate(@alkanes[at - 1], @alkanes[at], time) }
    }
  }

  fail OutsideLadder { time, first: @alkanes[0], last: @alkanes[@alkanes.size - 1] }
}

fn interpolate(before: Alkane, after: Alkane, time: Time) -> Index {
  require before.carbons < after.carbons
  require 0 <= before.time <= time <= after.time and before.time < after.time
  claim hundredths(before) <= result.units <= hundredths(after)
  claim if time == before.time { result.units == hundredths(before) }
  claim if time == after.time { result.units == hundredths(after) }
  claim is_on_line(before, after, time, result)

  start = IndexUnits(100 * Int(before.carbons))
  rise = IndexUnits(100 * Int(after.carbons)) - start
  elapsed = time - before.time
  interval = after.time - before.time
  start + (rise.mul_div(elapsed.units, interval.units, :half_even) else never)
}

// There are at least two alkanes, and each is heavier and later than all those before it.
spec fn is_ladder(alkanes: [Alkane]) -> Bool {
  alkanes.size >= 2 and alkanes[0].time >= 0 and every later in 0..alkanes.size {
    every earlier in 0..later {
      alkanes[earlier].carbons < alkanes[later].carbons
        and alkanes[earlier].time < alkanes[later].time
    }
  }
}

// Each alkane has one more carbon than the one before it.
pub spec fn has_no_gaps(alkanes: [Alkane]) -> Bool {
  every at in 1..alkanes.size { alkanes[at].carbons == alkanes[at - 1].carbons + 1 }
}

// Whether `carbons` falls in the first gap of these sorted alkanes, and is the lightest that does.
spec fn is_lightest_missing(alkanes: [Alkane], carbons: Int) -> Bool {
  any at in 1..alkanes.size {
    has_no_gaps(alkanes[..at]) and alkanes[at - 1].carbons + 1 == carbons < alkanes[at].carbons
  }
}

// An alkane's own index, in hundredths.
spec fn hundredths(alkane: Alkane) -> Int { 10_000 * Int(alkane.carbons) }

// Whether `index` is within half a hundredth of the straight line through two alkanes, and is
// even if that's a tie.
spec fn is_on_line(before: Alkane, after: Alkane, time: Time, index: Index) -> Bool {
  interval = after.time.units - before.time.units
  exact = (hundredths(after) - hundredths(before)) * (time.units - before.time.units)
  rounded = (index.units - hundredths(before)) * interval
  -interval <= 2 * (rounded - exact) <= interval
    and if 2 * (rounded - exact).abs() == interval { index.units % 2 == 0 }
}
