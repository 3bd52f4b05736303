// Which runs an entry's measurements came from, so that any of them can be taken out again.

import json { Json }
import ./entry { Entry, Misfit, merge }
import ./units { Index, Width }

// `runs` has each run's one measurement, by the run's name. `unlabelled` stands for all those that
// were added with no run.
pub data Sources { unlabelled: Entry?, runs: Map<Text, Index> }

pub Sources is Json

// Two entries can't become one, since a run has them at different indices and could only keep one.
pub data RunDiffers { run: Text, under_old_name: Index, under_new_name: Index }

pub RunDiffers is Shown {
  fn text(self) -> Text {
    "run {@run} has the old name at {@under_old_name}, and the new name at {@under_new_name}"
  }
}

// Returns the runs that an entry has once `moved` joins those that it `kept`. A run that's in both
// at the same index was sent twice, and counts once.
pub fn join_runs(moved: Map<Text, Index>, take kept: Map<Text, Index>) -> Map<Text, Index>
    fails RunDiffers {
  spec added = only_in(moved.entry_list(), old kept)
  claim if succeeds {
    (every run: Text { result.get(run) == (moved.get(run) else (old kept).get(run)) })
      and (every run, index in old kept { result.get(run) == index })
      and result.values() == (old kept).values() + added
  }

  claim if fails RunDiffers(e) {
    moved.get(e.run) == e.under_old_name
      and (old kept).get(e.run) == e.under_new_name
      and e.under_old_name != e.under_new_name
  }

  listed = moved.entry_list()
  differing = listed.filter(one => kept.get(one.key) is some(index) and index != one.value)
  if differing.min_by(one => one.key[..]) is some(first) {
    fail RunDiffers { run: first.key, under_old_name: first.value, under_new_name: kept[first.key] }
  }

  var joined = kept
  for at, one in listed {
    invariant joined.values() == (old kept).values() + only_in(listed[..at], old kept)
    invariant every run, index in old kept { joined.get(run) == index }
    invariant every run: Text {
      joined.get(run)
        == if listed[..at].any(done => done.key == run) {
          moved.get(run)
        } else {
          (old kept).get(run)
        }
    }

    if not joined.has(one.key) { joined[one.key] = one.value }
  }

  joined
}

// The indices of the `moved` runs that aren't among the `kept` ones.
pub spec fn only_in(moved: [MapEntry<Text, Index>], kept: Map<Text, Index>) -> [Index] {
  moved.filter(one => not kept.has(one.key)).map(one => one.value)
}

// Returns the entry that these measurements make, or none if there aren't any. It can't fail if
// they're all from one entry that kept to the tolerance.
pub fn Sources.entry(self, tolerance: Width) -> Entry? fails Misfit {
  claim if succeeds { adds_up(result, @unlabelled, @runs.values()) }
  claim if succeeds and result is some(whole) {
    whole == @unlabelled or whole.spread() <= tolerance
  }

  claim if fails Misfit(reason) {
    match reason {
      :too_wide(_, _) => not any low: Int { is_within(self, low, low + tolerance.units) }
      :overflow => max(@count(), @total()) > Int.max_value()
    }
  }

  labelled = @runs.values()
  var whole = @unlabelled
  for at, measured in labelled {
    invariant adds_up(whole, @unlabelled, labelled[..at])

    // Each merge keeps to the tolerance, but nothing here has checked the unlabelled ones.
    invariant if whole is some(so_far) { so_far == @unlabelled or so_far.spread() <= tolerance }

    whole = merge(whole, measured, tolerance)
  }

  whole
}

// The count and the total of all the measurements, even if they wouldn't fit in an entry.
pub spec fn Sources.count(self) -> Int { (@unlabelled?.count else 0) + @runs.size }

pub spec fn Sources.total(self) -> Int {
  (@unlabelled?.total.units else 0) + @runs.values().sum(one => one.units)
}

// Whether all of the measurements are from `low` to `high`, in hundredths.
pub spec fn is_within(parts: Sources, low: Int, high: Int) -> Bool {
  (every one in parts.runs.values() { low <= one.units <= high })
    and if parts.unlabelled is some(part) {
      low <= part.lowest.units and part.highest.units <= high
    }
}

// Whether `whole` has the count, total, lowest and highest of `unlabelled` and `labelled` together.
pub spec fn adds_up(whole: Entry?, unlabelled: Entry?, labelled: [Index]) -> Bool {
  entry = whole else return unlabelled is none and labelled.size == 0
  entry.count == (unlabelled?.count else 0) + labelled.size
    and entry.total.units == (unlabelled?.total.units else 0) + labelled.sum(one => one.units)
    and (every one in labelled { entry.lowest <= one <= entry.highest })
    and (if unlabelled is some(part) {
      entry.lowest <= part.lowest and part.highest <= entry.highest
    })
    and (unlabelled?.lowest == entry.lowest or labelled.has(entry.lowest))
    and (unlabelled?.highest == entry.highest or labelled.has(entry.highest))
}

// Measurements only add up to one entry, whatever their order.
pub proof fn order_is_ignored(
  a: Entry?,
  b: Entry?,
  unlabelled: Entry?,
  ours: [Index],
  theirs: [Index],
) {
  require adds_up(a, unlabelled, ours), adds_up(b, unlabelled, theirs), is_permutation(ours, theirs)
  claim a == b
}
