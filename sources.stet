// Which runs an entry's measurements came from, so that any of them can be taken out again.

import json { Json }
import ./entry { Entry, Rejection, merge }
import ./units { Index, Width }

// `runs` has each run's one measurement, by the run's name. `unlabelled` stands for all those that
// were added with no run.
pub data Sources { unlabelled: Entry?, runs: Map<Text, Index> }

pub Sources is Json

// Two entries can't become one, since a run has them at different indices and could only keep one.
pub data RunDiffers { run: Text, under_old_name: Index, under_new_name: Index }

pub RunDiffers is Shown {
  fn text(self) -> Text {
    "run {@run} has the old name at {@under_old_name}, and the new name at {@under_new_name}"
  }
}

// Returns the runs that an entry has once `moved` joins those that it `kept`. A run that's in both
// at the same index was sent twice, and counts once.
pub fn join_runs(moved: Map<Text, Index>, take kept: Map<Text, Index>) -> Map<Text, Index>
    fails RunDiffers {
  var joined = kept
  for run in moved.keys().sorted() {
    index = moved[run]
    recorded = joined.get_or_insert(run, index)
    if recorded != index {
      fail RunDiffers { run, under_old_name: index, under_new_name: recorded }
    }
  }

  joined
}

// Returns the entry that these measurements make, or none if there aren't any. It can't fail if
// they're all from one entry that kept to the tolerance.
pub fn Sources.entry(self, tolerance: Width) -> Entry? fails Rejection {
  claim if succeeds { adds_up(result, @unlabelled, @runs.values()) }

  labelled = @runs.values()
  var whole = @unlabelled
  for at, measured in labelled {
    invariant adds_up(whole, @unlabelled, labelled[..at])

    whole = merge(whole, measured, tolerance)
  }

  whole
}

// Whether `whole` has the count, total, lowest and highest of `unlabelled` and `labelled` together.
pub spec fn adds_up(whole: Entry?, unlabelled: Entry?, labelled: [Index]) -> Bool {
  entry = whole else return unlabelled is none and labelled.size == 0
  entry.count == (unlabelled?.count else 0) + labelled.size
    and entry.total.units == (unlabelled?.total.units else 0) + labelled.sum(one => one.units)
    and (every one in labelled { entry.lowest <= one <= entry.highest })
    and (if unlabelled is some(part) {
      entry.lowest <= part.lowest and part.highest <= entry.highest
    })
    and (unlabelled?.lowest == entry.lowest or labelled.has(entry.lowest))
    and (unlabelled?.highest == entry.highest or labelled.has(entry.highest))
}

// Measurements only add up to one entry, whatever their order.
pub proof fn order_is_ignored(
  a: Entry?,
  b: Entry?,
  unlabelled: Entry?,
  ours: [Index],
  theirs: [Index],
) {
  require adds_up(a, unlabelled, ours), adds_up(b, unlabelled, theirs), is_permutation(ours, theirs)
  claim a == b
}
