// Which runs an entry's measurements came from, so that any of them can be taken out again.

import json { Json }
import ./entry { Entry }
import ./units { Index }

// `runs` has each run's one measurement, by the run's name. `unlabelled` stands for all those that
// were added with no run.
pub data Sources { unlabelled: Entry?, runs: Map<Text, Index> }

pub Sources is Json

// Whether `whole` has the count, total, lowest and highest of `unlabelled` and `labelled` together.
pub spec fn adds_up(whole: Entry?, unlabelled: Entry?, labelled: [Index]) -> Bool {
  entry = whole else return unlabelled is none and labelled.size == 0
  entry.count == (unlabelled?.count else 0) + labelled.size
    and entry.total.units == (unlabelled?.total.units else 0) + labelled.sum(one => one.units)
    and (every one in labelled { entry.lowest <= one <= entry.highest })
    and (if unlabelled is some(part) {
      entry.lowest <= part.lowest and part.highest <= entry.highest
    })
    and (unlabelled?.lowest == entry.lowest or labelled.has(entry.lowest))
    and (unlabelled?.highest == entry.highest or labelled.has(entry.highest))
}
