// The entries of one stationary phase.

import json { Json }
import ./entry { Entry, Rejection, is_merged, is_reason, merge, must_reject }
import ./units { Index, Width }

// `entries` has each compound's entry, by the compound's name.
pub type Phase {
  pub readonly name: Text,
  pub readonly tolerance: Width,
  pub readonly entries: Map<Text, Entry>,
}
  claim every _, entry in @entries { entry.highest.units - entry.lowest.units <= @tolerance.units }

pub Phase is Json { is_saved = true }

// An entry that a search found. `distance` is how far its index is from the measured one.
pub data Candidate {
  compound: Text,
  distance: Width,
  index: Index,
  spread: Width,
  lowest: Index,
  highest: Index,
  count: Int,
}

internal fn Phase.new(name: Str, tolerance: Width) -> Phase {
  claim result.name == name and result.tolerance == tolerance and result.entries.size == 0

  Phase { name, tolerance, entries: Map() }
}

// Merges a measurement into the compound's entry, and returns that.
internal fn Phase.add(edit self, compound: Str, measured: Index) -> Entry fails Rejection {
  claim fails == must_reject(old @entries.get(compound), measured, @tolerance)
  claim if fails Rejection(reason) {
    identical(self, old self) and is_reason(@entries.get(compound), measured, @tolerance, reason)
  }

  claim if succeeds {
    @entries.get(compound) == result and has_merged(old self, compound, measured, self)
  }

  merged = merge(@entries.get(compound), measured, @tolerance)
  @entries[compound] = merged
  merged
}

// Returns the entries whose index is at most `window` from `measured`, closest first. Those at the
// same distance are in order of name.
pub fn Phase.search(self, measured: Index, window: Width) -> List<Candidate> {
  claim is_search_result(self, measured, window, result)

  var found = List<Candidate>()
  for compound, entry in @entries {
    invariant every candidate in found {
      not _rest.has(candidate.compound) and is_match(self, measured, window, candidate)
    }

    invariant every name, each in @entries {
      if not _rest.has(name) and is_in_window(each, measured, window) {
        times_listed(found, name) == 1
      }
    }

    candidate = Candidate.of(compound, entry, measured)
    if candidate.distance <= window { found.push(candidate) }
  }

  found.sort_by(candidate => (candidate.distance, candidate.compound[..]))
  found
}

fn Candidate.of(compound: Str, entry: Entry, measured: Index) -> Candidate {
  claim result.compound == compound and describes(result, entry, measured)

  index = entry.index()
  Candidate {
    compound,
    distance: max(index, measured) - min(index, measured),
    index,
    spread: entry.spread(),
    lowest: entry.lowest,
    highest: entry.highest,
    count: entry.count,
  }
}

// Whether `now` is `was` with this measurement merged in, and with nothing else changed.
pub spec fn has_merged(was: Phase, compound: Str, measured: Index, now: Phase) -> Bool {
  now.name == was.name
    and now.tolerance == was.tolerance
    and now.entries.get(compound) is some(entry)
    and is_merged(was.entries.get(compound), measured, entry)
    and every other: Text {
      other == compound or now.entries.get(other) == was.entries.get(other)
    }
}

// Whether `found` has each entry in the window once, and nothing else, closest first.
pub spec fn is_search_result(
  phase: Phase,
  measured: Index,
  window: Width,
  found: [Candidate],
) -> Bool {
  (every candidate in found { is_match(phase, measured, window, candidate) })
    and (every compound, entry in phase.entries {
      if is_in_window(entry, measured, window) { times_listed(found, compound) == 1 }
    })
    and every later in 0..found.size {
      every earlier in 0..later { is_in_order(found[earlier], found[later]) }
    }
}

spec fn is_in_order(earlier: Candidate, later: Candidate) -> Bool {
  earlier.distance < later.distance
    or (earlier.distance == later.distance and earlier.compound <= later.compound)
}

spec fn is_match(phase: Phase, measured: Index, window: Width, candidate: Candidate) -> Bool {
  phase.entries.get(candidate.compound) is some(entry)
    and is_in_window(entry, measured, window)
    and describes(candidate, entry, measured)
}

spec fn times_listed(found: [Candidate], compound: Str) -> Int {
  found.count(candidate => candidate.compound == compound)
}

spec fn is_in_window(entry: Entry, measured: Index, window: Width) -> Bool {
  measured.units - window.units <= entry.index().units <= measured.units + window.units
}

spec fn describes(candidate: Candidate, entry: Entry, measured: Index) -> Bool {
  candidate.index == entry.index()
    and candidate.distance.units == (entry.index().units - measured.units).abs()
    and candidate.spread.units == entry.highest.units - entry.lowest.units
    and candidate.lowest == entry.lowest
    and candidate.highest == entry.highest
    and candidate.count == entry.count
}
