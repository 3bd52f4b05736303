// Finds a phase's entries that are near a measured index.

part of phase

// An entry that a search found. `distance` is how far its index is from the measured one.
pub data Candidate {
  compound: Text,
  distance: Width,
  index: Index,
  spread: Width,
  lowest: Index,
  highest: Index,
  count: Int,
}

// Returns the entries whose index is at most `window` from `measured`, closest first. Those at the
// same distance are in order of name.
pub fn Phase.search(self, measured: Index, window: Width) -> List<Candidate> {
  claim is_search_result(self, measured, window, result)

  var found = List<Candidate>()
  for compound, entry in @entries {
    invariant every candidate in found {
      not _rest.has(candidate.compound) and is_match(self, measured, window, candidate)
    }

    invariant every name, each in @entries {
      if not _rest.has(name) and is_in_window(each, measured, window) {
        times_listed(found, name) == 1
      }
    }

    candidate = Candidate.of(compound, entry, measured)
    if candidate.distance <= window { found.push(candidate) }
  }

  found.sort_by(candidate => (candidate.distance, candidate.compound[..]))
  found
}

// Whether `found` has each entry in the window once, and nothing else, closest first.
pub spec fn is_search_result(
  phase: Phase,
  measured: Index,
  window: Width,
  found: [Candidate],
) -> Bool {
  (every candidate in found { is_match(phase, measured, window, candidate) })
    and (every compound, entry in phase.entries {
      if is_in_window(entry, measured, window) { times_listed(found, compound) == 1 }
    })
    and every later in 0..found.size {
      every earlier in 0..later { is_in_order(found[earlier], found[later]) }
    }
}

spec fn is_in_order(earlier: Candidate, later: Candidate) -> Bool {
  earlier.distance < later.distance
    or (earlier.distance == later.distance and earlier.compound <= later.compound)
}

spec fn is_match(phase: Phase, measured: Index, window: Width, candidate: Candidate) -> Bool {
  phase.entries.get(candidate.compound) is some(entry)
    and is_in_window(entry, measured, window)
    and describes(candidate, entry, measured)
}

spec fn times_listed(found: [Candidate], compound: Str) -> Int {
  found.count(candidate => candidate.compound == compound)
}

spec fn is_in_window(entry: Entry, measured: Index, window: Width) -> Bool {
  measured.units - window.units <= entry.index().units <= measured.units + window.units
}

fn Candidate.of(compound: Str, entry: Entry, measured: Index) -> Candidate {
  claim result.compound == compound and describes(result, entry, measured)

  index = entry.index()
  Candidate {
    compound,
    distance: max(index, measured) - min(index, measured),
    index,
    spread: entry.spread(),
    lowest: entry.lowest,
    highest: entry.highest,
    count: entry.count,
  }
}

spec fn describes(candidate: Candidate, entry: Entry, measured: Index) -> Bool {
  candidate.index == entry.index()
    and candidate.distance.units == (entry.index().units - measured.units).abs()
    and candidate.spread.units == entry.highest.units - entry.lowest.units
    and candidate.lowest == entry.lowest
    and candidate.highest == entry.highest
    and candidate.count == entry.count
}
