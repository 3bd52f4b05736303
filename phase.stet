// The entries of one stationary phase.

import ./entry { Entry, Rejection, is_merged, merge, must_reject }
import ./units { Index, Width }

// `entries` has each compound's entry, by the compound's name.
pub type Phase {
  pub readonly name: Text,
  pub readonly tolerance: Width,
  pub readonly entries: Map<Text, Entry>,
}
  claim every _, entry in @entries { entry.highest.units - entry.lowest.units <= @tolerance.units }

internal fn Phase.new(name: Str, tolerance: Width) -> Phase {
  claim result.name == name and result.tolerance == tolerance and result.entries.size == 0

  Phase { name, tolerance, entries: Map() }
}

// Merges a measurement into the compound's entry, and returns that.
internal fn Phase.add(edit self, compound: Str, measured: Index) -> Entry fails Rejection {
  claim fails == must_reject(old @entries.get(compound), measured, @tolerance)
  claim if fails { identical(self, old self) }
  claim if succeeds {
    @entries.get(compound) == result and is_merged(old @entries.get(compound), measured, result)
  }

  claim @name == old @name and @tolerance == old @tolerance
  claim every other: Text {
    other == compound or @entries.get(other) == (old @entries).get(other)
  }

  merged = merge(@entries.get(compound), measured, @tolerance)
  @entries[compound] = merged
  merged
}
