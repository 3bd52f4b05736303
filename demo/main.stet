// Indexes some peaks of a citrus oil, adds them to a library, and identifies an unknown peak.
// The library is kept in the folder demo-library, so each run adds to the counts.

import grants
import io
import retention { Library, Rejection, Time }

const ladder_csv = """
  carbons,time
  9,4.10
  10,6.00
  11,9.00
  12,13.20
  """

const peaks: List<(Text, Time)> = [
  ("p-cymene", 6.72),
  ("limonene", 6.87),
  ("limonene", 6.93),
  ("limonene", 7.50),  // This peak was misassigned.
  ("eucalyptol", 6.99),
  ("linalool", 8.97),
  ("valencene", 21.40),  // This one elutes after the ladder ends.
]

fn main() {
  // This library is only for the demo. Make a real one's folder just once, when you start it.
  io.make_folders("demo-library")
  library = Library.open(grants.writable("demo-library").with_max_file_size(64 << 20))
  library.add_phase("DB-5", tolerance: 10)
  ladder = retention.parse_ladder(ladder_csv)

  for (compound, time) in peaks {
    index = ladder.index_of(time) catch reason {
      Console.print("refused {compound}: {reason}")
      continue
    }

    entry = library.add("DB-5", compound, index) catch Rejection(reason) {
      Console.print("rejected {compound} at {index}: {reason}")
      continue
    }

    Console.print("added {compound} at {index}, count {entry.count}")
  }

  unknown = ladder.index_of(6.91)
  Console.print("candidates for {unknown}:")
  for found in library.search("DB-5", unknown, window: 5) {
    Console.print("  {found.compound} at {found.index}, spread {found.spread}")
  }
}
