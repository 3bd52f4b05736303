// Compares the library with a plain list of the accepted measurements, written from SPEC.md.

import grants { fake_folder }
import retention { Entry, Index, IndexUnits, Library, Measurement, Outcome, Rejection }
import system { FakeDisk }

with Fs, Disk, FileInfo, FileControl = FakeDisk.new()

// All of the model's numbers are in hundredths. They're close together, so that ties and values
// right at a tolerance or at a window's edge come up often.
table Column | tolerance: Int {
  polar      | 9
  nonpolar   | 4
}

// Ways to type four compounds' names. Two of them differ only in case, and the others come between
// those in byte order.
table Compound | typed: Str                  | stored: Str {
  on_ring      | "n-butylaniline"            | "n-butylaniline"
  on_nitrogen  | "N-butylaniline"            | "N-butylaniline"
  composed     | "caféstol"                  | "caféstol"
  decomposed   | " cafe\u{301}stol\u{a0}"    | "caféstol"
  spaced       | "ethyl acetate"             | "ethyl acetate"
  pasted       | "ethyl\u{a0} ace\u{ad}tate" | "ethyl acetate"
}

type Near = Int where 0 <= it <= 16
type Batch = List<(Compound, Near)> where it.size <= 5
type Step = add(Column, Compound, Near) | add_all(Column, Batch) | search(Column, Near, Near)
type Steps = List<Step> where it.size <= 30

data Accepted { column: Column, compound: Text, value: Int }

// An entry's index, lowest, highest and count.
type Summary = (Int, Int, Int, Int)

type Answer =
  | merged(Summary)
  | too_wide(spread: Int, tolerance: Int)
  | overflow
  | index_differs(Int)
  | already_recorded(Summary)

// A candidate's distance, compound, spread and entry.
type Row = (Int, Text, Int, Summary)

fn values_of(accepted: [Accepted], column: Column, compound: Str) -> List<Int> {
  accepted.filter(one => one.column == column and one.compound == compound).map(one => one.value)
}

fn spread_of(values: [Int]) -> Int {
  sorted = values.sorted()
  sorted[sorted.size - 1] - sorted[0]
}

// Tries each value for the one that's nearest to the mean, and prefers an even one.
fn mean_of(values: [Int]) -> Int {
  List
      .filled_by(17, value => value)
      .min_by(value => ((value * values.size - values.sum()).abs(), value % 2))
    else panic("the list isn't empty")
}

fn summary_of(values: [Int]) -> Summary {
  sorted = values.sorted()
  (mean_of(values), sorted[0], sorted[sorted.size - 1], values.size)
}

fn model_add(edit accepted: List<Accepted>, column: Column, compound: Str, value: Int) -> Answer {
  values = values_of(accepted, column, compound) + [value]
  if spread_of(values) > column.tolerance { return :too_wide(spread_of(values), column.tolerance) }
  accepted.push(Accepted { column, compound, value })
  :merged(summary_of(values))
}

fn model_search(accepted: [Accepted], column: Column, measured: Int, window: Int) -> List<Row> {
  var rows = List<Row>()
  for compound in Set.of(accepted.map(one => one.compound)) {
    values = values_of(accepted, column, compound)
    if values.is_empty() { continue }
    distance = (mean_of(values) - measured).abs()
    if distance <= window {
      rows.push((distance, compound, spread_of(values), summary_of(values)))
    }
  }

  rows.sorted()
}

fn hundredths(value: Int) -> Index { Index(IndexUnits.units(value)) }

fn real_summary(entry: Entry) -> Summary {
  (entry.index().units, entry.lowest.units, entry.highest.units, entry.count)
}

fn answer_of(outcome: Outcome) -> Answer {
  match outcome {
    :merged(entry) => :merged(real_summary(entry))
    :already_recorded(entry) => :already_recorded(real_summary(entry))
    :rejected(:too_wide(spread, tolerance)) => :too_wide(spread.units, tolerance.units)
    :rejected(:overflow) => :overflow
    :rejected(:index_differs(recorded)) => :index_differs(recorded.units)
  }
}

fn real_add(library: Library, column: Column, compound: Str, value: Int) -> Answer {
  entry = library.add(column.name, compound, hundredths(value)) catch Rejection(reason) {
    return answer_of(:rejected(reason))
  }

  answer_of(:merged(entry))
}

fn real_search(library: Library, column: Column, measured: Int, window: Int) -> List<Row> {
  library.search(column.name, hundredths(measured), hundredths(window)).map(one => {
    summary = (one.index.units, one.lowest.units, one.highest.units, one.count)
    (one.distance.units, one.compound, one.spread.units, summary)
  })
}

test "the library agrees with a plain list of measurements" (steps: Steps) {
  library = Library.open(fake_folder())
  for column in Column.all { library.add_phase(column.name, hundredths(column.tolerance)) }

  var accepted = List<Accepted>()
  for step in steps {
    match step {
      :add(column, compound, value) => {
        expect real_add(library, column, compound.typed, value)
          == model_add(edit accepted, column, compound.stored, value)
      }
      :add_all(column, batch) => {
        outcomes = library.add_all(column.name, batch.map(((compound, value)) => {
          Measurement { compound: compound.typed, index: hundredths(value) }
        }))

        for at, (compound, value) in batch {
          expect answer_of(outcomes[at]) == model_add(edit accepted, column, compound.stored, value)
        }
      }
      :search(column, measured, window) => {
        expect real_search(library, column, measured, window)
          == model_search(accepted, column, measured, window)
      }
    }
  }

  for column in Column.all {
    expect real_search(library, column, 0, 16) == model_search(accepted, column, 0, 16)
  }
}
