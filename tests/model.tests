// Compares the library with a plain list of the accepted measurements, written from SPEC.md.

import grants { fake_folder }
import retention { Index, IndexUnits, Library, Measurement, Rejection, Width }
import system { FakeDisk }

with Fs, Disk, FileInfo, FileControl = FakeDisk.new()

// All of the model's numbers are in hundredths. They're close together, so that ties and values
// right at a tolerance or at a window's edge come up often.
table Column | tolerance: Int {
  polar      | 9
  nonpolar   | 4
}

type Compound = camphor | limonene | linalool
type Near = Int where 0 <= it <= 16
type Batch = List<(Compound, Near)> where it.size <= 5
type Step = add(Column, Compound, Near) | add_all(Column, Batch) | search(Column, Near, Near)
type Steps = List<Step> where it.size <= 30

data Accepted { column: Column, compound: Compound, value: Int }

// A candidate's distance, compound, index, spread and count.
type Row = (Int, Text, Int, Int, Int)

fn values_of(accepted: [Accepted], column: Column, compound: Compound) -> List<Int> {
  accepted.filter(one => one.column == column and one.compound == compound).map(one => one.value)
}

fn spread_of(values: [Int]) -> Int {
  sorted = values.sorted()
  sorted[sorted.size - 1] - sorted[0]
}

// Tries each value for the one that's nearest to the mean, and prefers an even one.
fn mean_of(values: [Int]) -> Int {
  List
      .filled_by(17, value => value)
      .min_by(value => ((value * values.size - values.sum()).abs(), value % 2))
    else panic("the list isn't empty")
}

fn model_search(accepted: [Accepted], column: Column, measured: Int, window: Int) -> List<Row> {
  var rows = List<Row>()
  for compound in Compound.all {
    values = values_of(accepted, column, compound)
    if values.is_empty() { continue }
    distance = (mean_of(values) - measured).abs()
    if distance <= window {
      rows.push((distance, compound.name, mean_of(values), spread_of(values), values.size))
    }
  }

  rows.sorted()
}

fn hundredths(value: Int) -> Index { Index(IndexUnits.units(value)) }

fn real_search(library: Library, column: Column, measured: Int, window: Int) -> List<Row> {
  library.search(column.name, hundredths(measured), hundredths(window))
    .map(one => (one.distance.units, one.compound, one.index.units, one.spread.units, one.count))
}

test "the library agrees with a plain list of measurements" (steps: Steps) {
  library = Library.open(fake_folder())
  for column in Column.all { library.add_phase(column.name, hundredths(column.tolerance)) }

  var accepted = List<Accepted>()
  for step in steps {
    match step {
      :add(column, compound, value) => {
        if spread_of(values_of(accepted, column, compound) + [value]) <= column.tolerance {
          expect library.add(column.name, compound.name, hundredths(value)) succeeds
          accepted.push(Accepted { column, compound, value })
        } else {
          expect library.add(
            column.name,
            compound.name,
            hundredths(value),
          ) fails Rejection.too_wide(_, _)
        }
      }
      :add_all(column, batch) => {
        outcomes = library.add_all(column.name, batch.map(((compound, value)) => {
          Measurement { compound: compound.name, index: hundredths(value) }
        }))

        for at, (compound, value) in batch {
          fits = spread_of(values_of(accepted, column, compound) + [value]) <= column.tolerance
          expect (outcomes[at] is :merged(_)) == fits
          if fits { accepted.push(Accepted { column, compound, value }) }
        }
      }
      :search(column, measured, window) => {
        expect real_search(library, column, measured, window)
          == model_search(accepted, column, measured, window)
      }
    }
  }

  for column in Column.all {
    expect real_search(library, column, 0, 16) == model_search(accepted, column, 0, 16)
  }
}
