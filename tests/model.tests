// Compares the library with a plain list of the accepted measurements, written from SPEC.md and
// NOTES.md.

import retention {
  Entry, Index, IndexUnits, Library, Measurement, NothingMatches, Outcome, Rejection, RunDiffers,
}
import system { FakeDisk }
import ./helpers { open }

with Fs, Disk, FileInfo, FileControl = FakeDisk.new()

// All of the model's numbers are in hundredths. They're close together, so that ties and values
// right at a tolerance or at a window's edge come up often.
table Column | tolerance: Int {
  polar      | 9
  nonpolar   | 4
}

// Ways to type four compounds' names. Two of them differ only in case, and the others come between
// those in byte order.
table Compound | typed: Str                  | stored: Str {
  on_ring      | "n-butylaniline"            | "n-butylaniline"
  on_nitrogen  | "N-butylaniline"            | "N-butylaniline"
  composed     | "caféstol"                  | "caféstol"
  decomposed   | " cafe\u{301}stol\u{a0}"    | "caféstol"
  spaced       | "ethyl acetate"             | "ethyl acetate"
  pasted       | "ethyl\u{a0} ace\u{ad}tate" | "ethyl acetate"
}

// Ways to type three runs' names.
table Run | typed: Str           | stored: Str {
  lower   | "a"                  | "a"
  upper   | "A"                  | "A"
  spaced  | "B 1"                | "B 1"
  pasted  | " B\u{a0}\u{200b} 1" | "B 1"
}

type Near = Int where 0 <= it <= 16
type Batch = List<(Compound, Near)> where it.size <= 5
type Withdrawal = run(Run) | one(Compound, Run) | unlabelled(Compound)

type Step =
  | add(Column, Compound, Near, Run?)
  | add_all(Column, Batch, Run?)
  | withdraw(Column, Withdrawal)
  | rename(Column, Compound, Compound)
  | search(Column, Near, Near)

type Steps = List<Step> where it.size <= 30

data Accepted { column: Column, compound: Text, value: Int, run: Text? }

// An entry's index, lowest, highest and count.
type Summary = (Int, Int, Int, Int)

type Answer =
  | merged(Summary)
  | too_wide(spread: Int, tolerance: Int)
  | overflow
  | index_differs(Int)
  | already_recorded(Summary)

type RenameAnswer =
  | renamed(Summary)
  | nothing_matches
  | run_differs(Text, Int, Int)
  | refused(Answer)

// A candidate's distance, compound, spread and entry.
type Row = (Int, Text, Int, Summary)

fn values_of(accepted: [Accepted], column: Column, compound: Str) -> List<Int> {
  accepted.filter(one => one.column == column and one.compound == compound).map(one => one.value)
}

fn spread_of(values: [Int]) -> Int {
  sorted = values.sorted()
  sorted[sorted.size - 1] - sorted[0]
}

// Tries each value for the one that's nearest to the mean, and prefers an even one.
fn mean_of(values: [Int]) -> Int {
  List
      .filled_by(17, value => value)
      .min_by(value => ((value * values.size - values.sum()).abs(), value % 2))
    else panic("the list isn't empty")
}

fn summary_of(values: [Int]) -> Summary {
  sorted = values.sorted()
  (mean_of(values), sorted[0], sorted[sorted.size - 1], values.size)
}

fn model_add(
  edit accepted: List<Accepted>,
  column: Column,
  compound: Str,
  value: Int,
  run: Str?,
) -> Answer {
  for one in accepted {
    if run is not none and one.run == run and one.column == column and one.compound == compound {
      if one.value != value { return :index_differs(one.value) }
      return :already_recorded(summary_of(values_of(accepted, column, compound)))
    }
  }

  values = values_of(accepted, column, compound) + [value]
  if spread_of(values) > column.tolerance { return :too_wide(spread_of(values), column.tolerance) }
  accepted.push(Accepted { column, compound, value, run })
  :merged(summary_of(values))
}

// For its unlabelled measurements, a compound's name isn't cleaned.
fn Withdrawal.names(self, one: Accepted) -> Bool {
  match self {
    :run(run) => one.run == run.stored
    :one(compound, run) => one.compound == compound.stored and one.run == run.stored
    :unlabelled(compound) => one.compound == compound.typed and one.run is none
  }
}

fn model_rename(edit accepted: List<Accepted>, column: Column, from: Str, to: Str) -> RenameAnswer {
  moved = accepted.filter(one => one.column == column and one.compound == from)
  if moved.is_empty() { return :nothing_matches }

  var after = accepted.filter(one => not moved.has(one))
  for one in moved.sorted_by(each_one => each_one.run else "") {
    twin = after.first_where(other => {
      other.column == column and other.compound == to and other.run == one.run
    })

    if one.run is some(run) and twin is some(other) {
      if other.value != one.value { return :run_differs(run, one.value, other.value) }
    } else {
      after.push(Accepted { ..one, compound: to })
    }
  }

  values = values_of(after, column, to)
  if spread_of(values) > column.tolerance {
    return :refused(:too_wide(spread_of(values), column.tolerance))
  }

  accepted = after
  :renamed(summary_of(values))
}

fn listing_of(some_accepted: [Accepted]) -> List<(Text, Int)> {
  some_accepted.map(one => (one.compound, one.value)).sorted()
}

fn model_search(accepted: [Accepted], column: Column, measured: Int, window: Int) -> List<Row> {
  var rows = List<Row>()
  for compound in Set.of(accepted.map(one => one.compound)) {
    values = values_of(accepted, column, compound)
    if values.is_empty() { continue }
    distance = (mean_of(values) - measured).abs()
    if distance <= window {
      rows.push((distance, compound, spread_of(values), summary_of(values)))
    }
  }

  rows.sorted()
}

fn hundredths(value: Int) -> Index { Index(IndexUnits.units(value)) }

fn real_summary(entry: Entry) -> Summary {
  (entry.index().units, entry.lowest.units, entry.highest.units, entry.count)
}

fn answer_of(outcome: Outcome) -> Answer {
  match outcome {
    :merged(entry) => :merged(real_summary(entry))
    :already_recorded(entry) => :already_recorded(real_summary(entry))
    :rejected(:too_wide(spread, tolerance)) => :too_wide(spread.units, tolerance.units)
    :rejected(:overflow) => :overflow
    :rejected(:index_differs(recorded)) => :index_differs(recorded.units)
  }
}

fn real_add(library: Library, column: Column, compound: Str, value: Int, run: Str?) -> Answer {
  entry = library.add(column.name, compound, hundredths(value), run) catch Rejection(reason) {
    return answer_of(:rejected(reason))
  }

  answer_of(:merged(entry))
}

fn real_rename(library: Library, column: Column, from: Str, to: Str) -> RenameAnswer {
  entry = library.rename(column.name, from, to) catch e {
    return match e {
      NothingMatches(_) => :nothing_matches
      RunDiffers(at) => :run_differs(at.run, at.under_old_name.units, at.under_new_name.units)
      Rejection(reason) => :refused(answer_of(:rejected(reason)))
      else => fail e
    }
  }

  :renamed(real_summary(entry))
}

fn real_search(library: Library, column: Column, measured: Int, window: Int) -> List<Row> {
  library.search(column.name, hundredths(measured), hundredths(window)).map(one => {
    summary = (one.index.units, one.lowest.units, one.highest.units, one.count)
    (one.distance.units, one.compound, one.spread.units, summary)
  })
}

fn real_measurements(found: [Measurement]) -> List<(Text, Int)> {
  found.map(one => (one.compound, one.index.units))
}

fn check_listings(library: Library, accepted: [Accepted], column: Column) {
  phase = library.phase(column.name)
  here = accepted.filter(one => one.column == column)
  runs = Set.of(here.filter_map(one => one.run)).keys().sorted()
  expect phase.runs().map(run => (run.name, run.count))
    == runs.map(run => (run, here.count(one => one.run == run)))

  for run in Run.all {
    expect real_measurements(phase.measurements_in(run.typed))
      == listing_of(here.filter(one => one.run == run.stored))
  }

  for compound in Compound.all {
    own = here.filter(one => one.compound == compound.stored)
    found = phase.measurements_of(compound.stored)
    expect (found is none) == own.is_empty()
    listed = found else continue
    expect listed.labelled.map(one => (one.run, one.index.units))
      == own.filter_map(one => one.run.map(run => (run, one.value))).sorted()

    unlabelled = own.filter(one => one.run is none).map(one => one.value)
    expect listed.unlabelled.map(real_summary)
      == if unlabelled.is_empty() { none } else { some(summary_of(unlabelled)) }
  }
}

fn check_withdrawal(library: Library, column: Column, what: Withdrawal, taken: [Accepted]) {
  match what {
    :run(run) => {
      found = library.withdraw_run(column.name, run.typed)
      expect not taken.is_empty() and real_measurements(found) == listing_of(taken)
    }
    :one(compound, run) => {
      found = library.withdraw(column.name, compound.typed, run.typed)
      expect real_measurements([found]) == listing_of(taken)
    }
    :unlabelled(compound) => {
      found = library.withdraw_unlabelled(column.name, compound.typed)
      expect real_summary(found) == summary_of(taken.map(one => one.value))
    }
  }
}

fn check_steps(steps: [Step]) {
  library = open()
  for column in Column.all { library.add_phase(column.name, hundredths(column.tolerance)) }

  var accepted = List<Accepted>()
  for step in steps {
    match step {
      :add(column, compound, value, run) => {
        // A single call doesn't say whether it was a repeat.
        answer = model_add(edit accepted, column, compound.stored, value, run?.stored)
        expect real_add(library, column, compound.typed, value, run?.typed)
          == if answer is :already_recorded(summary) { :merged(summary) } else { answer }
      }
      :add_all(column, batch, run) => {
        measurements = batch.map(((compound, value)) => {
          Measurement { compound: compound.typed, index: hundredths(value) }
        })

        outcomes = library.add_all(column.name, measurements, run?.typed)
        for at, (compound, value) in batch {
          expect answer_of(outcomes[at])
            == model_add(edit accepted, column, compound.stored, value, run?.stored)
        }
      }
      :withdraw(column, what) => {
        taken = accepted.filter(one => one.column == column and what.names(one))
        accepted.retain(one => not taken.has(one))
        check_withdrawal(library, column, what, taken) catch NothingMatches(_) {
          expect taken.is_empty()
        }

        check_listings(library, accepted, column)
      }
      :rename(column, from, to) => {
        // The old name isn't cleaned.
        expect real_rename(library, column, from.typed, to.typed)
          == model_rename(edit accepted, column, from.typed, to.stored)
        check_listings(library, accepted, column)
      }
      :search(column, measured, window) => {
        expect real_search(library, column, measured, window)
          == model_search(accepted, column, measured, window)
      }
    }
  }

  for column in Column.all {
    expect real_search(library, column, 0, 16) == model_search(accepted, column, 0, 16)
    check_listings(library, accepted, column)
  }
}

test "the library agrees with a plain list of measurements" (steps: Steps) { check_steps(steps) }

// Random steps seldom withdraw from an entry that has several sources, so this starts with many.
test "it agrees after withdrawals from a busy phase" (
  batches: [Batch; 6],
  withdrawals: [Withdrawal; 4],
) {
  runs: List<Run?> = [none, :upper, :lower, none, :spaced, :pasted]
  check_steps(
    List.filled_by(6, at => Step.add_all(:polar, batches[at], runs[at]))
      + withdrawals.map(what => Step.withdraw(:polar, what))
  )
}

// With only two values to choose from, a run often has both names at the same index.
test "it agrees after renames on a busy phase" (
  batches: [Batch; 4],
  renames: [(Compound, Compound); 4],
  withdrawal: Withdrawal,
) {
  runs: List<Run?> = [none, :upper, :lower, :spaced]
  values = each(2, 17)
  check_steps(
    List.filled_by(4, at => {
      batch = batches[at].map(((compound, value)) => (compound, Near(value % values)))
      Step.add_all(:polar, Batch(batch), runs[at])
    })
      + renames.map(((from, to)) => Step.rename(:polar, from, to))
      + [Step.withdraw(:polar, withdrawal)]
  )
}
