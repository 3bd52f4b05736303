// Measurements are added with the name of their run, and listed by it.

import json { Json }
import retention {
  BlankName, Breakdown, DamagedFile, Entry, Index, Labelled, Library, Rejection, Width,
}
import system { FakeDisk }
import ./helpers { batch_of, db5_file, new_library, open, saved_text }

with Fs, Disk, FileInfo, FileControl = FakeDisk.new()

test "a run counts once, however its name is typed" {
  library = new_library()
  first = library.add("DB-5", "limonene", 1030, run: "day 1")
  before = copy Fs.files
  expect library.add("DB-5", "limonene", 1030, run: each("day 1", " day\u{a0} 1\u{200b}")) == first
  expect Fs.files == before
  expect library.add("DB-5", "limonene", 1030, run: "Day 1").count == 2
}

test "a run's second index for a compound is rejected, whatever the spread would be" {
  library = new_library()
  _ = library.add("DB-5", "limonene", 1030, run: "A")
  before = copy Fs.files
  expect library.add(
    "DB-5",
    "limonene",
    each(1030.01, 1090),
    run: "A",
  ) fails Rejection.index_differs(1030)
  expect Fs.files == before
  expect "{Rejection.index_differs(1030)}" == "the run already has this compound at 1030.00"
}

test "a measurement is judged against all of the entry's, and a rejected one isn't recorded" {
  library = new_library()
  _ = library.add("DB-5", "limonene", 1028)
  _ = library.add("DB-5", "limonene", 1036, run: "A")
  expect library.add("DB-5", "limonene", 1039, run: "B") fails Rejection.too_wide(11, 10)
  expect library.add("DB-5", "limonene", 1025) fails Rejection.too_wide(11, 10)
  expect library.add("DB-5", "limonene", 1030, run: "B").count == 3
  expect library.add("DB-5", "limonene", 1028).count == 4
}

test "each phase has its own runs" {
  library = new_library()
  library.add_phase("DB-WAX", 10)
  _ = library.add("DB-5", "limonene", 1030, run: "A")
  expect library.add("DB-WAX", "limonene", 1200, run: "A").index() == 1200
}

test "a blank run isn't taken for no run" {
  library = new_library()
  before = copy Fs.files
  expect library.add("DB-5", "limonene", 1030, run: each("", " ", "\u{200b}")) fails BlankName {}
  expect Fs.files == before
}

test "a batch that's sent twice counts once" {
  library = new_library()
  batch = batch_of([("limonene", 1030), ("limonene", 1030), ("limonene", 1090), ("linalool", 1099)])
  expect library.add_all("DB-5", batch, run: "A")
      is [:merged(first), :already_recorded(again), :rejected(:index_differs(1030)), :merged(_)]
    and again == first

  expect library.add_all("DB-5", batch, run: " A\u{200b}") is [
    :already_recorded(_),
    :already_recorded(_),
    :rejected(:index_differs(1030)),
    :already_recorded(_),
  ]

  expect library.search("DB-5", 1030, 100).map(one => one.count) == [1, 1]
  expect library.add("DB-5", "limonene", 1030, run: "a").count == 2
  expect library.add("DB-5", "limonene", 1030, run: "\u{200b}") fails BlankName {}
}

test "a batch's rejected row doesn't count as recorded" {
  library = new_library()
  _ = library.add("DB-5", "limonene", 1030)
  expect library.add_all("DB-5", batch_of([("limonene", 1090), ("limonene", 1032)]), run: "A")
    is [:rejected(:too_wide(60, 10)), :merged(_)]
}

test "a blank run fails a whole batch, even an empty one" {
  library = new_library()
  before = copy Fs.files
  batch = each(batch_of([]), batch_of([("limonene", 1030)]))
  expect library.add_all("DB-5", batch, run: " \u{200b}") fails BlankName {}
  expect Fs.files == before
}

// This is byte for byte what the version before runs saved for 1028, 1030 and 1033.
const without_runs = """
  \{
    "name": "DB-5",
    "tolerance": 10.00,
    "entries": \{
      "limonene": \{
        "count": 3,
        "lowest": 1028.00,
        "highest": 1033.00,
        "total": 3091.00
      }
    }
  }

  """

test "a phase with no runs is saved as it was before there were any" {
  library = new_library()
  indices: List<Index> = [1028, 1030, 1033]
  for index in indices { _ = library.add("DB-5", "limonene", index) }
  expect saved_text() == without_runs
}

// What the version before runs read a phase's file as, before it saved any change.
data EarlierPhase is Json { name: Text, tolerance: Width, entries: Map<Text, Entry> }

test "the version before runs refuses a phase that has them, and so can't save over it" {
  Fs.write_file(db5_file, without_runs)
  expect json.decode_saved<EarlierPhase>(saved_text()).entries.size == 1
  _ = new_library().add("DB-5", each("limonene", "linalool"), 1030, run: "A")
  expect json.decode_saved<EarlierPhase>(saved_text()) fails json.Error { .. }
}

const with_runs = `
  {"name": "DB-5", "tolerance": 10.00,
   "entries": {"limonene": {"count": 4, "lowest": 1028.00, "highest": 1036.00, "total": 4127.00}},
   "sources": {"limonene": {
     "unlabelled": {"count": 2, "lowest": 1028.00, "highest": 1033.00, "total": 2061.00},
     "runs": {"A": 1036.00, "B": 1030.00}}}}
  `

test "a saved phase's runs are read back" {
  Fs.write_file(db5_file, with_runs)
  expect new_library().add("DB-5", "limonene", 1031, run: "B") fails Rejection.index_differs(1030)
}

test "a file is damaged if an entry isn't what its measurements make it" {
  damaged = each(
    with_runs.replace(`"count": 4`, `"count": 5`),
    with_runs.replace("4127.00", "4127.01"),
    with_runs.replace(`"highest": 1036.00`, `"highest": 1037.00`),
    with_runs.replace(`"highest": 1036.00`, `"highest": 1035.00`),
    with_runs.replace(`4, "lowest": 1028.00`, `4, "lowest": 1027.00`),
    with_runs.replace(`4, "lowest": 1028.00`, `4, "lowest": 1029.00`),
    with_runs.replace(`"sources": {"limonene"`, `"sources": {"linalool"`),
    with_runs.replace(`"B"`, `"A"`),
    with_runs.replace(`"B": 1030.00`, `"B": 92233720368547758.07`),
    with_runs.replace(`"runs"`, `"note": "", "runs"`),
  )

  Fs.write_file(db5_file, damaged)
  library = open()
  expect library.add("DB-5", "linalool", 1099, run: "A") fails DamagedFile { .. }
  expect saved_text() == damaged
}

fn runs_of(library: Library) -> List<(Text, Int)> {
  library.phase("DB-5").runs().map(run => (run.name, run.count))
}

test "runs and their measurements are listed in the byte order of names" {
  library = new_library()
  expect runs_of(library) == []
  _ = library.add("DB-5", "limonene", 1031, run: "a")
  _ = library.add("DB-5", "limonene", 1032, run: "R2")
  peaks = batch_of([("α-pinene", 939), ("limonene", 1030), ("Z-ocimene", 1037)])
  _ = library.add_all("DB-5", peaks, run: "R10")
  _ = library.add_all("DB-5", batch_of([("limonene", 1090)]), run: "all rejected")

  phase = library.phase("DB-5")
  expect runs_of(library) == [("R10", 3), ("R2", 1), ("a", 1)]
  expect phase.measurements_in(each("R10", " R\u{200b}10")) == peaks.reversed()
  expect phase.measurements_of("limonene") is some(found)
    and found.labelled.map(one => (one.run, one.index))
      == [("R10", 1030), ("R2", 1032), ("a", 1031)]
    and found.unlabelled is none
}

test "an entry's unlabelled measurements are listed apart from those in runs" {
  Fs.write_file(db5_file, without_runs)
  library = new_library()
  saved = library.phase("DB-5").entries["limonene"]
  expect library.phase("DB-5").measurements_of("limonene")
    == Breakdown { labelled: [], unlabelled: saved }

  _ = library.add("DB-5", "limonene", 1036, run: "A")
  _ = library.add("DB-5", "limonene", 1027)
  expect library.phase("DB-5").measurements_of("limonene") is some(found)
    and found.labelled == [Labelled { run: "A", index: 1036 }]
    and found.unlabelled is some(part)
    and (part.count, part.lowest, part.highest, part.index()) == (4, 1027, 1033, 1029.5)
}

test "a run or an entry that isn't there has nothing to list" {
  library = new_library()
  _ = library.add("DB-5", "limonene", 1030, run: "A")
  phase = library.phase("DB-5")
  expect phase.measurements_in("a") == []
  expect phase.measurements_in("\u{200b}") fails BlankName {}
  expect phase.measurements_of(each("linalool", "limonene\u{200b}", "")) is none
}

test "a measurement with a run takes the room that README.md says" {
  library = new_library()
  _ = library.add("DB-5", "linalool", 1099, run: "A")
  start = saved_text().size
  _ = library.add("DB-5", "linalool", 1099, run: "day 2")
  expect saved_text().size - start == 21 + "day 2".size

  second = saved_text().size
  _ = library.add("DB-5", "limonene", 1030, run: "A")
  entry_size = 117
  expect saved_text().size - second == entry_size + 21 + "A".size + 40 + "limonene".size

  third = saved_text().size
  _ = library.add("DB-5", "limonene", 1030)
  expect saved_text().size - third == 131
}
