import system { FakeDisk }
import ./tests/helpers { batch_of, db5_file, new_library, open }

with Fs, Disk, FileInfo, FileControl = FakeDisk.new()

test "a phase is still there when the library is opened again" {
  new_library().add_phase("DB-WAX", 20)
  library = open()
  expect library.phase_names() == ["DB-5", "DB-WAX"]
  expect library.phase(" db-wax").name == "DB-WAX" and library.phase("DB-WAX").tolerance == 20
  expect library.phase("DB-1") fails UnknownPhase { name: "DB-1" }
}

test "a phase can be added again, but only with the same tolerance" {
  library = new_library()
  library.add_phase("DB-WAX", 20)
  library.add_phase("db-5", 10)
  expect library.add_phase("db-5", 15) fails ToleranceDiffers { name: "DB-5", tolerance: 10 }
  expect library.phase("DB-5").tolerance == 10 and library.phase_names() == ["DB-5", "DB-WAX"]
}

test "adding a phase again keeps its entries, whichever way its tolerance differs" {
  library = new_library()
  library.add_phase("DB-WAX", 20)
  _ = library.add("DB-5", "limonene", 1030)
  before = copy Fs.files
  library.add_phase("db-5", 10)
  expect library.add_phase("DB-5", each(9.99, 10.01)) fails ToleranceDiffers { tolerance: 10, .. }
  expect Fs.files == before
}

test "a peak goes from a ladder to a search" {
  library = new_library()
  Fs.write_file("runs/ladder.csv", "carbons,time\n10,6\n11,9\n")
  ladder = library.load_ladder("runs/ladder.csv")
  _ = library.add("DB-5", "limonene", ladder.index_of(6.87))
  expect library.add("db-5", " limonene ", ladder.index_of(6.93)).count == 2

  found = open().search("DB-5", 1032, 5)
  expect found.map(each => (each.compound, each.index, each.spread)) == [("limonene", 1030, 2)]
}

test "a refused measurement changes no file" {
  library = new_library()
  library.add_phase("DB-WAX", 20)
  _ = library.add("DB-5", "limonene", 1030)
  before = copy Fs.files
  expect library.add("DB-5", "limonene", 1040.01) fails Rejection.too_wide(10.01, 10)
  expect library.add("DB-1", "limonene", 1030) fails UnknownPhase { name: "DB-1" }
  expect library.add("DB-5", "", 1030) fails BlankName {}
  expect Fs.files == before
}

test "an entry takes measurements until its count or total is full" {
  library = open()
  Fs.write_file(db5_file, `
    {"name": "DB-5", "tolerance": 10, "entries": {
      "air": {"count": 9223372036854775806, "lowest": 0, "highest": 0, "total": 0},
      "tar": {"count": 92233720368547, "lowest": 1000, "highest": 1000, "total": 92233720368547000}}}
    `)

  expect library.add("DB-5", "air", 1).count == Int.max_value()
  expect library.add("DB-5", "air", 1) fails Rejection.overflow
  expect library.add("DB-5", "tar", 1000) fails Rejection.overflow
  expect library.add("DB-5", "tar", 1010.01) fails Rejection.too_wide(10.01, 10)
}

test "a standard that's measured in every run keeps being accepted" {
  library = new_library()
  for run in 1..=300 { expect library.add("DB-5", "limonene", 1030).count == run }
}

test "an unknown phase isn't taken for an empty one" {
  library = new_library()
  expect library.search("DB-5", 1030, 100) == []
  expect library.search("DB-1", 1030, 100) fails UnknownPhase { name: "DB-1" }
}

test "a batch goes on past a rejected measurement" {
  library = new_library()
  batch = batch_of([("limonene", 1030), ("limonene", 1050), ("limonene ", 1032)])
  expect library.add_all("DB-5", batch) is [:merged(_), :rejected(:too_wide(20, 10)), :merged(_)]
  expect library.search("DB-5", 1031, 0).map(each => each.count) == [2]
}

test "a batch's outcome has the entry as that measurement left it" {
  library = new_library()
  _ = library.add("DB-5", "limonene", 1030)
  outcomes = library.add_all("DB-5", batch_of([("limonene", 1034), ("limonene", 1026)]))
  expect outcomes is [:merged(first), :merged(second)]
    and (first.count, first.lowest, first.highest) == (2, 1030, 1034)
    and (second.count, second.lowest, second.highest) == (3, 1026, 1034)
    and second == library.phase("DB-5").entries["limonene"]
}

test "a batch that fails saves none of its measurements" {
  library = new_library()
  expect library.add_all("DB-5", batch_of([("limonene", 1030), ("", 1099)])) fails BlankName {}
  expect library.phase("DB-5").entries.size == 0
  expect library.add_all("DB-1", []) fails UnknownPhase { name: "DB-1" }
}

test "a blank name is reported ahead of an unknown phase, unless it's a batch's compound" {
  library = new_library()
  expect library.add("DB-1", " ", 1030) fails BlankName {}
  expect library.add_all("DB-1", batch_of([("limonene", 1030)]), run: " ") fails BlankName {}
  expect library.add_all("DB-1", batch_of([(" ", 1030)])) fails UnknownPhase(e)
    and "{e}" == "the library has no phase called DB-1"
}
