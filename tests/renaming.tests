// An analyst mends a compound's name.

import grants { fake_folder }
import io
import retention {
  BlankName, DamagedFile, Index, IndexUnits, Library, Measurement, NothingMatches, Rejection,
  RunDiffers, UnknownPhase,
}
import system { FakeDisk }
import ./helpers { db5_file, library_with, new_library, numbers_of }

with Fs, Disk, FileInfo, FileControl = FakeDisk.new()

fn listing(library: Library, run: Str) -> List<(Text, Index)> {
  library.phase("DB-5").measurements_in(run).map(one => (one.compound, one.index))
}

test "a renamed compound is searched, listed and sent again by its new name" {
  library = library_with([("limonen", 1030, "A"), ("limonen", 1032, "B")])
  renamed = library.rename("DB-5", "limonen", "limonene")
  expect (renamed.count, renamed.index(), renamed.spread()) == (2, 1031, 2)
  expect library.search("DB-5", 1031, 5).map(one => one.compound) == ["limonene"]
  expect listing(library, "A") == [("limonene", 1030)]
  expect library.add_all("DB-5", [Measurement { compound: "limonene", index: 1030 }], run: "A")
    == [:already_recorded(renamed)]
}

test "two entries become one, whose measurements are withdrawn by the new name" {
  library =
    library_with([("Limonene", 1028, "A"), ("Limonene", 1030, "B"), ("limonene", 1033, "C")])
  expect numbers_of(library.rename("DB-5", "Limonene", "limonene")) == (3, 1028, 1033, 1030.33)
  expect library.withdraw("DB-5", "Limonene", run: "A") fails NothingMatches {}
  expect library.withdraw("DB-5", "limonene", run: "A").index == 1028
  expect library.search("DB-5", 1030, 100).map(one => (one.count, one.index, one.spread))
    == [(2, 1031.5, 3)]
}

test "an entry that was saved uncleaned joins its twin, and stays unlabelled" {
  Fs.write_file(db5_file, """
    \{"name": "DB-5", "tolerance": 10.00, "entries": \{
      "limonene\u{200b}": \{"count": 2, "lowest": 1030.00, "highest": 1031.00, "total": 2061.00},
      "limonene": \{"count": 1, "lowest": 1034.00, "highest": 1034.00, "total": 1034.00}}}
    """)

  library = library_with([("limonene", 1036, "A")])
  renamed = library.rename("DB-5", "limonene\u{200b}", each("limonene", "limonene\u{200b}"))
  expect (renamed.count, renamed.index()) == (4, 1032.75)

  phase = library.phase("DB-5")
  listed = phase.measurements_of("limonene") else panic("limonene has an entry")
  expect listed.labelled.map(one => (one.run, one.index)) == [("A", 1036)]
  expect listed.unlabelled.map(numbers_of) == (3, 1030, 1034, 1031.67)
  expect phase.entries.keys() == ["limonene"]
}

test "a rename cleans the new name, keeps to its compound and phase, and forgets the old name" {
  library = library_with([("pinene", 933, "A"), ("limonene", 1030, "A")])
  library.add_phase("DB-WAX", 10)
  _ = library.add("DB-WAX", "pinene", 1025, run: "A")
  _ = library.rename("DB-5", "pinene", " alpha\u{a0} pinene\u{200b}")
  expect listing(library, "A") == [("alpha pinene", 933), ("limonene", 1030)]
  expect library.phase("DB-WAX").measurements_in("A")
    == [Measurement { compound: "pinene", index: 1025 }]
  expect library.add("DB-5", "pinene", 977, run: "B").count == 1
}

test "a rename to the same name, or with a slip in a name, changes nothing" {
  library = library_with([("limonene", 1030, "A")])
  before = copy Fs.files
  expect numbers_of(library.rename("DB-5", "limonene", " limonene ")) == (1, 1030, 1030, 1030)
  expect library.rename("DB-5", "limonene", "\u{200b}") fails BlankName {}
  expect library.rename(
    "DB-5",
    each("Limonene", " limonene", "camphor", ""),
    "camphor",
  ) fails NothingMatches {}
  expect library.rename("DB-1", "limonene", "camphor") fails UnknownPhase { name: "DB-1" }
  expect Fs.files == before and listing(library, "A") == [("limonene", 1030)]
}

test "entries that are too far apart stay apart, and the reason has their whole spread" {
  library = library_with([
    ("limonen", 1041, each(none, some("A"))),
    ("limonen", 1045, "B"),
    ("limonene", 1030, each(none, some("C"))),
    ("limonene", 1028, "D"),
  ])

  before = copy Fs.files
  expect library.rename("DB-5", "limonen", "limonene") fails Rejection.too_wide(17, 10)
  expect library.rename("DB-5", "limonene", "limonen") fails Rejection.too_wide(17, 10)
  expect Fs.files == before
}

test "the spread of the two together may equal the tolerance" {
  library = library_with([("a", 1030, none), ("b", 1040, none), ("c", 1040.01, none)])
  expect library.rename("DB-5", "c", "a") fails Rejection.too_wide(10.01, 10)
  expect library.rename("DB-5", "b", "a").spread() == 10
}

test "a run with both names at different indices stops a rename, whatever the spread would be" {
  other: Index = each(1030.01, 1090)
  library = library_with([
    ("limonen", 1030, "B"),
    ("limonen", 1030, "A"),
    ("limonene", other, "B"),
    ("limonene", other, "A"),
  ])

  before = copy Fs.files
  reason = RunDiffers { run: "A", under_old_name: 1030, under_new_name: other }
  expect library.rename("DB-5", "limonen", "limonene") fails RunDiffers(found) and found == reason
  expect "{reason}" == "run A has the old name at 1030.00, and the new name at {other}"
  expect Fs.files == before
}

test "a run that was sent again under the old name still counts once" {
  library = library_with([("limonen", 1030, "A"), ("limonen", 1032, "B")])
  first = library.rename("DB-5", "limonen", "limonene")
  expect library.add("DB-5", "limonen", 1030, run: "A").count == 1
  expect library.rename("DB-5", "limonen", "limonene") == first
  expect listing(library, "A") == [("limonene", 1030)]
}

test "a total or a count that wouldn't fit is rejected, but a run that's in both only counts once" {
  largest = Index(IndexUnits.units(Int.max_value()))
  Fs.write_file(db5_file, """
    \{"name": "DB-5", "tolerance": 10, "entries": \{
      "air": \{"count": {Int.max_value()}, "lowest": 0, "highest": 0, "total": 0}}}
    """)

  run = each(none, some("B"))
  library = library_with([
    ("gas", 0, run),
    ("pitch", largest, run),
    ("tar", largest, each(none, some("C"))),
    ("soot", largest, "A"),
    ("Soot", largest, "A"),
  ])

  before = copy Fs.files
  expect library.rename("DB-5", "gas", "air") fails Rejection.overflow
  expect library.rename("DB-5", "pitch", "tar") fails Rejection.overflow
  expect Fs.files == before
  expect numbers_of(library.rename("DB-5", "Soot", "soot")) == (1, largest, largest, largest)
}

test "a phase with no runs is saved as if the name had been right all along" {
  _ = library_with([("limonene", 1030, none), ("limonene", 1034, none)])
  expected = copy Fs.files[db5_file]
  fake_folder().remove(db5_file)

  library = library_with([("limonen", 1030, none), (each("limonen", "limonene"), 1034, none)])
  _ = library.rename("DB-5", "limonen", "limonene")
  expect Fs.files[db5_file] == expected
}

test "an entry that was saved with nothing visible in its name can be given one" {
  Fs.write_file(db5_file, """
    \{"name": "DB-5", "tolerance": 10.00, "entries": \{
      "\u{200b}": \{"count": 1, "lowest": 1030.00, "highest": 1030.00, "total": 1030.00}}}
    """)

  library = new_library()
  expect library.rename("DB-5", "\u{200b}", "\u{200b}") fails BlankName {}
  expect library.rename("DB-5", "\u{200b}", "limonene").index() == 1030
}

test "the size cap, a busy library and a damaged file are reported as when adding" {
  library = library_with([("limonen", 1030, "A")])
  before = copy Fs.files
  full = Library.open(fake_folder().with_max_file_size(Fs.files[db5_file].size))
  expect full.rename("DB-5", "limonen", "limonene") fails io.Error { reason: :too_large, .. }
  expect full.rename("DB-5", "limonen", "limonen").count == 1
  fake_folder().with_open("library.lock", file => {
    file.lock(:exclusive)
    expect library.rename("DB-5", "limonen", "limonene") fails io.Error { reason: :busy, .. }
  })

  expect Fs.files == before
  expect full.rename("DB-5", "limonen", "Limonen").count == 1

  Fs.write_file(db5_file, "[]")
  expect library.rename("DB-5", "Limonen", "limonene") fails DamagedFile { .. }
  expect Fs.files[db5_file] == "[]".bytes
}
