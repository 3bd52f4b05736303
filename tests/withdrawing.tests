// An analyst takes mistaken measurements out again.

import grants { fake_folder }
import io
import json
import retention {
  BlankName, DamagedFile, Entry, Index, IndexUnits, Library, Measurement, NothingMatches, Rejection,
  UnknownPhase,
}
import system { FakeDisk }
import ./helpers { batch_of, db5_file, library_with, new_library, numbers_of, saved_text }

with Fs, Disk, FileInfo, FileControl = FakeDisk.new()

fn entry_of(library: Library, compound: Str) -> Entry { library.phase("DB-5").entries[compound] }

test "once a mistyped measurement is withdrawn, the true ones are accepted" {
  library = new_library()
  _ = library.add("DB-5", "limonene", 1300, run: "A")
  expect library.add("DB-5", "limonene", 1030, run: "B") fails Rejection.too_wide(270, 10)
  expect library.withdraw("DB-5", "limonene", run: "A")
    == Measurement { compound: "limonene", index: 1300 }
  expect library.search("DB-5", 1300, 500) == [] and library.phase("DB-5").runs() == []

  _ = library.add("DB-5", "limonene", 1030, run: "B")
  _ = library.add("DB-5", "limonene", 1031, run: "C")
  expect numbers_of(entry_of(library, "limonene")) == (2, 1030, 1031, 1030.5)
}

test "a range keeps its end for as long as some measurement is there" {
  library = new_library()
  _ = library.add("DB-5", "limonene", 1030, run: "A")
  _ = library.add("DB-5", "limonene", 1030, run: "B")
  _ = library.add("DB-5", "limonene", 1035.01, run: "C")
  expect library.withdraw("DB-5", "limo\u{200b}nene", run: "A").compound == "limonene"
  expect numbers_of(entry_of(library, "limonene")) == (2, 1030, 1035.01, 1032.5)
  _ = library.withdraw("DB-5", "limonene", run: " B\u{200b}")
  expect numbers_of(entry_of(library, "limonene")) == (1, 1035.01, 1035.01, 1035.01)
}

test "a withdrawn measurement is judged afresh if it's added again" {
  library = new_library()
  _ = library.add("DB-5", "limonene", 1030, run: "A")
  _ = library.withdraw("DB-5", "limonene", run: "A")
  _ = library.add("DB-5", "limonene", 1045, run: "B")
  expect library.add("DB-5", "limonene", 1030, run: "A") fails Rejection.too_wide(15, 10)
  expect library.add("DB-5", "limonene", 1040, run: "A").count == 2
}

test "a phase whose runs have all been withdrawn is saved as it was before them" {
  library = new_library()
  _ = library.add("DB-5", "limonene", 1030)
  before = copy Fs.files
  _ = library.add("DB-5", "limonene", 1036, run: "A")
  _ = library.withdraw("DB-5", "limonene", run: "A")
  expect Fs.files == before
}

test "a withdrawal with a slip in a name changes nothing" {
  library = new_library()
  _ = library.add("DB-5", "limonene", 1030, run: "A")
  _ = library.add("DB-5", "linalool", 1099)
  before = copy Fs.files
  expect library.withdraw("DB-5", each("Limonene", "linalool"), run: "A") fails NothingMatches {}
  expect library.withdraw("DB-5", "limonene", run: "a") fails NothingMatches {}
  expect library.withdraw("DB-5", "limonene", run: "\u{200b}") fails BlankName {}
  expect library.withdraw("DB-5", " ", run: "A") fails BlankName {}
  expect library.withdraw_run("DB-5", "a") fails NothingMatches {}
  expect library.withdraw_run("DB-5", "") fails BlankName {}
  expect library.withdraw_unlabelled("DB-5", each(" linalool", "")) fails NothingMatches {}
  expect Fs.files == before
}

test "withdrawing a run with a bad ladder narrows each entry that it had spread" {
  library = new_library()
  _ = library.add_all("DB-5", batch_of([("limonene", 1030), ("linalool", 1099)]), run: "A")
  shifted = batch_of([("limonene", 1038), ("linalool", 1107), ("camphor", 1152)])
  _ = library.add_all("DB-5", shifted, run: "B")
  _ = library.add("DB-5", "limonene", 1031, run: "C")
  expect library.add("DB-5", "limonene", 1027, run: "D") fails Rejection.too_wide(11, 10)

  phase = library.phase("DB-5")
  listed = batch_of([("camphor", 1152), ("limonene", 1038), ("linalool", 1107)])
  expect phase.runs().map(run => (run.name, run.count)) == [("A", 2), ("B", 3), ("C", 1)]
  expect phase.measurements_in("B") == listed
  expect library.withdraw_run("DB-5", each("B", " B\u{200b}")) == listed

  expect not library.phase("DB-5").entries.has("camphor")
  expect numbers_of(entry_of(library, "linalool")) == (1, 1099, 1099, 1099)
  expect numbers_of(entry_of(library, "limonene")) == (2, 1030, 1031, 1030.5)
  merged = library.add("DB-5", "limonene", 1027, run: "D")
  expect (merged.count, merged.index(), merged.spread()) == (3, 1029.33, 4)
}

test "measurements that were saved before there were runs are withdrawn apart from those in one" {
  Fs.write_file(db5_file, `
    {"name": "DB-5", "tolerance": 10.00, "entries": {
      "limonene": {"count": 3, "lowest": 1028.00, "highest": 1033.00, "total": 3091.00}}}
    `)

  library = new_library()
  expect library.add("DB-5", "limonene", 1039, run: "A") fails Rejection.too_wide(11, 10)
  merged = library.add("DB-5", "limonene", 1036, run: "A")
  expect (merged.count, merged.index()) == (4, 1031.75)

  listed = library.phase("DB-5").measurements_of("limonene") else panic("limonene has an entry")
  expect listed.labelled.map(one => (one.run, one.index)) == [("A", 1036)]
  expect listed.unlabelled is some(part)
    and (part.count, part.lowest, part.highest, part.index()) == (3, 1028, 1033, 1030.33)

  if each(true, false) {
    _ = library.withdraw_run("DB-5", "A")
    expect numbers_of(entry_of(library, "limonene")) == (3, 1028, 1033, 1030.33)
  } else {
    expect listed.unlabelled == library.withdraw_unlabelled("DB-5", "limonene")
    expect numbers_of(entry_of(library, "limonene")) == (1, 1036, 1036, 1036)
  }
}

test "an entry that was saved uncleaned is withdrawn by its exact name, and its twin stays" {
  pasted = each("limonene\u{200b}", "\u{200b}")
  Fs.write_file(db5_file, """
    \{"name": "DB-5", "tolerance": 10.00, "entries": \{
      "{pasted}": \{"count": 1, "lowest": 1090.00, "highest": 1090.00, "total": 1090.00},
      "limonene": \{"count": 1, "lowest": 1030.00, "highest": 1030.00, "total": 1030.00}}}
    """)

  library = new_library()
  listed = library.phase("DB-5").measurements_of(pasted)
  taken = library.withdraw_unlabelled("DB-5", pasted)
  expect (taken.count, taken.index()) == (1, 1090) and listed?.unlabelled == taken
  expect library.withdraw_unlabelled("DB-5", pasted) fails NothingMatches {}
  expect library.search("DB-5", 1030, 100).map(one => (one.compound, one.index))
    == [("limonene", 1030)]
}

test "a withdrawal only reaches its own phase, which stays even if it's empty" {
  library = new_library()
  library.add_phase("DB-WAX", 10)
  _ = library.add("DB-5", "limonene", 1030, run: "A")
  _ = library.add("DB-WAX", "limonene", 1200, run: "A")
  _ = library.withdraw_run("DB-5", "A")
  expect library.phase_names() == ["DB-5", "DB-WAX"] and library.phase("DB-5").entries.size == 0

  expect library.withdraw_run("DB-5", "A") fails NothingMatches {}
  expect library.withdraw("DB-WAX", "linalool", run: "A") fails NothingMatches {}
  expect library.withdraw_unlabelled("DB-WAX", "limonene") fails NothingMatches {}
  expect library.phase("DB-WAX").entries["limonene"].index() == 1200
  expect library.withdraw_run("DB-1", "A") fails UnknownPhase { name: "DB-1" }
}

test "a full entry has room again after a withdrawal" {
  library = new_library()
  largest = Index(IndexUnits.units(Int.max_value()))
  _ = library.add("DB-5", "tar", largest, run: "A")
  expect library.add("DB-5", "tar", largest, run: "A").count == 1
  expect library.add("DB-5", "tar", largest, run: "B") fails Rejection.overflow
  _ = library.withdraw_run("DB-5", "A")
  expect library.add("DB-5", "tar", largest, run: "B").index() == largest
}

type Withdrawal = one | run | unlabelled

fn Withdrawal.make(self, library: Library, phase: Str) {
  match self {
    :one => { _ = library.withdraw(phase, "limonene", run: "A") }
    :run => { _ = library.withdraw_run(phase, "A") }
    :unlabelled => { _ = library.withdraw_unlabelled(phase, "limonene") }
  }
}

test "an unknown phase, a busy library and a damaged file are reported as when adding" {
  library = new_library()
  _ = library.add("DB-5", "limonene", 1030, run: "A")
  _ = library.add("DB-5", "limonene", 1032)
  before = copy Fs.files
  withdrawal = each(Withdrawal.all)
  expect withdrawal.make(library, "DB-1") fails UnknownPhase { name: "DB-1" }
  fake_folder().with_open("library.lock", file => {
    file.lock(:exclusive)
    expect withdrawal.make(library, "DB-5") fails io.Error { reason: :busy, .. }
  })

  expect Fs.files == before
  Fs.write_file(db5_file, "[]")
  expect withdrawal.make(library, "DB-5") fails DamagedFile { .. }
  expect Fs.files[db5_file] == "[]".bytes
}

test "a withdrawal works at the size cap, however tightly the file was written" {
  library = new_library()
  _ = library.add_all("DB-5", List.filled_by(30, n => Measurement { compound: "C{n}", index: 900 }))
  _ = library.add("DB-5", "limonene", 1000.5)
  _ = library.add("DB-5", "limonene", 999, run: "A")
  _ = library.add("DB-5", "limonene", 1000.55, run: "B")

  usual = saved_text()
  unspaced = usual.words().list().join("")
  written = each(usual, unspaced, unspaced.replace(".00", "").replace(".50", ".5"))
  Fs.write_file(db5_file, written)

  withdrawal = each(Withdrawal.all)
  withdrawal.make(Library.open(fake_folder().with_max_file_size(written.size)), "DB-5")
  expect Fs.files[db5_file].size < written.size
  expect library.phase("DB-5").entries.size == 31
  expect numbers_of(entry_of(library, "limonene")) == match withdrawal {
    :one | :run => (2, 1000.5, 1000.55, 1000.52)
    :unlabelled => (2, 999, 1000.55, 999.78)
  }
}

test "a file that's kept tight by a withdrawal is laid out as usual by the next add" {
  library =
    library_with([("limonene", 1030.5, "A"), ("limonene", 1032, "B"), ("linalool", 1099, none)])
  usual = saved_text()
  Fs.write_file(db5_file, usual.words().list().join(""))

  _ = library.withdraw_run("DB-5", "B")
  tight = saved_text()
  expect not tight.bytes.any(byte => byte.is_space())
  expect tight.contains(`"tolerance":10,`) and tight.contains(`"A":1030.5}`)

  _ = library.add("DB-5", "limonene", 1032, run: "B")
  expect saved_text() == usual
}

test "a run can be sent again at the size cap" {
  batch = batch_of([("limonene", 1030), ("linalool", 1099)])
  _ = new_library().add_all("DB-5", batch, run: "A")
  full = Library.open(fake_folder().with_max_file_size(Fs.files[db5_file].size))
  expect full.add_all("DB-5", batch, run: "A") is [:already_recorded(_), :already_recorded(_)]
  expect full.add_all("DB-5", batch, run: "B") fails io.Error { reason: :too_large, .. }
}

test "writing a file tightly changes no name or number" (name: Text, index: Index) {
  library = new_library()
  _ = library.add("DB-5", "NAME", index, run: "run 1.00")

  // The name is written into the file, since an earlier version saved some that `add` now refuses.
  compound: Text = each("({name})", `1.0"2.00\`, `\"0.0,`, "1.0\u{0}")
  Fs.write_file(db5_file, Fs.files[db5_file].replace(`"NAME"`, json.encode(compound)))
  expected = library.phase("DB-5")
  _ = library.add("DB-5", "limonene", 1030, run: "A")
  tight = json.encode(library.phase("DB-5"))
  Fs.write_file(db5_file, tight)

  _ = library.withdraw_run("DB-5", "A")
  expect library.phase("DB-5") == expected and Fs.files[db5_file].size < tight.size
}
