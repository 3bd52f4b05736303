// An analyst takes mistaken measurements out again.

import grants { fake_folder }
import io
import retention {
  BlankName, DamagedFile, Index, Library, Measurement, NothingMatches, Rejection, UnknownPhase,
}
import system { FakeDisk }

with Fs, Disk, FileInfo, FileControl = FakeDisk.new()

const db5_file = "phase-db-5-d464e65579eedece.json"

fn new_library() -> Library {
  library = Library.open(fake_folder())
  library.add_phase("DB-5", 10)
  library
}

// The count, lowest, highest and index of a compound's entry on DB-5.
fn numbers_of(library: Library, compound: Str) -> (Int, Index, Index, Index) {
  phase = library.phase("DB-5")
  entry = phase.entries[compound]
  (entry.count, entry.lowest, entry.highest, entry.index())
}

test "once a mistyped measurement is withdrawn, the true ones are accepted" {
  library = new_library()
  _ = library.add("DB-5", "limonene", 1300, run: "A")
  expect library.add("DB-5", "limonene", 1030, run: "B") fails Rejection.too_wide(270, 10)
  expect library.withdraw("DB-5", "limonene", run: "A")
    == Measurement { compound: "limonene", index: 1300 }
  expect library.search("DB-5", 1300, 500) == [] and library.phase("DB-5").runs() == []

  _ = library.add("DB-5", "limonene", 1030, run: "B")
  _ = library.add("DB-5", "limonene", 1031, run: "C")
  expect numbers_of(library, "limonene") == (2, 1030, 1031, 1030.5)
}

test "a range keeps its end for as long as some measurement is there" {
  library = new_library()
  _ = library.add("DB-5", "limonene", 1030, run: "A")
  _ = library.add("DB-5", "limonene", 1030, run: "B")
  _ = library.add("DB-5", "limonene", 1035.01, run: "C")
  expect library.withdraw("DB-5", "limo\u{200b}nene", run: "A").compound == "limonene"
  expect numbers_of(library, "limonene") == (2, 1030, 1035.01, 1032.5)
  _ = library.withdraw("DB-5", "limonene", run: " B\u{200b}")
  expect numbers_of(library, "limonene") == (1, 1035.01, 1035.01, 1035.01)
}

test "a withdrawn measurement is judged afresh if it's added again" {
  library = new_library()
  _ = library.add("DB-5", "limonene", 1030, run: "A")
  _ = library.withdraw("DB-5", "limonene", run: "A")
  _ = library.add("DB-5", "limonene", 1045, run: "B")
  expect library.add("DB-5", "limonene", 1030, run: "A") fails Rejection.too_wide(15, 10)
  expect library.add("DB-5", "limonene", 1040, run: "A").count == 2
}

test "a phase whose runs have all been withdrawn is saved as it was before them" {
  library = new_library()
  _ = library.add("DB-5", "limonene", 1030)
  before = copy Fs.files
  _ = library.add("DB-5", "limonene", 1036, run: "A")
  _ = library.withdraw("DB-5", "limonene", run: "A")
  expect Fs.files == before
}

test "a withdrawal with a slip in a name changes nothing" {
  library = new_library()
  _ = library.add("DB-5", "limonene", 1030, run: "A")
  _ = library.add("DB-5", "linalool", 1099)
  before = copy Fs.files
  expect library.withdraw("DB-5", each("Limonene", "linalool"), run: "A") fails NothingMatches {}
  expect library.withdraw("DB-5", "limonene", run: "a") fails NothingMatches {}
  expect library.withdraw("DB-5", "limonene", run: "\u{200b}") fails BlankName {}
  expect library.withdraw("DB-5", " ", run: "A") fails BlankName {}
  expect Fs.files == before
}

type Withdrawal = one

fn Withdrawal.make(self, library: Library, phase: Str) {
  match self {
    :one => { _ = library.withdraw(phase, "limonene", run: "A") }
  }
}

test "an unknown phase, a busy library and a damaged file are reported as when adding" {
  library = new_library()
  _ = library.add("DB-5", "limonene", 1030, run: "A")
  _ = library.add("DB-5", "limonene", 1032)
  before = copy Fs.files
  withdrawal = each(Withdrawal.all)
  expect withdrawal.make(library, "DB-1") fails UnknownPhase { name: "DB-1" }
  fake_folder().with_open("library.lock", file => {
    file.lock(:exclusive)
    expect withdrawal.make(library, "DB-5") fails io.Error { reason: :busy, .. }
  })

  expect Fs.files == before
  Fs.write_file(db5_file, "[]")
  expect withdrawal.make(library, "DB-5") fails DamagedFile { .. }
  expect Fs.files[db5_file] == "[]".bytes
}
