// Names have control characters, as a fixed-width or garbled export may leave in them.

import grants { fake_folder }
import retention { Library, Measurement }
import system { FakeDisk }

with Fs, Disk, FileInfo, FileControl = FakeDisk.new()

fn new_library() -> Library {
  library = Library.open(fake_folder())
  library.add_phase("DB-5", 10)
  _ = library.add("DB-5", "limonene", 1030, run: "A")
  library
}

fn message_of<T: Owned, E: Shown>(call: fn() -> T fails E) -> Text {
  _ = call() catch e { return "{e}" }
  "accepted"
}

fn counts(library: Library) -> List<(Text, Int)> {
  library.search("DB-5", 1030, 1000).map(one => (one.compound, one.count))
}

test "a control character doesn't make a second entry, run or phase" {
  library = new_library()
  expect message_of(() => library.add("DB-5", "limonene\u{0}\u{0}", 1300, run: "A"))
    .contains("U+0000")
  expect message_of(() => library.add("DB-5", "limonene", 1030, run: "A\u{0}")).contains("U+0000")
  expect message_of(() => library.rename("DB-5", "limonene", "limo\u{96}nene")).contains("U+0096")
  expect message_of(() => library.add_phase("DB-5\u{7f}", 10)).contains("U+007F")
  expect library.phase_names() == ["DB-5"] and counts(library) == [("limonene", 1)]
}

test "one control character fails a whole batch, but a tab is white space" {
  library = new_library()
  batch = [
    Measurement { compound: "linalool", index: 1099 },
    Measurement { compound: "\u{1a}", index: 1100 },
  ]

  expect message_of(() => library.add_all("DB-5", batch)).contains("U+001A")
  _ = library.add("DB-5", "ethyl\tacetate", 610)
  expect counts(library) == [("limonene", 1), ("ethyl acetate", 1)]
}

// Opens a library whose phase was saved when control characters were accepted.
fn old_library() -> Library {
  Fs.write_file(
    "phase-db-1--d0aebc6b0ce7d943.json",
    `
      {"name": "DB-1\u0000", "tolerance": 10.00, "entries": {
        "limonene\u0000": {"count": 2, "lowest": 1030.00, "highest": 1032.00, "total": 2062.00},
        "limonene": {"count": 1, "lowest": 1034.00, "highest": 1034.00, "total": 1034.00}},
      "sources": {
        "limonene\u0000": {"runs": {"A\u0000": 1030.00, "B": 1032.00}},
        "limonene": {"runs": {"C": 1034.00}}}}
      `,
  )

  Library.open(fake_folder())
}

const db1 = "DB-1\u{0}"

test "what was saved with a control character is still listed, withdrawn and renamed" {
  library = old_library()
  expect library.phase_names() == [db1]
  library.add_phase(db1, 10)

  saved = Measurement { compound: "limonene\u{0}", index: 1030 }
  expect library.phase(db1).measurements_in("A\u{0}") == [saved]
  expect library.withdraw(db1, "limonene\u{0}", run: "A\u{0}") == saved
  joined = library.rename(db1, "limonene\u{0}", "limonene")
  expect joined.count == 2 and joined.index() == 1033
}

test "such a phase is still searched and added to, and such a run is withdrawn whole" {
  library = old_library()
  expect library.search(db1, 1031, 0).map(one => one.compound) == ["limonene\u{0}"]
  expect library.phase(db1).measurements_of("limonene\u{0}")?.labelled.size == 2
  expect library.add(db1, "limonene", 1036).count == 2
  expect library.withdraw_run(db1, "A\u{0}").size == 1
}
