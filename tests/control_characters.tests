// Names have control characters, as a fixed-width or garbled export may leave in them.

import retention { ControlCharacter, Library, Measurement, NothingMatches }
import system { FakeDisk }
import ./helpers {
  batch_of, counts, db5_file, has_control, library_with, message_of, new_library, open,
}

with Fs, Disk, FileInfo, FileControl = FakeDisk.new()

fn library_with_limonene() -> Library { library_with([("limonene", 1030, "A")]) }

test "a control character doesn't make a second entry, run or phase" {
  library = library_with_limonene()
  expect message_of(() => library.add("DB-5", "limonene\u{0}\u{0}", 1300, run: "A"))
    .contains("U+0000")
  expect message_of(() => library.add("DB-5", "limonene", 1030, run: "A\u{0}")).contains("U+0000")
  expect message_of(() => library.rename("DB-5", "limonene", "limo\u{96}nene")).contains("U+0096")
  expect message_of(() => library.add_phase("DB-5\u{7f}", 10)).contains("U+007F")
  expect library.phase_names() == ["DB-5"] and counts(library) == [("limonene", 1)]
}

test "one control character fails a whole batch, but a tab is white space" {
  library = library_with_limonene()
  batch = batch_of([("linalool", 1099), ("\u{1a}", 1100)])
  expect message_of(() => library.add_all("DB-5", batch)).contains("U+001A")
  _ = library.add("DB-5", "ethyl\tacetate", 610)
  expect counts(library) == [("limonene", 1), ("ethyl acetate", 1)]
}

// Each way for a new name to reach the library.
type Way = compound | run | batch_compound | batch_run | empty_batch_run | new_name | new_phase

fn Way.send(self, library: Library, name: Str) -> Text {
  linalool = Measurement { compound: "linalool", index: 1099 }
  named = Measurement { compound: name, index: 1030 }
  message_of(() => match self {
    :compound => { _ = library.add("DB-5", name, 1030) }
    :run => { _ = library.add("DB-5", "limonene", 1030, run: name) }
    :batch_compound => { _ = library.add_all("DB-5", [linalool, named]) }
    :batch_run => { _ = library.add_all("DB-5", [linalool], run: name) }
    :empty_batch_run => { _ = library.add_all("DB-5", [], run: name) }
    :new_name => { _ = library.rename("DB-5", "limonen", name) }
    :new_phase => library.add_phase(name, 10)
  })
}

test "a new name is refused for just the control characters, wherever it has one" {
  library = library_with_limonene()
  way = each(Way.all)
  (before, after) = each(("", "limonene"), ("DB-", "5"), ("DB-5", ""))
  for code in 0..=0xa1 {
    _ = library.add("DB-5", "limonen", 1030)
    files = copy Fs.files
    name = "{before}{Char(u8(code))}{after}"
    message = way.send(library, name)
    if has_control(name) {
      expect message.contains("U+{code.hex(4).upper_ascii()}") and Fs.files == files
    } else {
      expect message == "accepted"
    }
  }
}

test "the message has the first control character, whatever else is in the name" {
  name = each("\u{1b}\u{0}", "\t\u{feff}a\u{1b}b\u{1}")
  expect each(Way.all).send(library_with_limonene(), name).contains("U+001B")
}

test "a compound's control character is reported ahead of its run's, and both ahead of a blank" {
  library = new_library()
  run = "A\u{1}"
  batch = batch_of([("", 1030), ("linalool\u{2}", 1099)])
  expect library.add("DB-5", "limonene\u{2}", 1030, run) fails ControlCharacter {
    character: '\u{2}',
  }

  expect library.add_all("DB-5", batch, run) fails ControlCharacter { character: '\u{2}' }
  expect library.add("DB-5", " ", 1030, run) fails ControlCharacter { character: '\u{1}' }
}

// Opens a library whose phase was saved when control characters were accepted.
fn old_library() -> Library {
  Fs.write_file(
    "phase-db-1--d0aebc6b0ce7d943.json",
    `
      {"name": "DB-1\u0000", "tolerance": 10.00, "entries": {
        "limonene\u0000": {"count": 2, "lowest": 1030.00, "highest": 1032.00, "total": 2062.00},
        "limonene": {"count": 1, "lowest": 1034.00, "highest": 1034.00, "total": 1034.00}},
      "sources": {
        "limonene\u0000": {"runs": {"A\u0000": 1030.00, "B": 1032.00}},
        "limonene": {"runs": {"C": 1034.00}}}}
      `,
  )

  open()
}

const db1 = "DB-1\u{0}"

test "what was saved with a control character is still listed, withdrawn and renamed" {
  library = old_library()
  expect library.phase_names() == [db1]
  library.add_phase(db1, 10)

  saved = Measurement { compound: "limonene\u{0}", index: 1030 }
  expect library.phase(db1).measurements_in("A\u{0}") == [saved]
  expect library.withdraw(db1, "limonene\u{0}", run: "A\u{0}") == saved
  joined = library.rename(db1, "limonene\u{0}", "limonene")
  expect joined.count == 2 and joined.index() == 1033
}

test "such a phase is still searched and added to, and such a run is withdrawn whole" {
  library = old_library()
  expect library.search(db1, 1031, 0).map(one => one.compound) == ["limonene\u{0}"]
  expect library.phase(db1).measurements_of("limonene\u{0}")?.labelled.size == 2
  expect library.add(db1, "limonene", 1036).count == 2
  expect library.withdraw_run(db1, "A\u{0}").size == 1
}

test "a saved name with a control character can't be added to, or be a rename's new name" {
  library = old_library()
  expect library.add(db1, "limonene\u{0}", 1032, run: "B") fails ControlCharacter { .. }
  expect library.add(db1, "linalool", 1099, run: "A\u{0}") fails ControlCharacter { .. }
  expect library.rename(
    db1,
    each("limonene", "limonene\u{0}"),
    "limonene\u{0}",
  ) fails ControlCharacter { character: '\u{0}' }
}

test "unlabelled measurements that were saved with a control character go by that exact name" {
  Fs.write_file(db5_file, `
    {"name": "DB-5", "tolerance": 10.00, "entries": {
      "limonene\u0000": {"count": 2, "lowest": 1030.00, "highest": 1032.00, "total": 2062.00}}}
    `)

  library = open()
  expect library.withdraw_unlabelled("DB-5", "limonene") fails NothingMatches {}
  taken = library.withdraw_unlabelled("DB-5", "limonene\u{0}")
  expect (taken.count, taken.index()) == (2, 1031)
  expect library.phase("DB-5").entries.size == 0
}
