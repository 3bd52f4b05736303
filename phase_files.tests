import grants { fake_folder }
import system { FakeDisk }
import unicode
import ./retention { ControlCharacter, InvisibleCharacter, Library, Rejection }
import ./tests/helpers {
  batch_of, db5_file, has_control, library_with, message_of, new_library, open, saved_text,
}

with Fs, Disk, FileInfo, FileControl = FakeDisk.new()

test "a phase's file keeps its name from one version to the next" {
  expect file_of(each("DB-5", " db-5 ")) == "phase-db-5-d464e65579eedece.json"
}

test "any phase gets a short, plain file name" (name: Text) {
  file = file_of(name + each("", "/../..", "é".repeat(500)))
  expect is_phase_file(file) and file.size < 100
  expect file.bytes.all(byte => byte is 'a'..='z' | '0'..='9' | '-' | '.')
}

test "names with the same hint get different files" {
  expect file_of("SE-30/OV-101") != file_of("SE-30 OV-101")
}

test "other files aren't taken for phases" {
  file = file_of("DB-5")
  expect not is_phase_file(each("ladder.csv", "phase-notes.json", "._{file}", "{file}.bak"))
}

test "phases are listed by name, and other files are ignored" {
  library = open()
  for name in ["db-1", " OV-101 ", "Se\u{301}phase", "DB-5"] { library.add_phase(name, 10) }
  for file in ["ladder.csv", "phase-notes.json", "{db5_file}.bak", "old/a.json"] {
    Fs.write_file(file, "not a phase")
  }

  expect library.phase_names() == ["DB-5", "OV-101", "Séphase", "db-1"]
}

test "a backup that's named like a phase's file stops the listing, but not a search" {
  library = library_with([("limonene", 1030, none)])
  backup = "phase-old-db-5-d464e65579eedece.json"
  Fs.write_file(backup, saved_text())
  expect library.phase_names() fails DamagedFile(e) and e.file == backup
  expect library.search("DB-5", 1030, 0).map(one => one.compound) == ["limonene"]

  fake_folder().rename(backup, "phase-db-5-d464e65579eedece-20270107.json")
  expect library.phase_names() == ["DB-5"]
}

test "a phase is found by the name that it was added with" (name: Text) {
  library = open()
  typed = each("{name}x", "x{name}", "x\u{200b}{name}")
  if has_control(name) or typed.char_list().any(unicode.is_default_ignorable) {
    if has_control(name) {
      expect library.add_phase(typed, 10) fails ControlCharacter { .. }
    } else {
      expect library.add_phase(typed, 10) fails InvisibleCharacter { .. }
    }

    expect library.phase_names() == []

    // An earlier version would have saved it.
    save(fake_folder(), Phase.new(names.trim(typed), 10))
  }

  library.add_phase(typed, 10)
  _ = library.add(typed, "limonene", 1030)
  expect library.phase_names().map(listed => library.search(listed, 1030, 0).size) == [1]
}

const saved_phase = `
  {"name": "DB-5", "tolerance": 10.00, "entries": {
    "limonene": {"count": 2, "lowest": 1027.00, "highest": 1031.00, "total": 2058.00}}}
  `

test "a saved phase is read back" {
  Fs.write_file(db5_file, saved_phase)
  expect open().phase("DB-5").entries["limonene"].index() == 1029
}

test "a tolerance can be mended in the phase's file, if every entry fits it" {
  library = library_with([("limonene", 1030, none), ("limonene", 1038, none)])
  saved = saved_text()
  Fs.write_file(db5_file, saved.replace(`"tolerance": 10.00`, `"tolerance": 8`))
  expect library.add("DB-5", "limonene", 1039) fails Rejection.too_wide(9, 8)
  library.add_phase("DB-5", 8)
  expect message_of(() => library.add_phase("DB-5", 10)) == "DB-5 already has a tolerance of 8.00"

  Fs.write_file(db5_file, saved.replace(`"tolerance": 10.00`, `"tolerance": 7.99`))
  expect library.search("DB-5", 1030, 5) fails DamagedFile { .. }
}

test "a damaged file is reported, and isn't overwritten" {
  damaged = each(
    "",
    saved_phase.first_bytes(60),
    saved_phase.replace("DB-5", "DB-1"),
    saved_phase.replace("10.00", "3.99"),
    saved_phase.replace("2058.00", "2062.01"),
    saved_phase.replace("1027.00", "-1"),
    saved_phase.replace(`"count": 2`, `"count": 0`),
    saved_phase.replace(`"count": 2`, `"count": 9223372036854775807`),
    saved_phase.replace(`"count"`, `"note": "", "count"`),
    saved_phase.replace(`"name"`, `"note": "", "name"`),
    saved_phase.replace("2058.00", "2053.99"),
    saved_phase.replace(
      "}}}",
      `}, "limonene": {"count": 1, "lowest": 5, "highest": 5, "total": 5}}}`,
    ),
  )

  Fs.write_file(db5_file, damaged)
  library = open()
  expect library.phase("DB-5") fails DamagedFile { .. }
  expect library.phase_names() fails DamagedFile { .. }
  expect library.add_phase("DB-5", 10) fails DamagedFile { .. }
  expect library.add("DB-5", "linalool", 1099) fails DamagedFile { .. }
  expect library.add_all("DB-5", batch_of([("linalool", 1099)])) fails DamagedFile { .. }
  expect library.search("DB-5", 1030, 5) fails DamagedFile { .. }
  expect Fs.files[db5_file] == damaged.bytes
}

test "a damaged file doesn't stop work on another phase" {
  library = new_library()
  library.add_phase("DB-WAX", 20)
  Fs.write_file(db5_file, "")
  _ = library.add("DB-WAX", "limonene", 1200)
  expect library.search("DB-WAX", 1200, 0).size == 1
}

test "a file that can't be read isn't taken for a missing one" {
  Fs.write_file(db5_file, saved_phase)
  library = Library.open(fake_folder().with_max_file_size(100))
  expect library.add_phase("DB-5", 10) fails io.Error { reason: :too_large, .. }
  expect library.search("DB-5", 1030, 5) fails io.Error { reason: :too_large, .. }
  expect library.phase_names() fails io.Error { reason: :too_large, .. }
  expect Fs.files[db5_file] == saved_phase.bytes
}

test "a phase that has reached the size cap can still be searched" {
  library = Library.open(fake_folder().with_max_file_size(250))
  library.add_phase("DB-5", 10)
  _ = library.add("DB-5", "limonene", 1030)
  expect library.add("DB-5", "linalool", 1099) fails io.Error { reason: :too_large, .. }
  expect library.search("DB-5", 1030, 100).map(each => each.compound) == ["limonene"]
}

test "a change that would go over the size cap changes no file" {
  library = Library.open(fake_folder().with_max_file_size(250))
  library.add_phase("DB-5", 10)
  before = copy Fs.files
  batch = batch_of([("limonene", 1030), ("linalool", 1099)])
  expect library.add_all("DB-5", batch) fails io.Error { reason: :too_large, .. }
  expect library.add_phase("x".repeat(250), 10) fails io.Error { reason: :too_large, .. }
  expect Fs.files == before
}
