import grants { fake_folder }
import system { FakeDisk }
import unicode
import ./tests/helpers { batch_of, db5_file, message_of, new_library, open }

with Fs, Disk, FileInfo, FileControl = FakeDisk.new()

test "a phase is still there when the library is opened again" {
  new_library().add_phase("DB-WAX", 20)
  library = open()
  expect library.phase_names() == ["DB-5", "DB-WAX"]
  expect library.phase(" db-wax").name == "DB-WAX" and library.phase("DB-WAX").tolerance == 20
  expect library.phase("DB-1") fails UnknownPhase { name: "DB-1" }
}

test "phases are listed by name, and other files are ignored" {
  library = open()
  for name in ["db-1", " OV-101 ", "Se\u{301}phase", "DB-5"] { library.add_phase(name, 10) }
  for file in ["ladder.csv", "phase-notes.json", "{db5_file}.bak", "old/a.json"] {
    Fs.write_file(file, "not a phase")
  }

  expect library.phase_names() == ["DB-5", "OV-101", "Séphase", "db-1"]
}

fn has_control(name: Str) -> Bool {
  name.char_list().any(c => Int(c) is 0..=0x8 | 0xe..=0x1f | 0x7f..=0x84 | 0x86..=0x9f)
}

test "a phase is found by the name that it was added with" (name: Text) {
  library = open()
  typed = each("{name}x", "x{name}", "x\u{200b}{name}")
  if has_control(name) or typed.char_list().any(unicode.is_default_ignorable) {
    if has_control(name) {
      expect library.add_phase(typed, 10) fails ControlCharacter { .. }
    } else {
      expect library.add_phase(typed, 10) fails InvisibleCharacter { .. }
    }

    expect library.phase_names() == []

    // An earlier version would have saved it.
    phase_files.save(fake_folder(), Phase.new(names.tidy(typed), 10))
  }

  library.add_phase(typed, 10)
  _ = library.add(typed, "limonene", 1030)
  expect library.phase_names().map(listed => library.search(listed, 1030, 0).size) == [1]
}

test "a phase's name ignores case beyond ASCII too, and how an accent was typed" {
  library = open()
  library.add_phase("β-Dex modifié", 10)
  typed = each("Β-DEX MODIFIÉ", "β-Dex modifie\u{301}", "\u{a0}β-dex modifié")
  expect library.phase(typed).name == "β-Dex modifié"
  expect library.add_phase(typed, 5) fails ToleranceDiffers { .. }
}

test "phases with similar names keep their own entries" {
  library = open()
  long = "poly(dimethylsiloxane) with a share of phenyl groups of "
  phases: List<Text> = ["DB-5", "DB5", "DB 5", "DB-5ms", "{long}5%", "{long}50%"]
  for name in phases {
    library.add_phase(name, 10)
    _ = library.add(name, "on {name}", 1030)
  }

  for name in phases {
    expect library.search(name, 1030, 0).map(one => one.compound) == ["on {name}"]
  }
}

test "a phase can be added again, but only with the same tolerance" {
  library = new_library()
  library.add_phase("DB-WAX", 20)
  library.add_phase("db-5", 10)
  expect library.add_phase("db-5", 15) fails ToleranceDiffers { name: "DB-5", tolerance: 10 }
  expect library.phase("DB-5").tolerance == 10 and library.phase_names() == ["DB-5", "DB-WAX"]
}

test "adding a phase again keeps its entries, whichever way its tolerance differs" {
  library = new_library()
  library.add_phase("DB-WAX", 20)
  _ = library.add("DB-5", "limonene", 1030)
  before = copy Fs.files
  library.add_phase("db-5", 10)
  expect library.add_phase("DB-5", each(9.99, 10.01)) fails ToleranceDiffers { tolerance: 10, .. }
  expect Fs.files == before
}

test "a phase may have any visible name but a blank one" {
  library = open()
  name = each("SE-30/OV-101", "../../etc/passwd", "/tmp/x", "..", "a\nb", "ポリ".repeat(200))
  library.add_phase(name, 5)
  expect library.phase_names() == [name]
  expect Fs.files.keys().all(file => not file.contains("/"))
  expect library.add_phase(" ", 5) fails BlankName {}
}

const saved_phase = `
  {"name": "DB-5", "tolerance": 10.00, "entries": {
    "limonene": {"count": 2, "lowest": 1027.00, "highest": 1031.00, "total": 2058.00}}}
  `

test "a saved phase is read back" {
  Fs.write_file(db5_file, saved_phase)
  expect open().phase("DB-5").entries["limonene"].index() == 1029
}

test "a damaged file is reported, and isn't overwritten" {
  damaged = each(
    "",
    saved_phase.first_bytes(60),
    saved_phase.replace("DB-5", "DB-1"),
    saved_phase.replace("10.00", "3.99"),
    saved_phase.replace("2058.00", "2062.01"),
    saved_phase.replace("1027.00", "-1"),
    saved_phase.replace(`"count": 2`, `"count": 0`),
    saved_phase.replace(`"count": 2`, `"count": 9223372036854775807`),
    saved_phase.replace(`"count"`, `"note": "", "count"`),
    saved_phase.replace(`"name"`, `"note": "", "name"`),
    saved_phase.replace("2058.00", "2053.99"),
    saved_phase.replace(
      "}}}",
      `}, "limonene": {"count": 1, "lowest": 5, "highest": 5, "total": 5}}}`,
    ),
  )

  Fs.write_file(db5_file, damaged)
  library = open()
  expect library.phase("DB-5") fails DamagedFile { .. }
  expect library.phase_names() fails DamagedFile { .. }
  expect library.add_phase("DB-5", 10) fails DamagedFile { .. }
  expect library.add("DB-5", "linalool", 1099) fails DamagedFile { .. }
  expect library.add_all("DB-5", batch_of([("linalool", 1099)])) fails DamagedFile { .. }
  expect library.search("DB-5", 1030, 5) fails DamagedFile { .. }
  expect Fs.files[db5_file] == damaged.bytes
}

test "a damaged file doesn't stop work on another phase" {
  library = new_library()
  library.add_phase("DB-WAX", 20)
  Fs.write_file(db5_file, "")
  _ = library.add("DB-WAX", "limonene", 1200)
  expect library.search("DB-WAX", 1200, 0).size == 1
}

test "a file that can't be read isn't taken for a missing one" {
  Fs.write_file(db5_file, saved_phase)
  library = Library.open(fake_folder().with_max_file_size(100))
  expect library.add_phase("DB-5", 10) fails io.Error { reason: :too_large, .. }
  expect library.search("DB-5", 1030, 5) fails io.Error { reason: :too_large, .. }
  expect library.phase_names() fails io.Error { reason: :too_large, .. }
  expect Fs.files[db5_file] == saved_phase.bytes
}

test "a peak goes from a ladder run to a search" {
  library = new_library()
  Fs.write_file("runs/ladder.csv", "carbons,time\n10,6\n11,9\n")
  ladder = library.load_ladder("runs/ladder.csv")
  _ = library.add("DB-5", "limonene", ladder.index_of(6.87))
  expect library.add("db-5", " limonene ", ladder.index_of(6.93)).count == 2

  found = open().search("DB-5", 1032, 5)
  expect found.map(each => (each.compound, each.index, each.spread)) == [("limonene", 1030, 2)]
}

test "a refused measurement changes no file" {
  library = new_library()
  library.add_phase("DB-WAX", 20)
  _ = library.add("DB-5", "limonene", 1030)
  before = copy Fs.files
  expect library.add("DB-5", "limonene", 1040.01) fails Rejection.too_wide(10.01, 10)
  expect library.add("DB-1", "limonene", 1030) fails UnknownPhase { name: "DB-1" }
  expect library.add("DB-5", "", 1030) fails BlankName {}
  expect Fs.files == before
}

test "an entry takes measurements until its count or total is full" {
  library = open()
  Fs.write_file(db5_file, `
    {"name": "DB-5", "tolerance": 10, "entries": {
      "air": {"count": 9223372036854775806, "lowest": 0, "highest": 0, "total": 0},
      "tar": {"count": 92233720368547, "lowest": 1000, "highest": 1000, "total": 92233720368547000}}}
    `)

  expect library.add("DB-5", "air", 1).count == Int.max_value()
  expect library.add("DB-5", "air", 1) fails Rejection.overflow
  expect library.add("DB-5", "tar", 1000) fails Rejection.overflow
  expect library.add("DB-5", "tar", 1010.01) fails Rejection.too_wide(10.01, 10)
}

test "a standard that's measured in every run keeps being accepted" {
  library = new_library()
  for run in 1..=300 { expect library.add("DB-5", "limonene", 1030).count == run }
}

test "an unknown phase isn't taken for an empty one" {
  library = new_library()
  expect library.search("DB-5", 1030, 100) == []
  expect library.search("DB-1", 1030, 100) fails UnknownPhase { name: "DB-1" }
}

test "any compound's name is saved and found again" (name: Text) {
  library = new_library()
  compound = "({name})"
  if has_control(name) {
    expect library.add("DB-5", compound, 1030) fails ControlCharacter { .. }
    return
  }

  _ = library.add("DB-5", compound, 1030)
  expect library.add("DB-5", library.search("DB-5", 1030, 0)[0].compound, 1032).count == 2
}

test "a phase that has reached the size cap can still be searched" {
  library = Library.open(fake_folder().with_max_file_size(250))
  library.add_phase("DB-5", 10)
  _ = library.add("DB-5", "limonene", 1030)
  expect library.add("DB-5", "linalool", 1099) fails io.Error { reason: :too_large, .. }
  expect library.search("DB-5", 1030, 100).map(each => each.compound) == ["limonene"]
}

test "a change that would go over the size cap changes no file" {
  library = Library.open(fake_folder().with_max_file_size(250))
  library.add_phase("DB-5", 10)
  before = copy Fs.files
  batch = batch_of([("limonene", 1030), ("linalool", 1099)])
  expect library.add_all("DB-5", batch) fails io.Error { reason: :too_large, .. }
  expect library.add_phase("x".repeat(250), 10) fails io.Error { reason: :too_large, .. }
  expect Fs.files == before
}

test "a batch goes on past a rejected measurement" {
  library = new_library()
  batch = batch_of([("limonene", 1030), ("limonene", 1050), ("limonene ", 1032)])
  expect library.add_all("DB-5", batch) is [:merged(_), :rejected(:too_wide(20, 10)), :merged(_)]
  expect library.search("DB-5", 1031, 0).map(each => each.count) == [2]
}

test "a batch's outcome has the entry as that measurement left it" {
  library = new_library()
  _ = library.add("DB-5", "limonene", 1030)
  outcomes = library.add_all("DB-5", batch_of([("limonene", 1034), ("limonene", 1026)]))
  expect outcomes is [:merged(first), :merged(second)]
    and (first.count, first.lowest, first.highest) == (2, 1030, 1034)
    and (second.count, second.lowest, second.highest) == (3, 1026, 1034)
    and second == library.phase("DB-5").entries["limonene"]
}

test "a batch and a single measurement agree on which names are one compound" {
  library = new_library()
  library.add_phase("DB-WAX", 20)
  peaks: List<(Str, Index)> = [
    ("n-butylaniline", 1300),
    ("N-butylaniline", 1301),
    ("\u{a0}N-butylaniline ", 1303),
    ("cafe\u{301}stol", 2500),
    ("caféstol", 2502),
  ]

  for (compound, measured) in peaks { _ = library.add("DB-5", compound, measured) }
  _ = library.add_all("DB-WAX", batch_of(peaks))
  expect library.search(each("DB-5", "DB-WAX"), 1300, 2000).map(one => (one.compound, one.count))
    == [("n-butylaniline", 1), ("N-butylaniline", 2), ("caféstol", 2)]
}

test "a batch that fails saves none of its measurements" {
  library = new_library()
  expect library.add_all("DB-5", batch_of([("limonene", 1030), ("", 1099)])) fails BlankName {}
  expect library.phase("DB-5").entries.size == 0
  expect library.add_all("DB-1", []) fails UnknownPhase { name: "DB-1" }
}

// The compound, index and count of each candidate.
fn rows_of(found: [Candidate]) -> List<(Text, Index, Int)> {
  found.map(one => (one.compound, one.index, one.count))
}

test "a name that's pasted with invisible characters meets its compound's tolerance" {
  library = new_library()
  _ = library.add("DB-5", "limonene", 1030)
  expect library.add("DB-5", "limo\u{ad}nene", 1090) fails Rejection.too_wide(60, 10)
  expect library.add("DB-5", "\u{feff} limonene\u{200b}", 1032).count == 2
  expect rows_of(library.search("DB-5", 1031, 100)) == [("limonene", 1031, 2)]
}

test "any white space inside a name is one ordinary space" {
  library = new_library()
  batch = batch_of([
    ("ethyl acetate", 610),
    ("ethyl\u{a0}\u{200b} acetate", 612),
    ("ethyl\u{a0}acetate", 650),
    ("Ethyl acetate", 650),
  ])

  expect library.add_all("DB-5", batch)
    is [:merged(_), :merged(_), :rejected(:too_wide(40, 10)), :merged(_)]
  expect rows_of(library.search("DB-5", 611, 100))
    == [("ethyl acetate", 611, 2), ("Ethyl acetate", 650, 1)]
}

test "a compound's name is blank if none of it can be seen" {
  library = new_library()
  name = each("\u{200b}", "\u{200b} \u{ad}")
  expect library.add("DB-5", name, 1100) fails BlankName {}
  expect library.add_all("DB-5", batch_of([("linalool", 1099), (name, 1100)])) fails BlankName {}
  expect library.phase("DB-5").entries.size == 0
}

// Writes a phase as it was saved before names were cleaned, under the file name that it got then.
fn write_uncleaned_db1() {
  Fs.write_file(
    "phase----db-1-d0a9d5b62c230ca9.json",
    """
      \{"name": "\u{feff}DB-1", "tolerance": 10.00, "entries": \{
        "limonene\u{200b}": \{"count": 1, "lowest": 1090.00, "highest": 1090.00, "total": 1090.00},
        "ethyl\u{a0} acetate": \{"count": 1, "lowest": 610.00, "highest": 610.00, "total": 610.00},
        "\u{200b}": \{"count": 1, "lowest": 600.00, "highest": 600.00, "total": 600.00}}}
      """,
  )
}

test "a saved entry keeps its uncleaned name, and new measurements go to the cleaned one" {
  write_uncleaned_db1()
  library = open()
  db1 = "\u{feff}DB-1"
  _ = library.add(db1, "limonene\u{200b}", 1030)
  _ = library.add_all(db1, batch_of([("ethyl\u{a0} acetate", 612)]))
  expect rows_of(library.search(db1, 1030, 60))
    == [("limonene", 1030, 1), ("limonene\u{200b}", 1090, 1)]
  expect rows_of(library.search(db1, 600, 60))
    == [("\u{200b}", 600, 1), ("ethyl\u{a0} acetate", 610, 1), ("ethyl acetate", 612, 1)]
}

test "a phase's name that's pasted with a byte-order mark doesn't start a second phase" {
  library = new_library()
  expect library.add_phase("\u{feff}DB-5", 10) fails InvisibleCharacter { character: '\u{feff}' }
  expect library.phase_names() == ["DB-5"]
}

test "the message has the code of the first invisible character" {
  start = "a new phase's name can't have the invisible character"
  expect message_of(() => open().add_phase("\u{feff}DB-5", 10)) == "{start} U+FEFF"
  expect message_of(() => open().add_phase("DB\u{ad}5\u{200b}", 10)) == "{start} U+00AD"
  expect message_of(() => open().add_phase("DB-5\u{e0001}", 10)) == "{start} U+E0001"
  expect message_of(() => open().add_phase(" \u{200b} ", 10)) == "{start} U+200B"
}

test "a phase that's already saved with an invisible character works as before" {
  write_uncleaned_db1()
  library = open()
  expect library.phase_names() == ["\u{feff}DB-1"]
  library.add_phase(each("\u{feff}DB-1", " \u{feff}db-1"), 10)
  expect library.add_phase("\u{feff}DB-1", 5) fails ToleranceDiffers { tolerance: 10, .. }
  expect library.phase("\u{feff}DB-1").entries.size == 3
  expect library.phase("DB-1") fails UnknownPhase { .. }
}

test "the white space inside a phase's name is kept as it's typed" {
  library = open()
  phases: List<Text> = ["DB  5", "DB 5", "DB\u{a0}5"]
  for name in phases { library.add_phase(name, 10) }
  expect library.phase_names() == phases
}
