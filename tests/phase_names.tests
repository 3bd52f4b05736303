// Which names mean the same phase, and which a new phase may have.

import retention { BlankName, InvisibleCharacter, ToleranceDiffers, UnknownPhase }
import system { FakeDisk }
import ./helpers { message_of, new_library, open, write_uncleaned_db1 }

with Fs, Disk, FileInfo, FileControl = FakeDisk.new()

test "a phase's name ignores case beyond ASCII too, and how an accent was typed" {
  library = open()
  library.add_phase("β-Dex modifié", 10)
  typed = each("Β-DEX MODIFIÉ", "β-Dex modifie\u{301}", "\u{a0}β-dex modifié")
  expect library.phase(typed).name == "β-Dex modifié"
  expect library.add_phase(typed, 5) fails ToleranceDiffers { .. }
}

test "phases with similar names keep their own entries" {
  library = open()
  long = "poly(dimethylsiloxane) with a share of phenyl groups of "
  phases: List<Text> = ["DB-5", "DB5", "DB 5", "DB-5ms", "{long}5%", "{long}50%"]
  for name in phases {
    library.add_phase(name, 10)
    _ = library.add(name, "on {name}", 1030)
  }

  for name in phases {
    expect library.search(name, 1030, 0).map(one => one.compound) == ["on {name}"]
  }
}

test "the white space inside a phase's name is kept as it's typed" {
  library = open()
  phases: List<Text> = ["DB  5", "DB 5", "DB\u{a0}5"]
  for name in phases { library.add_phase(name, 10) }
  expect library.phase_names() == phases
}

test "a phase may have any visible name but a blank one" {
  library = open()
  name = each("SE-30/OV-101", "../../etc/passwd", "/tmp/x", "..", "a\nb", "ポリ".repeat(200))
  library.add_phase(name, 5)
  expect library.phase_names() == [name]
  expect Fs.files.keys().all(file => not file.contains("/"))
  expect library.add_phase(" ", 5) fails BlankName {}
}

test "a phase's name that's pasted with a byte-order mark doesn't start a second phase" {
  library = new_library()
  expect library.add_phase("\u{feff}DB-5", 10) fails InvisibleCharacter { character: '\u{feff}' }
  expect library.phase_names() == ["DB-5"]
}

test "the message has the code of the first invisible character" {
  start = "a new phase's name can't have the invisible character"
  expect message_of(() => open().add_phase("\u{feff}DB-5", 10)) == "{start} U+FEFF"
  expect message_of(() => open().add_phase("DB\u{ad}5\u{200b}", 10)) == "{start} U+00AD"
  expect message_of(() => open().add_phase("DB-5\u{e0001}", 10)) == "{start} U+E0001"
  expect message_of(() => open().add_phase(" \u{200b} ", 10)) == "{start} U+200B"
}

test "a phase that's already saved with an invisible character works as before" {
  write_uncleaned_db1()
  library = open()
  expect library.phase_names() == ["\u{feff}DB-1"]
  library.add_phase(each("\u{feff}DB-1", " \u{feff}db-1"), 10)
  expect library.add_phase("\u{feff}DB-1", 5) fails ToleranceDiffers { tolerance: 10, .. }
  expect library.phase("\u{feff}DB-1").entries.size == 3
  expect library.phase("DB-1") fails UnknownPhase { .. }
}
