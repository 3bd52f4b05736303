// What the tests share. It only uses the package as a caller would.

import grants { fake_folder }
import retention { Entry, Index, Ladder, Library, Measurement }
import system { FakeDisk }

with Fs, Disk, FileInfo, FileControl = FakeDisk.new()

// This is written out, so that a change to how files are named can't go unnoticed.
pub const db5_file = "phase-db-5-d464e65579eedece.json"

// Opens the library in the test's folder, and adds nothing to it.
pub fn open() -> Library { Library.open(fake_folder()) }

// Opens the library, and gives it the phase DB-5 with a tolerance of 10.
pub fn new_library() -> Library {
  library = open()
  library.add_phase("DB-5", 10)
  library
}

// Returns a new library with these measurements on DB-5, each with its compound, index and run.
pub fn library_with(measurements: [(Str, Index, Str?)]) -> Library {
  library = new_library()
  for (compound, index, run) in measurements { _ = library.add("DB-5", compound, index, run) }
  library
}

pub fn batch_of(peaks: [(Str, Index)]) -> List<Measurement> {
  peaks.map(((compound, index)) => Measurement { compound, index })
}

// The compound and count of each entry on DB-5, from the one that's closest to 1030.
pub fn counts(library: Library) -> List<(Text, Int)> {
  library.search("DB-5", 1030, 1000).map(one => (one.compound, one.count))
}

// An entry's count, lowest, highest and index.
pub fn numbers_of(entry: Entry) -> (Int, Index, Index, Index) {
  (entry.count, entry.lowest, entry.highest, entry.index())
}

// What DB-5's file has in it.
pub fn saved_text() -> Text { Fs.files[db5_file].utf8_lossy() }

// The message that a call fails with, or else "accepted".
pub fn message_of<T: Owned, E: Shown>(call: fn() -> T fails E) -> Text {
  _ = call() catch e { return "{e}" }
  "accepted"
}

// The two ways for a ladder's CSV to reach the package.
pub type Source = text | file

pub fn Source.load(self, contents: Str, allow_gaps: Bool = false) -> Ladder {
  if self is :text { return retention.parse_ladder(contents, allow_gaps) }
  Fs.write_file("ladder.csv", contents)
  open().load_ladder("ladder.csv", allow_gaps)
}

// This is the tests' own list of the control characters, which doesn't share the package's.
pub fn has_control(name: Str) -> Bool {
  name.char_list().any(c => Int(c) is 0..=0x8 | 0xe..=0x1f | 0x7f..=0x84 | 0x86..=0x9f)
}

// Writes a phase as it was saved before names were cleaned, under the file name that it got then.
pub fn write_uncleaned_db1() {
  Fs.write_file(
    "phase----db-1-d0a9d5b62c230ca9.json",
    """
      \{"name": "\u{feff}DB-1", "tolerance": 10.00, "entries": \{
        "limonene\u{200b}": \{"count": 1, "lowest": 1090.00, "highest": 1090.00, "total": 1090.00},
        "ethyl\u{a0} acetate": \{"count": 1, "lowest": 610.00, "highest": 610.00, "total": 610.00},
        "\u{200b}": \{"count": 1, "lowest": 600.00, "highest": 600.00, "total": 600.00}}}
      """,
  )
}
