// Which names mean the same compound, when they're typed or pasted with characters that can't be
// seen, and with any kind of white space.

import retention {
  BlankName, Candidate, ControlCharacter, Index, Library, Measurement, Outcome, Rejection,
}
import system { FakeDisk }
import ./helpers { batch_of, counts, has_control, new_library, open, write_uncleaned_db1 }

with Fs, Disk, FileInfo, FileControl = FakeDisk.new()

// The compound, index and count of each candidate.
fn rows_of(found: [Candidate]) -> List<(Text, Index, Int)> {
  found.map(one => (one.compound, one.index, one.count))
}

test "a name that's pasted with invisible characters meets its compound's tolerance" {
  library = new_library()
  _ = library.add("DB-5", "limonene", 1030)
  expect library.add("DB-5", "limo\u{ad}nene", 1090) fails Rejection.too_wide(60, 10)
  expect library.add("DB-5", "\u{feff} limonene\u{200b}", 1032).count == 2
  expect rows_of(library.search("DB-5", 1031, 100)) == [("limonene", 1031, 2)]
}

test "any white space inside a name is one ordinary space" {
  library = new_library()
  batch = batch_of([
    ("ethyl acetate", 610),
    ("ethyl\u{a0}\u{200b} acetate", 612),
    ("ethyl\u{a0}acetate", 650),
    ("Ethyl acetate", 650),
  ])

  expect library.add_all("DB-5", batch)
    is [:merged(_), :merged(_), :rejected(:too_wide(40, 10)), :merged(_)]
  expect rows_of(library.search("DB-5", 611, 100))
    == [("ethyl acetate", 611, 2), ("Ethyl acetate", 650, 1)]
}

test "a compound's name is blank if none of it can be seen" {
  library = new_library()
  name = each("\u{200b}", "\u{200b} \u{ad}")
  expect library.add("DB-5", name, 1100) fails BlankName {}
  expect library.add_all("DB-5", batch_of([("linalool", 1099), (name, 1100)])) fails BlankName {}
  expect library.phase("DB-5").entries.size == 0
}

test "a batch and a single measurement agree on which names are one compound" {
  library = new_library()
  library.add_phase("DB-WAX", 20)
  peaks: List<(Str, Index)> = [
    ("n-butylaniline", 1300),
    ("N-butylaniline", 1301),
    ("\u{a0}N-butylaniline ", 1303),
    ("cafe\u{301}stol", 2500),
    ("caféstol", 2502),
  ]

  for (compound, measured) in peaks { _ = library.add("DB-5", compound, measured) }
  _ = library.add_all("DB-WAX", batch_of(peaks))
  expect library.search(each("DB-5", "DB-WAX"), 1300, 2000).map(one => (one.compound, one.count))
    == [("n-butylaniline", 1), ("N-butylaniline", 2), ("caféstol", 2)]
}

test "any compound's name is saved and found again" (name: Text) {
  library = new_library()
  compound = "({name})"
  if has_control(name) {
    expect library.add("DB-5", compound, 1030) fails ControlCharacter { .. }
    return
  }

  _ = library.add("DB-5", compound, 1030)
  expect library.add("DB-5", library.search("DB-5", 1030, 0)[0].compound, 1032).count == 2
}

test "a saved entry keeps its uncleaned name, and new measurements go to the cleaned one" {
  write_uncleaned_db1()
  library = open()
  db1 = "\u{feff}DB-1"
  _ = library.add(db1, "limonene\u{200b}", 1030)
  _ = library.add_all(db1, batch_of([("ethyl\u{a0} acetate", 612)]))
  expect rows_of(library.search(db1, 1030, 60))
    == [("limonene", 1030, 1), ("limonene\u{200b}", 1090, 1)]
  expect rows_of(library.search(db1, 600, 60))
    == [("\u{200b}", 600, 1), ("ethyl\u{a0} acetate", 610, 1), ("ethyl acetate", 612, 1)]
}

// These two lists are copied from Unicode's data, so that they don't share the library's tables.
// This one is Default_Ignorable_Code_Point.
const invisibles: List<Char> = chars_in([
  (0xad, 0xad),
  (0x34f, 0x34f),
  (0x61c, 0x61c),
  (0x115f, 0x1160),
  (0x17b4, 0x17b5),
  (0x180b, 0x180f),
  (0x200b, 0x200f),
  (0x202a, 0x202e),
  (0x2060, 0x206f),
  (0x3164, 0x3164),
  (0xfe00, 0xfe0f),
  (0xfeff, 0xfeff),
  (0xffa0, 0xffa0),
  (0xfff0, 0xfff8),
  (0x1bca0, 0x1bca3),
  (0x1d173, 0x1d17a),
  (0xe0000, 0xe0fff),
])

// And this one is White_Space.
const spaces: List<Char> = chars_in([
  (0x9, 0xd),
  (0x20, 0x20),
  (0x85, 0x85),
  (0xa0, 0xa0),
  (0x1680, 0x1680),
  (0x2000, 0x200a),
  (0x2028, 0x2029),
  (0x202f, 0x202f),
  (0x205f, 0x205f),
  (0x3000, 0x3000),
])

fn chars_in(ranges: [(u32, u32)]) -> List<Char> {
  var chars = List<Char>()
  for (first, last) in ranges {
    for code in first..=last { chars.push(Char(code)) }
  }

  chars
}

test "no invisible character or kind of space makes a second entry" {
  names =
    invisibles.map(c => "{c}ethyl{c} {c}ace{c}tate{c}") + spaces.map(c => "{c}ethyl{c}acetate{c}")

  library = new_library()
  _ = library.add_all("DB-5", names.map(compound => Measurement { compound, index: 1030 }))
  expect counts(library) == [("ethyl acetate", names.size)]
}

// What can be seen, which includes some look-alikes that have to stay apart.
table Mark | typed: Str {
  small    | "e"
  capital  | "E"
  accent   | "\u{301}"
  hyphen   | "-"
  en_dash  | "\u{2013}"
  two      | "2"
  low_two  | "\u{2082}"
}

type Piece = mark(Mark) | invisible(Size) | space(Size)
type Pieces = List<Piece> where it.size <= 12

fn Piece.typed(self) -> Text {
  match self {
    :mark(mark) => mark.typed
    :invisible(n) => "{invisibles[n % invisibles.size]}"
    :space(n) => "{spaces[n % spaces.size]}"
  }
}

// What a reader sees: the marks, with one space wherever there was any between two of them.
fn as_seen(pieces: [Piece]) -> Text {
  var seen = "", is_apart = false
  for piece in pieces {
    match piece {
      :mark(mark) => {
        if is_apart and not seen.is_empty() { seen.add(" ") }
        seen.add(mark.typed)
        is_apart = false
      }
      :invisible(_) => {}
      :space(_) => is_apart = true
    }
  }

  seen.replace("e\u{301}", "é").replace("E\u{301}", "É")
}

type Way = alone | in_batch

fn Way.add(self, library: Library, compound: Str, index: Index) -> Outcome {
  match self {
    :alone => :merged(library.add("DB-5", compound, index) catch Rejection(reason) {
      return :rejected(reason)
    })
    :in_batch => library.add_all("DB-5", [Measurement { compound, index }])[0]
  }
}

test "a measurement goes to the name that a reader sees, under its tolerance" (pieces: Pieces) {
  library = new_library()
  way = each(Way.all)
  typed = pieces.map(piece => piece.typed()).join("")
  seen = as_seen(pieces)
  if seen.is_empty() {
    expect way.add(library, typed, 1030) fails BlankName {}
    return
  }

  _ = library.add("DB-5", seen, 1030)
  expect way.add(library, typed, 1090) is :rejected(:too_wide(60, 10))
  expect way.add(library, typed, 1032) is :merged(_)
  expect counts(library) == [(seen, 2)]
}
