// A ladder comes from a list, from CSV text or from a file in the library's folder.

import grants { fake_folder }
import io
import retention { Alkane, BadLadder, Carbons, Ladder, Library, OutsideLadder, Time }
import system { FakeDisk }
import ./helpers { Source, new_library }

with Fs, Disk, FileInfo, FileControl = FakeDisk.new()

test "a ladder that lacks an alkane is refused as CSV text and as a file" {
  expect each(Source.all).load("carbons,time\n10,6\n12,13.2\n") fails BadLadder.missing_alkane(11)
}

// Makes a ladder from the list itself, or from each source of CSV.
fn ladder_by_each_way(rows: [Alkane], allow_gaps: Bool = false) -> Ladder {
  if each(true, false) { return Ladder.new(rows, allow_gaps) }
  lines = rows.map(row => "{row.carbons},{row.time}\n")
  each(Source.all).load("carbons,time\n{lines.join("")}", allow_gaps)
}

test "gaps may be allowed, wherever a ladder comes from" {
  rows = [Alkane { carbons: 10, time: 6 }, Alkane { carbons: 12, time: 13.2 }]
  ladder = ladder_by_each_way(rows, allow_gaps: true)
  expect ladder.index_of(9.3) == 1091.67 and ladder.index_of(9.6) == 1100
}

// One alkane of a true ladder, which the analyst may have left out.
data Eluted { wait: u16, is_typed: Bool }
type Injection = List<Eluted> where it.size <= 8

test "rows that are left out never change a peak's index" (injection: Injection) {
  var all = List<Alkane>(), typed = List<Alkane>(), time: Time = 0
  for eluted in injection {
    time += Time.units(Int(eluted.wait) + 1)
    alkane = Alkane { carbons: Carbons(all.size + 8), time }
    all.push(alkane)
    if eluted.is_typed { typed.push(alkane) }
  }

  ladder = ladder_by_each_way(typed) catch BadLadder(_) { return }
  whole = Ladder.new(all)
  for alkane in all {
    for peak in [alkane.time, alkane.time - 0.000001] {
      index = ladder.index_of(peak) catch OutsideLadder(_) { continue }
      expect index == whole.index_of(peak)
    }
  }
}

test "an export's names needn't be in UTF-8" {
  Fs.write_file("ladder.csv", concat(["name,carbons,time\nd", [0xe9], "cane,10,6\n,11,9\n"]))
  expect new_library().load_ladder("ladder.csv").index_of(7.5) == 1050
}

test "an export's other headings needn't be in UTF-8" {
  // These are two Chinese headings in GBK, which look alike once they're read as UTF-8.
  Fs.write_file("ladder.csv", concat([
    [0xb7, 0xe5],
    ",",
    [0xb8, 0xdf],
    ",carbons,time\n,,10,6\n,,11,9\n",
  ]))
  expect new_library().load_ladder("ladder.csv").index_of(7.5) == 1050
}

test "a long export is read to its end, unless it's over the size cap" {
  var contents = "carbons,time,notes\n"
  for carbons in 5..=100 { contents.add("{carbons},{carbons}.5,{"-".repeat(1000)}\n") }
  Fs.write_file("ladder.csv", contents)
  expect new_library().load_ladder("ladder.csv").index_of(100.5) == 10_000

  capped = Library.open(fake_folder().with_max_file_size(contents.size - 1))
  expect capped.load_ladder("ladder.csv") fails io.Error { reason: :too_large, .. }
}

test "a ladder isn't read from outside the folder" {
  Fs.write_file("/tmp/ladder.csv", "carbons,time\n10,6\n11,9\n")
  expect new_library().load_ladder(each("/tmp/ladder.csv", "../tmp/ladder.csv")) fails io.Error {
    reason: :invalid,
    ..,
  }
}

test "a caller may pass a ladder's list by its label" {
  alkanes = [Alkane { carbons: 10, time: 6 }, Alkane { carbons: 11, time: 9 }]
  expect Ladder.new(run: alkanes).alkanes == alkanes
}
