// A ladder's CSV has spaces or quotes around its cells.

import csv
import grants { fake_folder }
import retention { Ladder, Library }
import system { FakeDisk }

with Fs, Disk, FileInfo, FileControl = FakeDisk.new()

type Source = text | file

fn Source.load(self, run: Str) -> Ladder {
  if self is :text { return retention.parse_ladder(run) }
  Fs.write_file("ladder.csv", run)
  Library.open(fake_folder()).load_ladder("ladder.csv")
}

test "a repeated column is refused when there's a space after each comma" {
  header = each(
    "carbons, time, time",
    "carbons,time, time",
    `carbons, "time", time`,
    "time, carbons, carbons",
  )

  expect each(Source.all).load("{header}\n10, 6.00, 6.40\n11, 9.00, 9.40\n") fails csv.ParseError {
    line: 1,
    kind: :duplicate_column,
  }
}

test "other headings may still repeat" {
  run = "carbons, time, note, note\n10, 6, a, b\n11, 9, c, d\n"
  expect each(Source.all).load(run).index_of(6.87) == 1029
}

test "spaces around a quoted cell are ignored" {
  rows: List<Text> = each(
    ["carbons, time, name", `10, 6, "decane"`, `11, 9, "undecane"`],
    [`"carbons", "name" , "time"`, `10, "decane, n-" , 6`, `11, "undecane, n-", "9"`],
  )

  expect each(Source.all).load(rows.join("\n")).index_of(6.87) == 1029
}

test "any other stray quote is refused" {
  (name, kind) = each(
    (`dec"ane`, csv.ErrorKind.bare_quote),
    (`n- "decane"`, csv.ErrorKind.bare_quote),
    (`"decane" n-`, csv.ErrorKind.text_after_quote),
    (`"dec" "ane"`, csv.ErrorKind.text_after_quote),
  )

  rows: List<Text> = [`"carbons", "name" , "time"`, "10, {name}, 6", `11, "undecane, n-", "9"`]
  expect each(Source.all).load(rows.join("\n")) fails csv.ParseError(e)
    and e == csv.ParseError { line: 2, kind }
}

table Pad | typed: Str {
  nothing | ""
  space   | " "
  tab     | "\t"
  several | " \t  "
}

type Heading = carbons | time | note

// How a cell is typed. `inside` has the spaces inside its quotes, if it has any quotes.
data Style { before: Pad, inside: (Pad, Pad)?, after: Pad }

fn Style.typed(self, cell: Str) -> Text {
  quoted = @inside.map(((first, last)) => "\"{first.typed}{cell}{last.typed}\"")
  "{@before.typed}{quoted else cell}{@after.typed}"
}

type Header = List<(Heading, Style)> where 1 <= it.size <= 5

test "a ladder is read exactly if it has one column for each number" (header: Header) {
  headings = header.map(((heading, _)) => heading)
  var run = header.map(((heading, style)) => style.typed(heading.name)).join(",")
  for (carbons, time) in [(10, 6), (11, 9)] {
    run.add("\n" + headings.map(one => "{if one is :carbons { carbons } else { time }}").join(","))
  }

  source = each(Source.all)
  counts = [Heading.carbons, Heading.time].map(needed => headings.count(one => one == needed))
  if counts.any(count => count > 1) {
    expect source.load(run) fails csv.ParseError { line: 1, kind: :duplicate_column }
  } else if counts.has(0) {
    expect source.load(run) fails csv.RecordError { .. }
  } else {
    expect source.load(run).index_of(6.87) == 1029
  }
}

// Lines that a good ladder may have among its own, and some that spoil it.
table Line    | cells: List<Text> {
  blank       | [""]
  empty_cells | ["", "", ""]
  too_short   | ["12", "13"]
  quoted      | [`"12"`, `"13.2"`, `""`]
  with_comma  | ["12", "13.2", `"a, ""b"" , c"`]
  two_lines   | ["12", "13.2", "\"a \n b\""]
  bad_time    | ["12", "late", ""]
  stray_quote | ["12", "13.2", `5" pipe`]
  after_quote | ["12", "13.2", `"a" b`]
  unclosed    | ["12", "13.2", `"a`]
}

type Extras = List<(Line, u8)> where it.size <= 2

// The ladder's alkanes, or the reason that it's refused.
fn outcome_of(source: Source, run: Str) -> Text {
  "{source.load(run).alkanes}" catch e { "{e}" }
}

test "spaces around cells never change a ladder, or why it's refused" (
  extras: Extras,
  pads: [[(Pad, Pad); 3]; 5],
  is_from_windows: Bool,
) {
  var rows: List<List<Text>> = [
    [`"carbons"`, "time", `"name"`],
    ["10", `"6"`, "decane"],
    ["11", "9", `"undecane"`],
  ]
  for (line, place) in extras { rows.insert(Int(place) % (rows.size + 1), line.cells) }

  spaced = List.filled_by(rows.size, row => List.filled_by(rows[row].size, column => {
    (before, after) = pads[row][column]
    "{before.typed}{rows[row][column]}{after.typed}"
  }))

  (start, ending) = if is_from_windows { ("\u{feff}", "\r\n") } else { ("", "\n") }
  texts = [rows, spaced].map(cells => start + cells.map(row => row.join(",")).join(ending))
  source = each(Source.all)
  expect outcome_of(source, texts[1]) == outcome_of(source, texts[0])
}

test "a line or a row that has only spaces is skipped, as an empty one is" {
  run = " \ncarbons, time\n10, 6\n{each(" ", " ,\t")}\n11, 9\n "
  expect each(Source.all).load(run).index_of(6.87) == 1029
}
