import system { FakeDisk }
import ./ladder { OutsideLadder }
import ./tests/helpers { Source, message_of }

with Fs, Disk, FileInfo, FileControl = FakeDisk.new()

test "a spreadsheet's export is read, whatever other columns it has" {
  ladder = parse("\u{feff}name, time, carbons\r\ndecane, 6.5, 10\r\n\"undecane\", 8.5, 11\r\n")
  expect ladder.alkanes == [Alkane { carbons: 10, time: 6.5 }, Alkane { carbons: 11, time: 8.5 }]
}

fn time_of(cell: Str) -> Time { parse("carbons,time\n10,0\n11,{cell}\n").alkanes[1].time }

// A time is rounded to six places, and a tie goes to the even digit.
test time_of {
  "6.66666666666" => 6.666667
  "6.33333333333" => 6.333333
  "6.0000005"     => 6
  "6.0000015"     => 6.000002
  "6.00000250"    => 6.000002
  "6.00000149999" => 6.000001
  "6.00000250001" => 6.000003
  "6.9999995"     => 7
  "6.0000025e1"   => 60.000025
  "25e-7"         => 0.000002
  "0.00000051"    => 0.000001
  "+.5"           => 0.5
  `" 6.5 "`       => 6.5
}

test "a time with more digits than a float holds is still rounded as it's written" {
  expect time_of("6.00000050000000000001") == 6.000001
  expect time_of("6.00000149999999999999") == 6.000001
  expect time_of("1234567890123.123456") == 1_234_567_890_123.123456
  expect time_of("9223372036854.7758074") == Time.units(Int.max_value())
  expect time_of("9223372036854.7758075") fails csv.RecordError { column: "time", .. }
}

test "any time is rounded to the nearest, or else the even one" (units: Size, extra: u8) {
  below = Time.units(units + 1)
  above = below + 0.000001
  hundredths = Int(extra) % 100
  is_nearer_above = hundredths > 50 or (hundredths == 50 and above.units % 2 == 0)
  expect time_of("{below}{hundredths.zero_pad(2)}") == if is_nearer_above { above } else { below }
  expect time_of("{below}5") == if below.units % 2 == 0 { below } else { above }
}

test "a time that's too small to show is zero" {
  cell = each("0", "0.0000005", "-0.0000004", "0.00000009", "1e-400", "0e5000")
  expect parse("carbons,time\n10,{cell}\n11,8\n").alkanes[0].time == 0
}

test "each row becomes an alkane, with its time to the last place" (gaps: List<u32>) {
  var alkanes = List<Alkane>(), time: Time = 0, rows = ""
  for gap in gaps.first_items(50) + List.filled(60, u32(999_999)) {
    alkanes.push(Alkane { carbons: Carbons(alkanes.size + 1), time })
    rows = "{alkanes.size},{time}\n{rows}"
    time += Time.units(Int(gap) + 1)
  }

  expect parse("carbons,time\n{rows}").alkanes == alkanes
}

test "a bad cell is refused, with its line and column" {
  expect parse(
    "carbons,time\n10,6\n11,{each("", "late", "NaN", "inf", "1e300")}\n"
  ) fails csv.RecordError { column: "time", line: 3, .. }
}

test "a carbon number has to be a whole number from 1" {
  expect parse("carbons,time\n{each("0", "-3", "9.5", "65536")},6\n11,8\n") fails csv.RecordError {
    column: "carbons",
    line: 2,
    ..,
  }
}

test "a file that isn't a ladder is refused" {
  expect parse("") fails csv.RecordError { .. }
  expect parse("carbons,area\n10,6\n11,8\n") fails csv.RecordError { column: "time", .. }
  expect parse("carbons,time\n") fails BadLadder.too_few_alkanes
  expect parse("carbons,time\n10,8\n11,6\n") fails BadLadder.out_of_order(_, _)
  expect parse("carbons,time\n10,-6\n11,8\n") fails BadLadder.negative_time(_)
  expect parse("carbons,time\n10,6\n10,6\n11,8\n") fails BadLadder.repeated(10)
}

fn message_for(rows: Str) -> Text { message_of(() => parse("carbons,time\n{rows}")) }

test message_for {
  "10,6"             => "a ladder needs at least two alkanes"
  "10,-1\n11,9"      => "C10 has a negative time"
  "10,6\n10,7\n11,9" => "C10 is in the ladder twice"
  "10,9\n11,6"       => "C11 has to elute after C10"
}

test "a stray CR is refused, even at the end of a line" {
  expect parse("carbons,time\n10,6\r\r\n11,9\n") fails csv.ParseError { line: 2, kind: :bare_cr }
}

test "an export may have two other columns with the same heading" {
  ladder = parse("carbons,time,unit,area,unit\n10,6,min,812,pA*s\n11,9,min,790,pA*s\n")
  expect ladder.alkanes == [Alkane { carbons: 10, time: 6 }, Alkane { carbons: 11, time: 9 }]
}

test "other headings may still repeat" {
  contents = "carbons, time, note, note\n10, 6, a, b\n11, 9, c, d\n"
  expect each(Source.all).load(contents).index_of(6.87) == 1029
}

// A few common headings are listed, so that repeats come up often.
type OtherHeading = unit | blank | space | any(Text)
data OtherColumn { heading: OtherHeading, cell: Text, place: u8 }

fn OtherHeading.written(self) -> Text {
  match self {
    :unit => "unit"
    :blank => ""
    :space => " "
    :any(text) => "({text})"
  }
}

test "other columns never change the ladder" (others: List<OtherColumn>) {
  var rows: List<List<Text>> = [["carbons", "time"], ["10", "6"], ["11", "9"]]
  for other in others.first_items(20) {
    at = Int(other.place) % (rows[0].size + 1)
    for line in 0..rows.size {
      rows[line].insert(at, if line == 0 { other.heading.written() } else { other.cell })
    }
  }

  var export_file = csv.Writer.for_programs(',')
  for row in rows { export_file.write_row(row) }
  expect parse(export_file.take_text()).alkanes
    == [Alkane { carbons: 10, time: 6 }, Alkane { carbons: 11, time: 9 }]
}

test "another column may be of any length" {
  expect parse("carbons,time,trace\n10,6,{"0 ".repeat(1 << 20)}\n11,9,\n").alkanes.size == 2
}

test "it isn't guessed which of two columns has the carbons or the times" {
  again = each("carbons", "time", `"time"`)
  expect parse("\ncarbons,time,{again}\n10,6,7\n11,9,10\n") fails csv.ParseError {
    line: 2,
    kind: :duplicate_column,
  }
}

test "a repeated column is refused whatever spaces are around its headings" {
  header = each(
    "carbons,time, carbons",
    "carbons,time,time\t",
    "carbons, time, time",
    "carbons,time, time",
    `carbons, "time", time`,
    "time, carbons, carbons",
  )

  rows = each("10,6,7\n11,9,10\n", "10, 6.00, 6.40\n11, 9.00, 9.40\n")
  expect each(Source.all).load("{header}\n{rows}") fails csv.ParseError {
    line: 1,
    kind: :duplicate_column,
  }
}

table Pad | typed: Str {
  nothing | ""
  space   | " "
  tab     | "\t"
  several | " \t  "
}

type Heading = carbons | time | note

// How a cell is typed. `inside` has the spaces inside its quotes, if it has any quotes.
data Style { before: Pad, inside: (Pad, Pad)?, after: Pad }

fn Style.typed(self, cell: Str) -> Text {
  quoted = @inside.map(((first, last)) => "\"{first.typed}{cell}{last.typed}\"")
  "{@before.typed}{quoted else cell}{@after.typed}"
}

type Header = List<(Heading, Style)> where 1 <= it.size <= 5

test "a ladder is read exactly if it has one column for each number" (header: Header) {
  headings = header.map(((heading, _)) => heading)
  var contents = header.map(((heading, style)) => style.typed(heading.name)).join(",")
  for (carbons, time) in [(10, 6), (11, 9)] {
    contents.add(
      "\n" + headings.map(one => "{if one is :carbons { carbons } else { time }}").join(",")
    )
  }

  source = each(Source.all)
  counts = [Heading.carbons, Heading.time].map(needed => headings.count(one => one == needed))
  if counts.any(count => count > 1) {
    expect source.load(contents) fails csv.ParseError { line: 1, kind: :duplicate_column }
  } else if counts.has(0) {
    expect source.load(contents) fails csv.RecordError { .. }
  } else {
    expect source.load(contents).index_of(6.87) == 1029
  }
}

test "spaces around a quoted cell are ignored" {
  rows: List<Text> = each(
    ["carbons, time, name", `10, 6, "decane"`, `11, 9, "undecane"`],
    [`"carbons", "name" , "time"`, `10, "decane, n-" , 6`, `11, "undecane, n-", "9"`],
  )

  expect each(Source.all).load(rows.join("\n")).index_of(6.87) == 1029
}

test "any other stray quote is refused" {
  (name, kind) = each(
    (`dec"ane`, csv.ErrorKind.bare_quote),
    (`n- "decane"`, csv.ErrorKind.bare_quote),
    (`"decane" n-`, csv.ErrorKind.text_after_quote),
    (`"dec" "ane"`, csv.ErrorKind.text_after_quote),
  )

  rows: List<Text> = [`"carbons", "name" , "time"`, "10, {name}, 6", `11, "undecane, n-", "9"`]
  expect each(Source.all).load(rows.join("\n")) fails csv.ParseError(e)
    and e == csv.ParseError { line: 2, kind }
}

test "two ditto marks quote what's between them, and so hide a row" {
  ladder = parse("carbons,time,note\n10,6,fresh\n11,9,\"\n12,13.2,\"\n")
  expect ladder.alkanes.last()?.carbons == 11
  expect ladder.index_of(6.87) == 1029
  expect ladder.index_of(9.3) fails OutsideLadder { .. }
}

// Lines that a good ladder may have among its own, and some that spoil it.
table Line    | cells: List<Text> {
  blank       | [""]
  empty_cells | ["", "", ""]
  too_short   | ["12", "13"]
  quoted      | [`"12"`, `"13.2"`, `""`]
  with_comma  | ["12", "13.2", `"a, ""b"" , c"`]
  two_lines   | ["12", "13.2", "\"a \n b\""]
  bad_time    | ["12", "late", ""]
  stray_quote | ["12", "13.2", `5" pipe`]
  after_quote | ["12", "13.2", `"a" b`]
  unclosed    | ["12", "13.2", `"a`]
}

type Extras = List<(Line, u8)> where it.size <= 2

// The ladder's alkanes, or the reason that it's refused.
fn outcome_of(source: Source, contents: Str) -> Text {
  "{source.load(contents).alkanes}" catch e { "{e}" }
}

test "spaces around cells never change a ladder, or why it's refused" (
  extras: Extras,
  pads: [[(Pad, Pad); 3]; 5],
  is_from_windows: Bool,
) {
  var rows: List<List<Text>> = [
    [`"carbons"`, "time", `"name"`],
    ["10", `"6"`, "decane"],
    ["11", "9", `"undecane"`],
  ]
  for (line, place) in extras { rows.insert(Int(place) % (rows.size + 1), line.cells) }

  spaced = List.filled_by(rows.size, row => List.filled_by(rows[row].size, column => {
    (before, after) = pads[row][column]
    "{before.typed}{rows[row][column]}{after.typed}"
  }))

  (start, ending) = if is_from_windows { ("\u{feff}", "\r\n") } else { ("", "\n") }
  texts = [rows, spaced].map(cells => start + cells.map(row => row.join(",")).join(ending))
  source = each(Source.all)
  expect outcome_of(source, texts[1]) == outcome_of(source, texts[0])
}

test "a line or a row that has only spaces is skipped, as an empty one is" {
  contents = " \ncarbons, time\n10, 6\n{each(" ", " ,\t")}\n11, 9\n "
  expect each(Source.all).load(contents).index_of(6.87) == 1029
}

test "a time may have any ASCII white space around it, and a carbon number only spaces and tabs" {
  expect time_of(each("\"6.5\n\"", "\"\r\n6.5\"", "6.5\u{c}")) == 6.5
  expect parse("carbons,time\n\" 10\t\",6\n11,9\n").alkanes[0].carbons == 10
  expect parse("carbons,time\n\"10\n\",6\n11,9\n") fails csv.RecordError { column: "carbons", .. }
}
