test "a spreadsheet's export is read, whatever other columns it has" {
  ladder = parse("\u{feff}name, time, carbons\r\ndecane, 6.5, 10\r\n\"undecane\", 8.5, 11\r\n")
  expect ladder.alkanes == [Alkane { carbons: 10, time: 6.5 }, Alkane { carbons: 11, time: 8.5 }]
}

fn time_of(cell: Str) -> Time { parse("carbons,time\n10,0\n11,{cell}\n").alkanes[1].time }

// A time is rounded to six places, and a tie goes to the even digit.
test time_of {
  "6.66666666666" => 6.666667
  "6.33333333333" => 6.333333
  "6.0000005"     => 6
  "6.0000015"     => 6.000002
  "6.00000250"    => 6.000002
  "6.00000149999" => 6.000001
  "6.00000250001" => 6.000003
  "6.9999995"     => 7
  "6.0000025e1"   => 60.000025
  "25e-7"         => 0.000002
  "0.00000051"    => 0.000001
  "+.5"           => 0.5
  `" 6.5 "`       => 6.5
}

test "a time with more digits than a float holds is still rounded as it's written" {
  expect time_of("6.00000050000000000001") == 6.000001
  expect time_of("6.00000149999999999999") == 6.000001
  expect time_of("1234567890123.123456") == 1_234_567_890_123.123456
  expect time_of("9223372036854.7758074") == Time.units(Int.max_value())
  expect time_of("9223372036854.7758075") fails csv.RecordError { column: "time", .. }
}

test "any time is rounded to the nearest, or else the even one" (units: Size, extra: u8) {
  below = Time.units(units + 1)
  above = below + 0.000001
  hundredths = Int(extra) % 100
  is_nearer_above = hundredths > 50 or (hundredths == 50 and above.units % 2 == 0)
  expect time_of("{below}{hundredths.zero_pad(2)}") == if is_nearer_above { above } else { below }
  expect time_of("{below}5") == if below.units % 2 == 0 { below } else { above }
}

test "a time that's too small to show is zero" {
  cell = each("0", "0.0000005", "-0.0000004", "0.00000009", "1e-400", "0e5000")
  expect parse("carbons,time\n10,{cell}\n11,8\n").alkanes[0].time == 0
}

test "each row becomes an alkane, with its time to the last place" (gaps: List<u32>) {
  var run = List<Alkane>(), time: Time = 0, rows = ""
  for gap in gaps.first_items(50) + List.filled(60, u32(999_999)) {
    run.push(Alkane { carbons: Carbons(run.size + 1), time })
    rows = "{run.size},{time}\n{rows}"
    time += Time.units(Int(gap) + 1)
  }

  expect parse("carbons,time\n{rows}").alkanes == run
}

test "a bad cell is refused, with its line and column" {
  expect parse(
    "carbons,time\n10,6\n11,{each("", "late", "NaN", "inf", "1e300")}\n"
  ) fails csv.RecordError { column: "time", line: 3, .. }
}

test "a carbon number has to be a whole number from 1" {
  expect parse("carbons,time\n{each("0", "-3", "9.5", "65536")},6\n11,8\n") fails csv.RecordError {
    column: "carbons",
    line: 2,
    ..,
  }
}

test "a file that isn't a ladder run is refused" {
  expect parse("") fails csv.RecordError { .. }
  expect parse("carbons,area\n10,6\n11,8\n") fails csv.RecordError { column: "time", .. }
  expect parse("carbons,time\n") fails BadLadder.too_few_alkanes
  expect parse("carbons,time\n10,8\n11,6\n") fails BadLadder.out_of_order(_, _)
  expect parse("carbons,time\n10,-6\n11,8\n") fails BadLadder.negative_time(_)
  expect parse("carbons,time\n10,6\n10,6\n11,8\n") fails BadLadder.repeated(10)
}

test "an export may have two other columns with the same heading" {
  ladder = parse("carbons,time,unit,area,unit\n10,6,min,812,pA*s\n11,9,min,790,pA*s\n")
  expect ladder.alkanes == [Alkane { carbons: 10, time: 6 }, Alkane { carbons: 11, time: 9 }]
}

// A few common headings are listed, so that repeats come up often.
type Heading = unit | blank | space | any(Text)
data OtherColumn { heading: Heading, cell: Text, place: u8 }

fn Heading.written(self) -> Text {
  match self {
    :unit => "unit"
    :blank => ""
    :space => " "
    :any(text) => "({text})"
  }
}

test "other columns never change the ladder" (others: List<OtherColumn>) {
  var rows: List<List<Text>> = [["carbons", "time"], ["10", "6"], ["11", "9"]]
  for other in others.first_items(20) {
    at = Int(other.place) % (rows[0].size + 1)
    for line in 0..rows.size {
      rows[line].insert(at, if line == 0 { other.heading.written() } else { other.cell })
    }
  }

  var export_file = csv.Writer.for_programs(',')
  for row in rows { export_file.write_row(row) }
  expect parse(export_file.take_text()).alkanes
    == [Alkane { carbons: 10, time: 6 }, Alkane { carbons: 11, time: 9 }]
}

test "another column may be of any length" {
  expect parse("carbons,time,trace\n10,6,{"0 ".repeat(1 << 20)}\n11,9,\n").alkanes.size == 2
}

test "it isn't guessed which of two columns has the carbons or the times" {
  again = each("carbons", "time", `"time"`)
  expect parse("\ncarbons,time,{again}\n10,6,7\n11,9,10\n") fails csv.ParseError {
    line: 2,
    kind: :duplicate_column,
  }
}

test "two headings for the carbons or the times are refused even if they differ in spaces" {
  again = each(" carbons", "time\t")
  expect parse("carbons,time,{again}\n10,6,7\n11,9,10\n") fails csv.ParseError {
    line: 1,
    kind: :duplicate_column,
  }
}

test "a stray CR is refused, even at the end of a line" {
  expect parse("carbons,time\n10,6\r\r\n11,9\n") fails csv.ParseError { line: 2, kind: :bare_cr }
}
