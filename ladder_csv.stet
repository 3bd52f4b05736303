// Reads a ladder from CSV.
//
// What's around a cell's text is dropped at three stages, and none of them can do another's job:
// 1. `without_padding` drops what's outside any quotes, since the CSV reader would refuse it.
// 2. `read_rows` drops what's just inside a heading's quotes, which only the reader can find.
// 3. `ExportedTime.read` drops the other kinds of white space around a time, such as a line break.

import csv
import decimal
import ./ladder { Alkane, BadLadder, Carbons, Ladder, has_no_gaps }
import ./units { Time }

// What may be around any cell.
const padding = ascii_set(" \t")
const cell_ends = ascii_set(",\r\n")

data Row is csv.Csv { carbons: Carbons, time: ExportedTime }

fn Row.alkane(self) -> Alkane { Alkane { carbons: @carbons, time: @time.rounded } }

// Reads a header with the columns "carbons" and "time", and then a row for each alkane.
pub fn parse(text: Str, allow_gaps: Bool = false) -> Ladder
    fails csv.ParseError | csv.RecordError | BadLadder {
  claim if succeeds { allow_gaps or has_no_gaps(result.alkanes) }

  rows = read_rows(without_padding(text))
  Ladder.new(rows.map(row => row.alkane()), allow_gaps)
}

// Drops the padding beside each comma and at each end of a line, so that the reader can't take it
// for a cell's text. That may change a quoted name too, but only numbers are used.
fn without_padding(text: Str) -> Text {
  var unpadded = "", rest = text.trim_prefix("\u{feff}")
  while rest.find_in(cell_ends) is some(at) {
    unpadded.add(rest.first_bytes(at).trim_chars(padding))
    unpadded.add(rest[at..at + 1])
    rest = rest[at + 1..]
  }

  unpadded.add(rest.trim_chars(padding))
  unpadded
}

// Finds the two columns, even under a heading such as " time" that has padding inside its quotes.
fn read_rows(text: Str) -> List<Row> fails csv.ParseError | csv.RecordError {
  refuse_repeated_columns(text)
  options = csv.Options {
    header_rules: csv.HeaderRules { duplicate_names: :first },
    max_row_bytes: text.size,
  }

  csv.decode_with<Row>(text, options, records: csv.RecordOptions { trim_cells: true })
}

// Other columns may share a heading, but with two for the times, either could be the wrong one.
fn refuse_repeated_columns(text: Str) fails csv.ParseError {
  var header = csv.reader(text, ',')
  if not header.next() { return }
  for name in csv.column_names<Row>() {
    // This reader has no `trim_cells`, and has to see each heading as `read_rows` will.
    if header.row.count(heading => heading.trim_chars(padding) == name) > 1 {
      fail csv.ParseError { line: header.line, kind: :duplicate_column }
    }
  }
}

// An instrument's export may have more places than a Time does, as in 7.25333333333, so a time is
// rounded as it's read.
type ExportedTime { rounded: Time }

ExportedTime is Shown, FromText {
  misfit = "must be a retention time"

  fn text(self) -> Text { @rounded.text() }
  fn read(cell: Str) -> ExportedTime? { ExportedTime { rounded: try read_time(cell.trim()) } }
}

// Rounds to a Time's last place, with a tie going to the even digit. It works on the digits, since
// a float would round those after about the 15th first.
fn read_time(text: Str) -> Time? {
  written = try decimal.split(text)
  (digits, exponent) = written.significant()
  excess = max(0, -exponent - Time.places)
  if excess > digits.size { return 0 }

  kept = try "0{digits.first_bytes(digits.size - excess)}".to_int()
  units = try decimal.from_digits(kept, exponent + excess, Time.places)

  // The digits don't end in a zero, so "5" is the only tie.
  dropped = digits.last_bytes(excess)
  rounds_up = dropped > "5" or (dropped == "5" and units % 2 == 1)
  rounded = try units.checked_add(if rounds_up { 1 } else { 0 })
  Time.units(if written.is_negative { try rounded.checked_mul(-1) } else { rounded })
}
