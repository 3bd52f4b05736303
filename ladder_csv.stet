// Reads a ladder run from CSV.

import csv
import decimal
import ./ladder { Alkane, BadLadder, Carbons, Ladder, has_no_gaps }
import ./units { Time }

// What may be around a cell. `trim_cells` drops the same from just inside its quotes.
const padding = ascii_set(" \t")
const cell_ends = ascii_set(",\r\n")

// An instrument's export may have more places than a Time does, as in 7.25333333333, so a time is
// rounded as it's read.
type ExportedTime { rounded: Time }

ExportedTime is Shown, FromText {
  misfit = "must be a retention time"

  fn text(self) -> Text { @rounded.text() }
  fn read(cell: Str) -> ExportedTime? { ExportedTime { rounded: try read_time(cell.trim()) } }
}

data Row is csv.Csv { carbons: Carbons, time: ExportedTime }

// Reads a header with the columns "carbons" and "time", and then a row for each alkane.
pub fn parse(text: Str, allow_gaps: Bool = false) -> Ladder
    fails csv.ParseError | csv.RecordError | BadLadder {
  claim if succeeds { allow_gaps or has_no_gaps(result.alkanes) }

  unpadded = without_padding(text)
  refuse_repeated_columns(unpadded)
  options = csv.Options {
    header_rules: csv.HeaderRules { duplicate_names: :first },
    max_row_bytes: unpadded.size,
  }

  rows = csv.decode_with<Row>(unpadded, options, records: csv.RecordOptions { trim_cells: true })
  Ladder.new(rows.map(row => row.alkane()), allow_gaps)
}

// Drops the padding beside each comma and at each end of a line, so that the reader can't take it
// for a cell's text. That may change a quoted name too, but only numbers are used.
fn without_padding(text: Str) -> Text {
  var unpadded = "", rest = text.trim_prefix("\u{feff}")
  while rest.find_in(cell_ends) is some(at) {
    unpadded.add(rest.first_bytes(at).trim_chars(padding))
    unpadded.add(rest[at..at + 1])
    rest = rest[at + 1..]
  }

  unpadded.add(rest.trim_chars(padding))
  unpadded
}

// Other columns may share a heading, but with two for the times, either could be the wrong one.
fn refuse_repeated_columns(text: Str) fails csv.ParseError {
  var header = csv.reader(text, ',')
  if not header.next() { return }
  for name in csv.column_names<Row>() {
    if header.row.count(heading => heading.trim_chars(padding) == name) > 1 {
      fail csv.ParseError { line: header.line, kind: :duplicate_column }
    }
  }
}

fn Row.alkane(self) -> Alkane { Alkane { carbons: @carbons, time: @time.rounded } }

// Rounds to a Time's last place, with a tie going to the even digit. It works on the digits, since
// a float would round those after about the 15th first.
fn read_time(text: Str) -> Time? {
  written = try decimal.split(text)
  (digits, exponent) = written.significant()
  excess = max(0, -exponent - Time.places)
  if excess > digits.size { return 0 }

  kept = try "0{digits.first_bytes(digits.size - excess)}".to_int()
  units = try decimal.from_digits(kept, exponent + excess, Time.places)

  // The digits don't end in a zero, so "5" is the only tie.
  dropped = digits.last_bytes(excess)
  rounds_up = dropped > "5" or (dropped == "5" and units % 2 == 1)
  rounded = try units.checked_add(if rounds_up { 1 } else { 0 })
  Time.units(if written.is_negative { try rounded.checked_mul(-1) } else { rounded })
}
