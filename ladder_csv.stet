// Reads a ladder run from CSV.

import csv
import ./ladder { Alkane, BadLadder, Carbons, Ladder }
import ./units { Time }

// An instrument's export may have more places than a Time does, as in 7.25333333333, so a time is
// read as a float and rounded.
type ExportedTime = F64
  where Time.from_float(it, :half_even) is not none, "must be a retention time"

data Row is csv.Csv { carbons: Carbons, time: ExportedTime }

// Reads a header with the columns "carbons" and "time", and then a row for each alkane.
pub fn parse(text: Str) -> Ladder fails csv.ParseError | csv.RecordError | BadLadder {
  rows = csv.decode<Row>(text, ',', csv.RecordOptions { trim_cells: true })
  Ladder.new(rows.map(row => row.alkane()))
}

fn Row.alkane(self) -> Alkane {
  time = Time.from_float(@time, :half_even) else panic("an ExportedTime fits in a Time")
  Alkane { carbons: @carbons, time }
}
