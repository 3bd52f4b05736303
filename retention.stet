// Builds and searches a library of gas chromatography retention indices.

pub module

must be proved
must only panic explicitly

import csv
import ./entry
import ./ladder
import ./ladder_csv
import ./phase
import ./units

pub type Time = units.Time
pub type IndexUnits = units.IndexUnits
pub type Index = units.Index
pub type Width = units.Width

pub type Carbons = ladder.Carbons
pub type Alkane = ladder.Alkane
pub type Ladder = ladder.Ladder
pub type BadLadder = ladder.BadLadder
pub type OutsideLadder = ladder.OutsideLadder

pub type Entry = entry.Entry
pub type Rejection = entry.Rejection
pub type Phase = phase.Phase
pub type Candidate = phase.Candidate

// Reads a ladder run from CSV with the columns "carbons" and "time". Other columns are ignored.
pub fn parse_ladder(text: Str) -> Ladder fails csv.ParseError | csv.RecordError | BadLadder {
  ladder_csv.parse(text)
}
