// Builds and searches a library of gas chromatography retention indices.

pub module

must be proved
must only panic explicitly

import ./ladder
import ./units

pub type IndexUnits = units.IndexUnits

pub type Time = units.Time
pub type Index = units.Index
pub type Width = units.Width

pub type Carbons = ladder.Carbons
pub type Alkane = ladder.Alkane
pub type Ladder = ladder.Ladder
pub type BadLadder = ladder.BadLadder
pub type OutsideLadder = ladder.OutsideLadder
