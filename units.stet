// The numbers that the package works with. They're exact decimals, so nothing depends on how a
// float happens to round.

// When a peak eluted. Any unit will do, so long as a ladder and its peaks use the same one.
pub type Time = Decimal(6)

// Any number on the index scale. To take an index from outside, use `IndexUnits.read` or
// `IndexUnits.from_float`, and then `Index.of`.
pub type IndexUnits = Decimal(2)

// A retention index. The alkane with n carbons has the index 100n.
pub type Index = IndexUnits where 0 <= it

// How far apart two indices are, or may be: a spread, a tolerance, a window or a distance.
pub type Width = IndexUnits where 0 <= it
