import ./units { IndexUnits }

fn phase_with(measurements: [(Str, Index)]) -> Phase {
  var phase = Phase.new("DB-5", 10)
  for (compound, measured) in measurements { _ = phase.add(compound, measured) }
  phase
}

test "repeat measurements become one entry, with a count and a range" {
  phase =
    phase_with([("limonene", 1031), ("linalool", 1099), ("limonene", 1027), ("limonene", 1030)])
  entry = phase.entries["limonene"]
  expect phase.entries.size == 2
  expect (entry.count, entry.lowest, entry.highest) == (3, 1027, 1031)
  expect entry.index() == 1029.33 and entry.spread() == 4
}

test "the spread may equal the tolerance" {
  var phase = phase_with([("limonene", 1027), ("limonene", 1031)])
  expect phase.add("limonene", each(1021, 1037)).spread() == 10
}

test "a measurement that would make the spread too wide changes nothing" {
  before = phase_with([("limonene", 1027), ("limonene", 1031)])
  var phase = copy before
  expect phase.add("limonene", each(1020.99, 1037.01)) fails :too_wide(10.01, 10)
  expect phase == before
}

test "an entry can't drift away in small steps" {
  var phase = phase_with([("limonene", 1000), ("limonene", 1009), ("limonene", 1010)])
  expect phase.add("limonene", 1011) fails :too_wide(11, 10)
}

test "a tolerance of zero accepts only the same index again" {
  var phase = Phase.new("DB-5", 0)
  _ = phase.add("decane", 1000)
  expect phase.add("decane", 1000).count == 2
  expect phase.add("decane", 1000.01) fails :too_wide(0.01, 0)
}

test "a total that wouldn't fit is rejected" {
  largest = Index(IndexUnits.units(Int.max_value()))
  var phase = phase_with([("tar", largest)])
  expect phase.add("tar", largest) fails :overflow
  expect phase.entries["tar"].index() == largest
}
