import ./units { IndexUnits }

fn phase_with(measurements: [(Str, Index)]) -> Phase {
  var phase = Phase.new("DB-5", 10)
  for (compound, measured) in measurements { expect phase.add(compound, measured) is :merged(_) }
  phase
}

test "repeat measurements become one entry, with a count and a range" {
  phase =
    phase_with([("limonene", 1031), ("linalool", 1099), ("limonene", 1027), ("limonene", 1030)])
  entry = phase.entries["limonene"]
  expect phase.entries.size == 2
  expect (entry.count, entry.lowest, entry.highest) == (3, 1027, 1031)
  expect entry.index() == 1029.33 and entry.spread() == 4
}

test "the spread may equal the tolerance" {
  var phase = phase_with([("limonene", 1027), ("limonene", 1031)])
  expect phase.add("limonene", each(1021, 1037)) is :merged(entry) and entry.spread() == 10
}

test "a measurement that would make the spread too wide changes nothing" {
  before = phase_with([("limonene", 1027), ("limonene", 1031)])
  var phase = copy before
  expect phase.add("limonene", each(1020.99, 1037.01)) == :rejected(:too_wide(10.01, 10))
  expect phase == before
}

test "an entry can't drift away in small steps" {
  var phase = phase_with([("limonene", 1000), ("limonene", 1009), ("limonene", 1010)])
  expect phase.add("limonene", 1011) == :rejected(:too_wide(11, 10))
}

test "a tolerance of zero accepts only the same index again" {
  var phase = Phase.new("DB-5", 0)
  _ = phase.add("decane", 1000)
  expect phase.add("decane", 1000) is :merged(entry) and entry.count == 2
  expect phase.add("decane", 1000.01) == :rejected(:too_wide(0.01, 0))
}

test "a total that wouldn't fit is rejected" {
  largest = Index(IndexUnits.units(Int.max_value()))
  var phase = phase_with([("tar", largest)])
  expect phase.add("tar", largest) == :rejected(:overflow)
  expect phase.entries["tar"].index() == largest
}

fn found_near(measured: Index, window: Width) -> List<Text> {
  phase = phase_with([
    ("p-cymene", 1024),
    ("ocimene", 1036),
    ("limonene", 1027),
    ("limonene", 1033),
    ("eucalyptol", 1032),
    ("linalool", 1099),
  ])

  phase.search(measured, window).map(candidate => candidate.compound)
}

test "a search returns the nearby entries, closest first" {
  expect found_near(1033, 5) == ["eucalyptol", "limonene", "ocimene"]
  expect found_near(1025, 5) == ["p-cymene", "limonene"]
  expect found_near(1060, 5) == []
}

test "both edges of the window are in it, and a tie goes by name" {
  expect found_near(1030, 6) == ["limonene", "eucalyptol", "ocimene", "p-cymene"]
  expect found_near(1030, 5.99) == ["limonene", "eucalyptol"]
}

test "the window is measured to an entry's index, and not to its range" {
  expect found_near(1027, 0) == []
  expect found_near(1030, 0) == ["limonene"]
}

test "the widest window doesn't overflow" {
  largest = Index(IndexUnits.units(Int.max_value()))
  expect found_near(each(0, largest), largest).size == 5
}

test "a candidate comes with its spread, range and count" {
  expect phase_with([("limonene", 1027), ("limonene", 1033)]).search(1031.5, 5) == [
    Candidate {
      compound: "limonene",
      distance: 1.5,
      index: 1030,
      spread: 6,
      lowest: 1027,
      highest: 1033,
      count: 2,
    },
  ]
}
