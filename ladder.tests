fn ladder_of(alkanes: [(Carbons, Time)], allow_gaps: Bool = false) -> Ladder {
  Ladder.new(alkanes.map(((carbons, time)) => Alkane { carbons, time }), allow_gaps)
}

fn index_at(time: Time) -> Index {
  ladder_of([(9, 4), (10, 6), (11, 9), (12, 13)]).index_of(time)
}

test index_at {
  4        => 900
  4.000001 => 900
  5        => 950
  6        => 1000
  7        => 1033.33
  8        => 1066.67
  8.999999 => 1100
  10       => 1125
  13       => 1200
}

test "a peak outside the ladder is refused" {
  expect index_at(
    each(-1, 0, 3.999999, 13.000001, Time.units(Int.max_value()))
  ) fails OutsideLadder { .. }
}

test "the alkanes may be listed in any order" {
  expect ladder_of([(11, 9), (9, 4), (10, 6)]).index_of(7.5) == 1050
  expect ladder_of([(12, 13.2), (10, 6), (11, 9)], each(false, true)).index_of(9.3) == 1107.14
}

test "a ladder with a row left out or a mistyped carbon number is refused" {
  expect ladder_of([(10, 6), (12, 13.2)]) fails :missing_alkane(11)
  expect ladder_of([(10, 6), (11, 9), (21, 13.2)]) fails :missing_alkane(12)
}

test "the reason gives the lightest alkane that's missing" {
  expect ladder_of([(8, 3), (10, 6), (12, 13.2)]) fails :missing_alkane(9)
  expect ladder_of([(12, 13.2), (10, 6), (8, 3)]) fails :missing_alkane(9)
  expect ladder_of([(65_533, 3), (65_535, 6)]) fails :missing_alkane(65_534)
  expect "{BadLadder.missing_alkane(9)}" == "C9 is missing from the ladder"
}

test "a ladder with a gap and another fault is refused for the other" {
  allow_gaps = each(false, true)
  expect ladder_of([(8, -3), (10, 6)], allow_gaps) fails :negative_time(Alkane { carbons: 8, .. })
  expect ladder_of([(8, 3), (10, 6), (10, 7)], allow_gaps) fails :repeated(10)
  expect ladder_of([(8, 3), (10, 6), (12, 5)], allow_gaps) fails :out_of_order(
    Alkane { carbons: 10, .. },
    Alkane { carbons: 12, .. },
  )
}

test "a peak is interpolated across an alkane that the ladder may skip" {
  expect ladder_of([(10, 6), (12, 14)], allow_gaps: true).index_of(12) == 1150
}

test "an index halfway between two hundredths goes to the even one" {
  ladder = ladder_of([(10, 0), (11, 2)])
  expect ladder.index_of(0.0001) == 1000 and ladder.index_of(0.0003) == 1000.02
}

test "the widest ladder doesn't overflow" {
  latest = Time.units(Int.max_value())
  ladder = ladder_of([(1, 0), (65_535, latest)], allow_gaps: true)
  expect ladder.index_of(latest.div(2, :down)) == 3_276_800
  expect ladder.index_of(latest) == 6_553_500
}

test "a list that can't be a ladder is refused" {
  expect ladder_of([]) fails :too_few_alkanes
  expect ladder_of([(10, 6)]) fails :too_few_alkanes
  expect ladder_of([(10, -1), (11, 9)]) fails :negative_time(Alkane { carbons: 10, .. })
  expect ladder_of([(10, 6), (11, 9), (10, 7)]) fails :repeated(10)
  expect ladder_of([(9, 4), (10, 6), (11, each(5, 6))]) fails :out_of_order(
    Alkane { carbons: 10, .. },
    Alkane { carbons: 11, .. },
  )
}

test "a later peak never gets a lower index" (gaps: List<u16>, a: u16, b: u16) {
  var alkanes: List<(Carbons, Time)> = [(1, 0)], end: Time = 0
  for gap in gaps.first_items(50) + [65_535] {
    end += Time.units(Int(gap) + 1)
    alkanes.push((Carbons(alkanes.size + 1), end))
  }

  ladder = ladder_of(alkanes)
  expect ladder.index_of(Time.units(min(a, b))) <= ladder.index_of(Time.units(max(a, b)))
}
