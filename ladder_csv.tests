test "a spreadsheet's export is read, whatever other columns it has" {
  ladder = parse("\u{feff}name, time, carbons\r\ndecane, 6.5, 10\r\n\"undecane\", 8.5, 11\r\n")
  expect ladder.alkanes == [Alkane { carbons: 10, time: 6.5 }, Alkane { carbons: 11, time: 8.5 }]
}

test "a time with more than six places is rounded" {
  expect parse("carbons,time\n10,6.66666666666\n11,8\n").alkanes[0].time == 6.666667
}

test "a bad cell is refused, with its line and column" {
  expect parse(
    "carbons,time\n10,6\n11,{each("", "late", "NaN", "inf", "1e300")}\n"
  ) fails csv.RecordError { column: "time", line: 3, .. }
}

test "a carbon number has to be a whole number from 1" {
  expect parse("carbons,time\n{each("0", "-3", "9.5", "65536")},6\n11,8\n") fails csv.RecordError {
    column: "carbons",
    line: 2,
    ..,
  }
}

test "a file that isn't a ladder run is refused" {
  expect parse("") fails csv.RecordError { .. }
  expect parse("carbons,area\n10,6\n11,8\n") fails csv.RecordError { column: "time", .. }
  expect parse("carbons,time\n") fails BadLadder.too_few_alkanes
  expect parse("carbons,time\n10,8\n11,6\n") fails BadLadder.out_of_order(_, _)
}
