test "a name loses its outer spaces and keeps its case" {
  expect trim(" N-butylaniline\u{a0}") == "N-butylaniline"
  expect trim("cafe\u{301}stol") == "caféstol"
  expect trim(each("", " \t")) fails BlankName {}
}
