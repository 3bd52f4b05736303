test "a name loses its outer spaces and keeps its case" {
  expect tidy(" N-butylaniline\u{a0}") == "N-butylaniline"
  expect tidy("cafe\u{301}stol") == "caféstol"
  expect tidy(each("", " \t")) fails BlankName {}
}
