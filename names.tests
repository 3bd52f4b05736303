test "a phase's file keeps its name from one version to the next" {
  expect file_of(each("DB-5", " db-5 ")) == "phase-db-5-d464e65579eedece.json"
}

test "any phase gets a short, plain file name" (name: Text) {
  file = file_of(name + each("", "/../..", "é".repeat(500)))
  expect is_phase_file(file) and file.size < 100
  expect file.bytes.all(byte => byte is 'a'..='z' | '0'..='9' | '-' | '.')
}

test "names with the same hint get different files" {
  expect file_of("SE-30/OV-101") != file_of("SE-30 OV-101")
}

test "other files aren't taken for phases" {
  file = file_of("DB-5")
  expect not is_phase_file(each("ladder.csv", "phase-notes.json", "._{file}", "{file}.bak"))
}

test "a name loses its outer spaces and keeps its case" {
  expect tidy(" N-butylaniline\u{a0}") == "N-butylaniline"
  expect tidy("cafe\u{301}stol") == "caféstol"
  expect tidy(each("", " \t")) fails BlankName {}
}
