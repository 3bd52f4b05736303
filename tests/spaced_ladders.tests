// A ladder's CSV has spaces or quotes around its cells.

import csv
import grants { fake_folder }
import retention { Ladder, Library }
import system { FakeDisk }

with Fs, Disk, FileInfo, FileControl = FakeDisk.new()

type Source = text | file

fn Source.load(self, run: Str) -> Ladder {
  if self is :text { return retention.parse_ladder(run) }
  Fs.write_file("ladder.csv", run)
  Library.open(fake_folder()).load_ladder("ladder.csv")
}

test "a repeated column is refused when there's a space after each comma" {
  header = each("carbons, time, time", "carbons,time, time", "time, carbons, carbons")
  expect each(Source.all).load("{header}\n10, 6.00, 6.40\n11, 9.00, 9.40\n") fails csv.ParseError {
    line: 1,
    kind: :duplicate_column,
  }
}

test "other headings may still repeat" {
  run = "carbons, time, note, note\n10, 6, a, b\n11, 9, c, d\n"
  expect each(Source.all).load(run).index_of(6.87) == 1029
}
