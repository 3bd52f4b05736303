// A caller grants a folder, which may not be there.

import grants
import io
import retention { Library }
import system { FakeDisk }

with Fs, Disk, FileInfo, FileControl = FakeDisk.new()

fn open() -> Library { Library.open(grants.writable("share/lab/library")) }

test "a library only opens once its caller has made the folder" {
  expect open() fails io.Error { reason: :missing, .. }
  expect not io.exists("share")

  io.make_folders("share/lab")
  expect open() fails io.Error { reason: :missing, .. }
  expect io.list_names("share/lab") == []

  io.make_folders("share/lab/library")
  library = open()
  expect library.phase_names() == []
  library.add_phase("DB-5", 10)
  expect library.add("DB-5", "limonene", 1030).count == 1
}
