// A caller grants a folder, which may not be there.

import grants
import io
import retention { Library, Measurement }
import system { FakeDisk }
import ./helpers { message_of }

with Fs, Disk, FileInfo, FileControl = FakeDisk.new()

fn open_share() -> Library { Library.open(grants.writable("share/lab/library")) }

test "a library only opens once its caller has made the folder" {
  expect open_share() fails io.Error { reason: :missing, .. }
  expect not io.exists("share")

  io.make_folders("share/lab")
  expect open_share() fails io.Error { reason: :missing, .. }
  expect io.list_names("share/lab") == []

  io.make_folders("share/lab/library")
  library = open_share()
  expect library.phase_names() == []
  library.add_phase("DB-5", 10)
  expect library.add("DB-5", "limonene", 1030).count == 1
}

const folders: List<Path> = ["share", "share/lab", "share/lab/library"]

type Call =
  | open
  | add_phase
  | phase_names
  | add
  | add_all
  | withdraw
  | withdraw_run
  | withdraw_unlabelled
  | rename
  | search
  | load_ladder

fn Call.make(self, library: Library) {
  batch = [Measurement { compound: "linalool", index: 1099 }]
  match self {
    :open => { _ = open_share() }
    :add_phase => library.add_phase("DB-1", 10)
    :phase_names => { _ = library.phase_names() }
    :add => { _ = library.add("DB-5", "limonene", 1030) }
    :add_all => { _ = library.add_all("DB-5", batch) }
    :withdraw => { _ = library.withdraw("DB-5", "limonene", run: "A") }
    :withdraw_run => { _ = library.withdraw_run("DB-5", "A") }
    :withdraw_unlabelled => { _ = library.withdraw_unlabelled("DB-5", "limonene") }
    :rename => { _ = library.rename("DB-5", "limonene", "eucalyptol") }
    :search => { _ = library.search("DB-5", 1030, 5) }
    :load_ladder => { _ = library.load_ladder("runs/ladder.csv") }
  }
}

fn whole_disk() -> List<(Text, io.Stat)> {
  io.walk(".", _ => true).map(one => ("{one.path}", one.stat))
}

test "whichever folder has gone, every call fails and leaves the whole disk as it was" {
  io.make_folders("share/lab/library")
  library = open_share()
  library.add_phase("DB-5", 10)
  io.rename(folders[each(0..folders.size)], "moved")

  before = whole_disk()
  expect each(Call.all).make(library) fails _
  expect whole_disk() == before
}

test "the message says that it's the library's folder that is missing" {
  expect message_of(() => open_share()) == `". (the library's folder)": no such file or folder`
}

test "a file isn't opened as a library" {
  Fs.write_file("share/lab/library", "notes")
  expect open_share() fails io.Error { reason: :not_folder, .. }
}
