// Checks what a fake disk can't show: real links, real locks and a library of a real size.

import file_details
import grants
import io
import retention { BadLadder, Index, IndexUnits, Library, Measurement }
import tasks

fn check(holds: Bool, rule: Str) {
  if not holds { panic("broken: {rule}") }
}

fn new_library(folder: Path) -> Library {
  io.make_folders(folder)
  Library.open(grants.writable(folder).with_max_file_size(64 << 20))
}

fn missing_folder_stays_missing(top: Path) {
  _ = Library.open(grants.writable("{top}/share/lab/library")) catch io.Error(e) {
    check(e.reason is :missing and not io.exists("{top}/share"), "no folder is made")
    return
  }

  check(false, "a missing folder isn't opened")
}

// Each link that's planted in the folder leads to a file that would be accepted if it were read.
fn links_lead_nowhere(top: Path) {
  outside: Path = "{top}/outside"
  inside: Path = "{top}/inside"
  other = new_library(outside)
  other.add_phase("DB-5", 10)
  io.save("{outside}/ladder.csv", "carbons,time\n10,6\n11,9\n")
  files_outside = io.list_names(outside)

  library = new_library(inside)
  file_details.make_symlink("{outside}/ladder.csv", "{inside}/ladder.csv")
  file_details.make_symlink("{outside}/library.lock", "{inside}/library.lock")
  file_details.make_symlink(
    "{outside}/phase-db-5-d464e65579eedece.json",
    "{inside}/phase-db-5-d464e65579eedece.json",
  )

  check(is_refused(() => { _ = library.load_ladder("ladder.csv") }), "a linked ladder is refused")
  check(is_refused(() => { _ = library.load_ladder("../outside/ladder.csv") }), ".. is refused")
  check(is_refused(() => { _ = library.search("DB-5", 1030, 5) }), "a linked phase isn't searched")
  check(is_refused(() => { _ = library.phase_names() }), "a linked phase isn't listed")
  check(is_refused(() => library.add_phase("DB-1", 10)), "a linked lock isn't opened")

  io.remove("{inside}/library.lock")
  file_details.make_symlink("{outside}/library.next", "{inside}/library.next")
  check(is_refused(() => library.add_phase("DB-1", 10)), "nor is the lock for who's next")

  io.remove("{inside}/library.next")
  check(is_refused(() => { _ = library.add("DB-5", "limonene", 1030) }), "a link isn't saved to")
  library.add_phase("../outside/DB-1", 10)
  check(other.phase("DB-5").entries.size == 0, "the other folder's phase is unchanged")
  check(io.list_names(outside) == files_outside, "the other folder has no new file")
}

fn is_refused<E>(call: fn() fails E | io.Error) -> Bool fails E | io.Error {
  call() catch io.Error { reason: :denied | :invalid, .. } { return true }
  false
}

fn writers_take_turns(folder: Path) {
  library = new_library(folder)
  library.add_phase("DB-5", 10)
  tasks.each_index(4, _ => {
    own = Library.open(grants.writable(folder))
    for _ in 0..10 { _ = own.add("DB-5", "limonene", 1030) }
  })

  check(library.phase("DB-5").entries["limonene"].count == 40, "no measurement is lost")
}

// A lock on library.next that nobody tends is what a suspended writer leaves.
fn stuck_writer_is_passed(folder: Path) {
  library = new_library(folder)
  library.add_phase("DB-5", 10)
  grants.writable(folder).with_open("library.next", next => {
    next.lock(:exclusive)
    start = Clock.monotonic()
    _ = library.add("DB-5", "limonene", 1030)
    check(Clock.monotonic() - start <= 2s, "a suspended writer hardly delays another")
  })
}

// The others can only tell that the first is running if a real disk shows its touches.
fn running_writer_stays_next(folder: Path) {
  new_library(folder).add_phase("DB-5", 10)
  counts = tasks.map_index(10, writer => {
    if writer == 0 {
      grants.writable(folder).with_open("library.lock", file => {
        file.lock(:exclusive)
        _ = tasks.sleep(3s)
      })

      return 0
    }

    _ = tasks.sleep(if writer == 1 { 500ms } else { 1500ms })
    Library.open(grants.writable(folder)).add("DB-5", "limonene", 1030).count
  })

  check(counts[1] == 1, "the writer that's next goes first")
}

// Two programs each add limonene in the same 50 runs, while a third withdraws an earlier one.
fn runs_count_once(folder: Path) {
  library = new_library(folder)
  library.add_phase("DB-5", 10)
  _ = library.add("DB-5", "limonene", 1035, run: "Z")
  tasks.each_index(3, program => {
    own = Library.open(grants.writable(folder))
    if program == 2 {
      _ = own.withdraw_run("DB-5", "Z")
      return
    }

    for n in 1..=50 { _ = own.add("DB-5", "limonene", 1030, run: "R{n}") }
  })

  found = library.search("DB-5", 1030, 100).map(one => (one.count, one.index, one.spread))
  check(found == [(50, 1030, 0)], "each run counts once, and the withdrawn one doesn't")
}

// Far more than a lab would measure on one phase.
const compounds = 200_000

fn large_library_works(folder: Path) {
  library = new_library(folder)
  library.add_phase("DB-5", 10)
  batch = List.filled_by(compounds, n => {
    Measurement { compound: "compound {n}", index: Index(IndexUnits.units(100_000 + n)) }
  })

  check(library.add_all("DB-5", batch).all(outcome => outcome is :merged(_)), "all are merged")
  check(library.add("DB-5", "compound 0", 1000).count == 2, "a repeat finds its entry")
  check(library.search("DB-5", 1500, 5).size == 1001, "a window has its entries")
  check(library.search("DB-5", 1500, 5000).size == compounds, "a wide window has them all")

  pasted = "compound{"\u{a0}\u{200b}".repeat(1 << 20)}0"
  check(library.add("DB-5", pasted, 1000).count == 3, "a very long pasted name finds its entry")
  check(library.rename("DB-5", "compound 1", pasted).count == 4, "so does a rename to that name")
}

// The run nearly fills the 64 MiB.
fn large_run_works(folder: Path) {
  library = new_library(folder)
  library.add_phase("DB-5", 10)
  batch = List.filled_by(300_000, n => Measurement { compound: "compound {n}", index: 1030 })
  _ = library.add_all("DB-5", batch, run: "A")
  again = library.add_all("DB-5", batch, run: "A")
  check(again.all(outcome => outcome is :already_recorded(_)), "all are already recorded")

  listed = library.phase("DB-5").measurements_in("A")
  check(listed.size == batch.size, "all are listed")
  check(library.withdraw_run("DB-5", "A") == listed, "all are withdrawn")
  check(library.phase("DB-5").entries.size == 0, "no entry is left")
}

// One compound is in a million runs, in a file that's written as tightly as it can be.
fn most_measured_entry_works(folder: Path) {
  runs = 1_000_000
  labelled = List.filled_by(runs, n => "\"R{n}\":1030").join(",")
  contents = `{"name":"DB-5","tolerance":10,"entries":{"limonene":`
    + "\{\"count\":{runs},\"lowest\":1030,\"highest\":1030,\"total\":{1030 * runs}}},"
    + "\"sources\":\{\"limonene\":\{\"runs\":\{{labelled}}}}}"

  library = new_library(folder)
  io.save("{folder}/phase-db-5-d464e65579eedece.json", contents)
  full = Library.open(grants.writable(folder).with_max_file_size(contents.size))
  check(full.withdraw("DB-5", "limonene", run: "R7").index == 1030, "it works at the cap")

  repeats = List.filled(compounds, Measurement { compound: "limonene", index: 1032 })
  _ = library.add_all("DB-5", repeats)
  check(library.withdraw_unlabelled("DB-5", "limonene").count == compounds, "unlabelled ones go")

  phase = library.phase("DB-5")
  check(phase.runs().size == runs - 1, "the other runs are listed")
  check(phase.measurements_of("limonene")?.labelled.size == runs - 1, "the entry lists them too")
}

// Two names are in a million runs each, and share half of them.
fn largest_rename_works(folder: Path) {
  runs = 1_000_000
  entry = "\{\"count\":{runs},\"lowest\":1030,\"highest\":1030,\"total\":{1030 * runs}}"
  early = List.filled_by(runs, n => "\"run number {n}\":1030").join(",")
  late = List.filled_by(runs, n => "\"run number {n + runs / 2}\":1030").join(",")
  contents = `{"name":"DB-5","tolerance":10,`
    + "\"entries\":\{\"limonen\":{entry},\"limonene\":{entry}},"
    + "\"sources\":\{\"limonen\":\{\"runs\":\{{early}}},\"limonene\":\{\"runs\":\{{late}}}}}"

  library = new_library(folder)
  io.save("{folder}/phase-db-5-d464e65579eedece.json", contents)
  check(library.rename("DB-5", "limonen", "limonene").count == 1_500_000, "each run counts once")
  check(library.search("DB-5", 1030, 5).map(one => one.compound) == ["limonene"], "one is left")
}

// The ladder has every alkane that a ladder can have, heaviest first, except the last but one.
fn longest_ladder_works(folder: Path) {
  library = new_library(folder)
  var rows = "carbons,time\n65535,65535\n"
  for carbons in reverse 1..65_534 { rows.add("{carbons} , \"{carbons}\" \n") }
  io.save("{folder}/gap.csv", rows)
  io.save("{folder}/whole.csv", "{rows}65534,65534\n")

  check(library.load_ladder("whole.csv").index_of(65_534.5) == 6_553_450, "a whole ladder is read")
  check(library.load_ladder("gap.csv", allow_gaps: true).alkanes.size == 65_534, "a gap may pass")
  _ = library.load_ladder("gap.csv") catch BadLadder.missing_alkane(65_534) { return }
  check(false, "a gap at the very end is refused")
}

fn main() {
  io.with_temp_folder(top => {
    missing_folder_stays_missing(top)
    links_lead_nowhere(top)
    writers_take_turns("{top}/shared")
    stuck_writer_is_passed("{top}/stuck")
    running_writer_stays_next("{top}/next")
    runs_count_once("{top}/runs")
    large_library_works("{top}/large")
    large_run_works("{top}/large-rows")
    most_measured_entry_works("{top}/most-measured")
    largest_rename_works("{top}/rename")
    longest_ladder_works("{top}/ladder")
  })
}
