// Checks what a fake disk can't show: real links, real locks and a library of a real size.

import file_details
import grants
import io
import retention { BadLadder, Index, IndexUnits, Library, Measurement }
import tasks

fn check(holds: Bool, rule: Str) {
  if not holds { panic("broken: {rule}") }
}

// Each link that's planted in the folder leads to a file that would be accepted if it were read.
fn links_lead_nowhere(top: Path) {
  outside: Path = "{top}/outside"
  inside: Path = "{top}/inside"
  other = Library.open(grants.writable(outside))
  other.add_phase("DB-5", 10)
  io.save("{outside}/ladder.csv", "carbons,time\n10,6\n11,9\n")
  files_outside = io.list_names(outside)

  library = Library.open(grants.writable(inside))
  file_details.make_symlink("{outside}/ladder.csv", "{inside}/ladder.csv")
  file_details.make_symlink("{outside}/library.lock", "{inside}/library.lock")
  file_details.make_symlink(
    "{outside}/phase-db-5-d464e65579eedece.json",
    "{inside}/phase-db-5-d464e65579eedece.json",
  )

  check(is_refused(() => { _ = library.load_ladder("ladder.csv") }), "a linked ladder is refused")
  check(is_refused(() => { _ = library.load_ladder("../outside/ladder.csv") }), ".. is refused")
  check(is_refused(() => { _ = library.search("DB-5", 1030, 5) }), "a linked phase isn't searched")
  check(is_refused(() => { _ = library.phase_names() }), "a linked phase isn't listed")
  check(is_refused(() => library.add_phase("DB-1", 10)), "a linked lock isn't opened")

  io.remove("{inside}/library.lock")
  file_details.make_symlink("{outside}/library.next", "{inside}/library.next")
  check(is_refused(() => library.add_phase("DB-1", 10)), "nor is the lock for who's next")

  io.remove("{inside}/library.next")
  check(is_refused(() => { _ = library.add("DB-5", "limonene", 1030) }), "a link isn't saved to")
  library.add_phase("../outside/DB-1", 10)
  check(other.phase("DB-5").entries.size == 0, "the other folder's phase is unchanged")
  check(io.list_names(outside) == files_outside, "the other folder has no new file")
}

fn is_refused<E>(call: fn() fails E | io.Error) -> Bool fails E | io.Error {
  call() catch io.Error { reason: :denied | :invalid, .. } { return true }
  false
}

fn writers_take_turns(folder: Path) {
  library = Library.open(grants.writable(folder))
  library.add_phase("DB-5", 10)
  tasks.each_index(4, _ => {
    own = Library.open(grants.writable(folder))
    for _ in 0..10 { _ = own.add("DB-5", "limonene", 1030) }
  })

  check(library.phase("DB-5").entries["limonene"].count == 40, "no measurement is lost")
}

// Far more than a lab would measure on one phase.
const compounds = 200_000

fn large_library_works(folder: Path) {
  library = Library.open(grants.writable(folder).with_max_file_size(64 << 20))
  library.add_phase("DB-5", 10)
  batch = List.filled_by(compounds, n => {
    Measurement { compound: "compound {n}", index: Index(IndexUnits.units(100_000 + n)) }
  })

  check(library.add_all("DB-5", batch).all(outcome => outcome is :merged(_)), "all are merged")
  check(library.add("DB-5", "compound 0", 1000).count == 2, "a repeat finds its entry")
  check(library.search("DB-5", 1500, 5).size == 1001, "a window has its entries")
  check(library.search("DB-5", 1500, 5000).size == compounds, "a wide window has them all")

  pasted = "compound{"\u{a0}\u{200b}".repeat(1 << 20)}0"
  check(library.add("DB-5", pasted, 1000).count == 3, "a very long pasted name finds its entry")
}

// The run has every alkane that a ladder can have, heaviest first, except the last but one.
fn longest_ladder_works(folder: Path) {
  library = Library.open(grants.writable(folder))
  var run = "carbons,time\n65535,65535\n"
  for carbons in reverse 1..65_534 { run.add("{carbons},{carbons}\n") }
  io.save("{folder}/gap.csv", run)
  io.save("{folder}/whole.csv", "{run}65534,65534\n")

  check(library.load_ladder("whole.csv").index_of(65_534.5) == 6_553_450, "a whole run is read")
  check(library.load_ladder("gap.csv", allow_gaps: true).alkanes.size == 65_534, "a gap may pass")
  _ = library.load_ladder("gap.csv") catch BadLadder.missing_alkane(65_534) { return }
  check(false, "a gap at the very end is refused")
}

fn main() {
  io.with_temp_folder(top => {
    links_lead_nowhere(top)
    writers_take_turns("{top}/shared")
    large_library_works("{top}/large")
    longest_ladder_works("{top}/ladder")
  })
}
