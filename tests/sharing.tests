// Several analysts use one folder, on a disk that may fail.

import grants { fake_folder }
import io
import retention {
  Index, Library, Measurement, NothingMatches, Phase, Rejection, ToleranceDiffers, Width,
}
import sim
import system { FakeDisk }
import tasks
import ./helpers { counts, new_library, open }

with Fs, Disk, FileInfo, FileControl = FakeDisk.new()

const both_terpenes: List<Measurement> = [
  Measurement { compound: "limonene", index: 1032 },
  Measurement { compound: "linalool", index: 1099 },
]

// Returns false if the measurement was rejected.
fn offer(compound: Str, measured: Index) -> Bool {
  _ = open().add("DB-5", compound, measured) catch Rejection(_) { return false }
  true
}

test "analysts who add at the same time lose nothing" {
  open().add_phase("DB-5", 10)
  offers: List<(Text, Index)> = [("limonene", 1028), ("linalool", 1099), ("limonene", 1032)]
  accepted = simulate(only: [], () => tasks.map(offers, ((name, index)) => offer(name, index)))
  expect accepted == [true, true, true]
  expect open().search("DB-5", 1030, 100).map(one => (one.index, one.count))
    == [(1030, 2), (1099, 1)]
}

test "a batch and a single measurement at the same time lose nothing" {
  open().add_phase("DB-5", 10)
  batch = [Measurement { compound: "limonene", index: 1028 }]
  _ = simulate(only: [], () => {
    tasks.all(() => open().add_all("DB-5", batch), () => offer("limonene", 1032))
  })

  expect open().phase("DB-5").entries["limonene"].count == 2
}

test "a search during a batch sees all of it or none" {
  open().add_phase("DB-5", 10)
  (_, found) = simulate(only: [], () => {
    tasks.all(() => open().add_all("DB-5", both_terpenes), () => open().search("DB-5", 1030, 100))
  })

  expect found.size is 0 | 2
}

test "adding a phase again doesn't wipe out another analyst's first measurement" {
  compounds: List<Text> = ["limonene", "linalool"]
  accepted = simulate(only: [], () => tasks.map(compounds, compound => {
    open().add_phase("DB-5", 10)
    offer(compound, 1030)
  }))

  expect accepted == [true, true]
  expect open().search("DB-5", 1030, 0).map(one => one.compound) == compounds
}

test "of two measurements that only fit one at a time, just one is accepted" {
  open().add_phase("DB-5", 10)
  _ = offer("limonene", 1030)
  (low, high) = simulate(only: [], () => {
    tasks.all(() => offer("limonene", 1022), () => offer("limonene", 1038))
  })

  expect low != high
  expect open().phase("DB-5").entries["limonene"].index() == if low { 1026 } else { 1034 }
}

test "of two tolerances for a new phase, just one is accepted" {
  tolerances: List<Width> = [5, 10]
  accepted = simulate(only: [], () => tasks.map(tolerances, tolerance => {
    open().add_phase("DB-5", tolerance) catch ToleranceDiffers(_) { return false }
    true
  }))

  expect accepted == tolerances.map(tolerance => tolerance == open().phase("DB-5").tolerance)
}

test "a writer gives up on a lock that's never released, and a reader doesn't need it" {
  library = Library.open(fake_folder(), max_wait: each(0s, 1s))
  library.add_phase("DB-5", 10)
  fake_folder().with_open("library.lock", file => {
    file.lock(:exclusive)
    expect library.add("DB-5", "limonene", 1030) fails io.Error { reason: :busy, .. }
    expect library.search("DB-5", 1030, 5) == []
  })

  expect library.add("DB-5", "limonene", 1030).count == 1
}

test "each kind of change waits for max_wait, and then changes nothing" {
  open().add_phase("DB-5", 10)
  max_wait = each(200ms, 30s)
  library = if max_wait == 30s { open() } else { Library.open(fake_folder(), max_wait) }
  before = copy Fs.files
  fake_folder().with_open("library.lock", file => {
    file.lock(each(:exclusive, :shared))
    start = Clock.monotonic()
    expect library.add("DB-5", "limonene", 1030) fails io.Error { reason: :busy, .. }
    expect library.add_all("DB-5", both_terpenes) fails io.Error { reason: :busy, .. }
    expect library.add_phase("DB-1", 10) fails io.Error { reason: :busy, .. }
    expect Clock.monotonic() - start == max_wait * 3
  })

  expect Fs.files == before
}

test "a writer stops waiting at its caller's deadline" {
  library = Library.open(fake_folder(), max_wait: forever)
  library.add_phase("DB-5", 10)
  fake_folder().with_open("library.lock", file => {
    file.lock(:exclusive)
    expect tasks.limit_waits(1s, () => library.add("DB-5", "limonene", 1030)) fails io.Error {
      reason: :busy,
      ..,
    }
  })
}

// What the analysts saw, which outlives a crash.
port Notebook {
  note_try()
  note_success()
}

shared type Tally { tries: Int = 0, successes: Int = 0 }

Tally is Notebook {
  fn note_try(edit self) { @tries += 1 }
  fn note_success(edit self) { @successes += 1 }
}

test "an accepted measurement outlives crashes, disk faults and a power cut"
    with Notebook = Tally {} {
  open().add_phase("DB-5", 10)
  _ = offer("limonene", 1030)

  simulate(() => sim.with_crashes(() => tasks.each_index(3, _ => {
    Notebook.note_try()
    is_accepted = offer("limonene", 1032) catch io.Error(_) { return }
    expect is_accepted
    Notebook.note_success()
  })))

  Disk.restart(Sim.below(9))

  // A call that failed or was cut off may have been saved, but only as a whole.
  entry = open().phase("DB-5").entries["limonene"]
  expect Notebook.successes <= entry.count - 1 <= Notebook.tries
  expect entry.total.units == 103_000 + 103_200 * (entry.count - 1)
  expect open().phase_names() == ["DB-5"]
}

test "an accepted batch outlives them too, and any other is saved whole or not at all"
    with Notebook = Tally {} {
  open().add_phase("DB-5", 10)
  _ = open().add_all("DB-5", both_terpenes)

  simulate(() => sim.with_crashes(() => {
    Notebook.note_try()
    outcomes = open().add_all("DB-5", both_terpenes) catch io.Error(_) { return }
    expect outcomes is [:merged(_), :merged(_)]
    Notebook.note_success()
  }))

  Disk.restart(Sim.below(9))

  entries = open().phase("DB-5").entries
  expect entries["limonene"].count == entries["linalool"].count
  expect Notebook.successes <= entries["limonene"].count - 1 <= Notebook.tries
}

test "no fault makes a tool wipe out a phase as it starts" {
  open().add_phase("DB-5", 10)
  _ = offer("limonene", 1030)
  simulate(() => sim.with_crashes(() => {
    open().add_phase("DB-5", 10) catch io.Error(_) {}
  }))

  Disk.restart(Sim.below(9))
  expect open().phase("DB-5").entries["limonene"].count == 1
}

test "a new library's folder outlives a power cut, even if its caller didn't sync it" {
  io.make_folders("lab")
  io.make_folders("lab/library", durable: false)
  library = Library.open(new_folder())
  library.add_phase("DB-5", 10)
  _ = library.add("DB-5", "limonene", 1030)
  Disk.restart(each(0..9))
  expect Library.open(new_folder()).phase("DB-5").entries["limonene"].count == 1
}

fn new_folder() -> grants.Writable { grants.writable("lab/library") }

test "a saved measurement isn't reported as :busy because its lock's file didn't close" {
  library = new_library()
  entry = simulate(replay: "error(Disk.close, 4, failed(busy))", () => {
    library.add("DB-5", "limonene", 1030)
  })

  expect last Disk.close returned :failed(:busy)
  expect entry.count == 1 and library.phase("DB-5").entries["limonene"] == entry
}

type Change =
  | one
  | batch
  | new_phase
  | run
  | withdraw_one
  | withdraw_run
  | withdraw_unlabelled
  | rename

// Opens a library that has something for each kind of withdrawal to take out.
fn open_with_mistakes() -> Library {
  library = new_library()
  _ = library.add_all("DB-5", both_terpenes, run: "Z")
  _ = library.add("DB-5", "linalool", 1100)
  library
}

fn Change.make(self, library: Library) {
  match self {
    :one => { _ = library.add("DB-5", "limonene", 1030) }
    :batch => { _ = library.add_all("DB-5", both_terpenes) }
    :new_phase => library.add_phase("DB-1", 10)
    :run => { _ = library.add_all("DB-5", both_terpenes, run: "A") }
    :withdraw_one => { _ = library.withdraw("DB-5", "limonene", run: "Z") }
    :withdraw_run => { _ = library.withdraw_run("DB-5", "Z") }
    :withdraw_unlabelled => { _ = library.withdraw_unlabelled("DB-5", "linalool") }
    :rename => { _ = library.rename("DB-5", "linalool", "linalol") }
  }
}

// A withdrawal or a rename that's tried again finds nothing, if an earlier try got far enough.
fn Change.make_unless_done(self, library: Library) {
  @make(library) catch NothingMatches(_) {}
}

fn all_phases() -> List<Phase> { open().phase_names().map(name => open().phase(name)) }

test "a change that fails has changed nothing, unless it's with :other" {
  library = open_with_mistakes()
  before = all_phases()
  change = each(Change.all)
  may_be_saved = simulate(() => {
    change.make(library) catch io.Error(e) { return e.reason is :other }
    true
  })

  expect may_be_saved or all_phases() == before
}

test "a phase that was added at the second try outlives a power cut" {
  library = open()
  simulate(replay: "error(Disk.sync_yielding, 2, failed(other))", () => {
    expect library.add_phase("DB-5", 10) fails io.Error { reason: :other, .. }
  })

  library.add_phase("DB-5", 10)
  Disk.restart(each(0..9))
  expect open().phase_names() == ["DB-5"]
}

test "a change that succeeds outlives a power cut, whatever became of an earlier try" {
  library = open_with_mistakes()
  change = each(Change.all)
  simulate(() => sim.with_crashes(() => {
    change.make_unless_done(library) catch io.Error(_) {}
  }))

  change.make_unless_done(library)
  seen = all_phases()
  Disk.restart(Sim.below(9))
  expect all_phases() == seen
}

test "a measurement in a run counts once and outlives a power cut, whatever became of a first try" {
  library = new_library()
  simulate(() => sim.with_crashes(() => {
    _ = library.add("DB-5", "limonene", 1030, run: "A") catch io.Error(_) {}
  }))

  expect library.add("DB-5", "limonene", 1030, run: "A").count == 1
  Disk.restart(each(0..9))
  expect open().phase("DB-5").entries["limonene"].count == 1
}

test "a batch in a run counts once and outlives a power cut, whatever became of a first try" {
  library = new_library()
  simulate(() => sim.with_crashes(() => {
    _ = library.add_all("DB-5", both_terpenes, run: "A") catch io.Error(_) {}
  }))

  _ = library.add_all("DB-5", both_terpenes, run: "A")
  Disk.restart(Sim.below(9))
  expect open().search("DB-5", 1030, 100).map(one => (one.index, one.count))
    == [(1032, 1), (1099, 1)]
}

test "a run that was recorded by a try that failed outlives a power cut once it's sent again" {
  library = new_library()
  simulate(replay: "error(Disk.sync_yielding, 2, failed(other))", () => {
    expect library.add_all("DB-5", both_terpenes, run: "A") fails io.Error { reason: :other, .. }
  })

  if each(true, false) {
    expect library.add_all("DB-5", both_terpenes, run: "A")
      is [:already_recorded(_), :already_recorded(_)]
  } else {
    expect library.add("DB-5", "limonene", 1032, run: "A").count == 1
  }

  Disk.restart(each(0..9))
  expect open().search("DB-5", 1030, 100).map(one => one.count) == [1, 1]
}

test "a withdrawal happens wholly or not at all, and one that succeeds outlives a power cut"
    with Notebook = Tally {} {
  library = open_with_mistakes()
  before = all_phases()
  simulate(() => sim.with_crashes(() => {
    Change.withdraw_run.make_unless_done(library) catch io.Error(_) { return }
    Notebook.note_success()
  }))

  Disk.restart(Sim.below(9))
  left = open().search("DB-5", 1030, 100).map(one => (one.compound, one.index, one.count))
  expect (left == [("linalool", 1100, 1)] and open().phase("DB-5").runs() == [])
    or (Notebook.successes == 0 and all_phases() == before)
}

// Two programs each add limonene in the same runs, while a third withdraws an earlier one.
fn add_twice_and_withdraw(runs: Size) {
  tasks.each_index(3, program => {
    library = open()
    if program == 2 {
      _ = library.withdraw_run("DB-5", "Z")
      return
    }

    for n in 1..=runs { _ = library.add("DB-5", "limonene", 1030, run: "R{n}") }
  })
}

test "runs that are sent twice at once count once, while another is withdrawn" {
  open().add_phase("DB-5", 10)
  _ = open().add("DB-5", "limonene", 1035, run: "Z")

  // Many orders are tried for two runs, and just one for fifty.
  runs = each(2, 50)
  if runs == 2 {
    simulate(only: [], () => add_twice_and_withdraw(2))
  } else {
    add_twice_and_withdraw(50)
  }

  expect open().search("DB-5", 1030, 100).map(one => (one.count, one.index, one.spread))
    == [(runs, 1030, 0)]
}

test "of two analysts who withdraw the same run, just one gets it" {
  _ = open_with_mistakes()
  taken = simulate(only: [], () => tasks.map_index(2, _ => {
    open().withdraw_run("DB-5", "Z") catch NothingMatches(_) { [] }
  }))

  expect taken[0] + taken[1] == both_terpenes
}

test "withdrawals at the same time as an add take out only what they name" {
  _ = open_with_mistakes()
  changes: List<Change> = [:withdraw_one, :run, :withdraw_unlabelled]
  _ = simulate(only: [], () => tasks.map(changes, change => change.make(open())))
  expect open().search("DB-5", 1030, 100).map(one => (one.index, one.count))
    == [(1032, 1), (1099, 2)]
}

// Opens a library that has limonene under two names, each in a run and unlabelled.
fn open_with_two_names() -> Library {
  library = new_library()
  _ = library.add("DB-5", "limonen", 1028, run: "A")
  _ = library.add("DB-5", "limonen", 1029)
  _ = library.add("DB-5", "limonene", 1031, run: "B")
  _ = library.add("DB-5", "limonene", 1032)
  library
}

fn mend_name(library: Library) {
  _ = library.rename("DB-5", "limonen", "limonene") catch NothingMatches(_) {}
}

test "a rename happens wholly or not at all, and one that succeeds outlives a power cut"
    with Notebook = Tally {} {
  library = open_with_two_names()
  before = all_phases()
  simulate(() => sim.with_crashes(() => {
    mend_name(library) catch io.Error(_) { return }
    Notebook.note_success()
  }))

  Disk.restart(Sim.below(9))
  expect (counts(open()) == [("limonene", 4)] and open().phase("DB-5").runs().size == 2)
    or (Notebook.successes == 0 and all_phases() == before)
}

test "a rename whose first try failed outlives a power cut once a later one has seen it" {
  library = open_with_two_names()
  simulate(replay: "error(Disk.sync_yielding, 2, failed(other))", () => {
    expect library.rename("DB-5", "limonen", "limonene") fails io.Error { reason: :other, .. }
  })

  if each(true, false) {
    expect library.rename("DB-5", "limonen", "limonene") fails NothingMatches {}
  } else {
    expect library.rename("DB-5", "limonene", "limonene").count == 4
  }

  Disk.restart(each(0..9))
  expect counts(open()) == [("limonene", 4)]
}

test "a rename at the same time as adds under both names loses nothing" {
  _ = open_with_two_names()
  (_, under_old_name, _) = simulate(only: [], () => {
    tasks.all(
      () => open().rename("DB-5", "limonen", "limonene"),
      () => open().add("DB-5", "limonen", 1030, run: "C"),
      () => open().add("DB-5", "limonene", 1030, run: "D"),
    )
  })

  if under_old_name.count == 1 {
    expect counts(open()).sorted() == [("limonen", 1), ("limonene", 5)]
  } else {
    expect counts(open()) == [("limonene", 6)]
  }
}

test "of a rename and a measurement that only fit one at a time, just one is accepted" {
  _ = open_with_two_names()
  (is_renamed, is_added) = simulate(
    only: [],
    () => tasks.all(
      () => {
        _ = open().rename("DB-5", "limonen", "limonene") catch Rejection(_) { return false }
        true
      },
      () => offer("limonene", 1040),
    ),
  )

  expect is_renamed != is_added
  expect counts(open()).sorted()
    == if is_renamed { [("limonene", 4)] } else { [("limonen", 2), ("limonene", 3)] }
}

test "two analysts who rename in opposite directions leave one entry with every measurement" {
  _ = open_with_two_names()
  _ = simulate(only: [], () => {
    tasks.all(
      () => open().rename("DB-5", "limonen", "limonene"),
      () => open().rename("DB-5", "limonene", "limonen"),
    )
  })

  expect counts(open()) is [("limonen" | "limonene", 4)]
}
