// Builds and searches a library of gas chromatography retention indices.

pub module

must be proved
must only panic explicitly

import csv
import grants
import io
import ./batches
import ./entry
import ./ladder
import ./ladder_csv
import ./lock
import ./names
import ./phase
import ./phase_files
import ./rejection
import ./sources
import ./units

// A phase's file is only written by the calls whose claims say what they save.
claim never uses phase_files.save except [
  Library.add_phase,
  Library.add,
  Library.add_all,
  Library.rename,
]

claim never uses phase_files.save_smaller except [
  Library.withdraw,
  Library.withdraw_run,
  Library.withdraw_unlabelled,
]

pub type Time = units.Time
pub type IndexUnits = units.IndexUnits
pub type Index = units.Index
pub type Width = units.Width

pub type Carbons = ladder.Carbons
pub type Alkane = ladder.Alkane
pub type Ladder = ladder.Ladder
pub type BadLadder = ladder.BadLadder
pub type OutsideLadder = ladder.OutsideLadder

pub type Entry = entry.Entry
pub type Rejection = rejection.Rejection
pub type Phase = phase.Phase
pub type Outcome = phase.Outcome
pub type Candidate = phase.Candidate
pub type Measurement = phase.Measurement
pub type RunCount = phase.RunCount
pub type Labelled = phase.Labelled
pub type Breakdown = phase.Breakdown
pub type RunDiffers = sources.RunDiffers

pub type BlankName = names.BlankName
pub type InvisibleCharacter = names.InvisibleCharacter
pub type ControlCharacter = names.ControlCharacter
pub type DamagedFile = phase_files.DamagedFile

// The library has no phase with this name.
pub data UnknownPhase { name: Text }

pub UnknownPhase is Shown {
  fn text(self) -> Text { "the library has no phase called {@name}" }
}

// The phase has no measurement that a withdrawal names, or no entry with a rename's old name.
pub data NothingMatches {}

pub NothingMatches is Shown {
  fn text(self) -> Text {
    "the phase has no such measurement to withdraw or compound to rename"
  }
}

// The phase is already in the library, with this other tolerance.
pub data ToleranceDiffers { name: Text, tolerance: Width }

pub ToleranceDiffers is Shown {
  fn text(self) -> Text { "{@name} already has a tolerance of {@tolerance}" }
}

// A library keeps nothing in memory. Each call reads the folder, and so sees others' work.
pub unique type Library { folder: grants.Writable, max_wait: Duration }

// Reads a ladder from CSV with the columns "carbons" and "time". Other columns are ignored.
// As with `Ladder.new`, one that skips an alkane is refused unless `allow_gaps` is set.
pub fn parse_ladder(text: Str, allow_gaps: Bool = false) -> Ladder
    fails csv.ParseError | csv.RecordError | BadLadder {
  claim if succeeds { allow_gaps or ladder.has_no_gaps(result.alkanes) }

  ladder_csv.parse(text, allow_gaps)
}

// Opens the library in `folder`, or fails with an io.Error of `:missing` if there's no such folder.
// An empty one is a new library. The grant's size cap applies to each file, and a call that would
// go over it fails with an io.Error of `:too_large`.
//
// A change waits up to `max_wait` for other writers, and then fails with an io.Error of `:busy`.
pub fn Library.open(take folder: grants.Writable, max_wait: Duration = 30s) -> Library
    fails io.Error uses files {
  claim never uses files except [grants.Readable.stat, grants.Writable.make_folders]

  // It only opens a folder that it has found, and does nothing but look until then.
  claim if succeeds { grants.Readable.stat(_, ".") returned some(_) }
  claim before grants.Writable.make_folders(_, name, _) {
    name == "." and last grants.Readable.stat(_, ".") returned some(_)
  }

  if folder.readable.stat(".") is none {
    fail io.Error { path: ". (the library's folder)", reason: :missing }
  }

  // Whoever made the folder may not have synced its name, and a grant has no other call that does.
  folder.make_folders(".")
  Library { folder, max_wait }
}

// Adds a stationary phase, on which no entry's spread may exceed `tolerance`. It does nothing if
// the phase is already there with that tolerance, so a tool can call it each time that it starts.
//
// A new phase's name can't have an invisible or control character, but one that's already saved
// may.
pub fn Library.add_phase(self, name: Str, tolerance: Width)
    fails ToleranceDiffers | io.Error | BlankName | InvisibleCharacter | ControlCharacter | DamagedFile
    uses files, tasks {
  claim never uses files except [lock.hold, phase_files.load, phase_files.save, phase_files.sync]
  claim before phase_files.load(_, asked) { asked == names.as_trimmed(name) and lock.is_held() }

  // A phase's entries are never wiped out by adding it again.
  claim before phase_files.save(_, added) {
    lock.is_held()
      and last phase_files.load returned none
      and added.name == names.as_trimmed(name)
      and added.tolerance == tolerance
      and added.entries.size == 0
  }

  // A new phase's name has no character that can't be seen.
  claim if phase_files.save called {
    not names.has_invisible(name) and not names.has_control(name)
  }

  // It only succeeds if the phase is then safely in the folder, with this tolerance.
  claim if succeeds {
    phase_files.save returned _
      or (last phase_files.load returned some(existing)
        and existing.tolerance == tolerance
        and phase_files.sync returned _)
  }

  // Once it has been saved, it's never reported as a failure.
  claim if phase_files.save returned _ { succeeds }

  // It only fails for a bad name or another tolerance, or if the lock or the disk does.
  claim (fails BlankName) == names.is_blank(name)
  claim if fails and not names.is_blank(name) { lock.hold failed _ }

  trimmed = names.trim(name)
  lock.hold(@folder, @max_wait, () => {
    claim if fails {
      phase_files.load failed _
        or phase_files.save failed _
        or phase_files.sync failed _
        or (last phase_files.load returned some(found) and found.tolerance != tolerance)
        or (last phase_files.load returned none
          and (names.has_invisible(name) or names.has_control(name)))
    }

    if phase_files.load(@folder.readable, trimmed) is some(existing) {
      if existing.tolerance != tolerance {
        fail ToleranceDiffers { name: existing.name, tolerance: existing.tolerance }
      }

      phase_files.sync(@folder, trimmed)
    } else {
      names.check_new_phase(name)
      phase_files.save(@folder, Phase.new(trimmed, tolerance))
    }
  })
}

// Returns the names of the library's phases, sorted.
pub fn Library.phase_names(self) -> List<Text> fails io.Error | DamagedFile uses files.read {
  claim never uses files except [grants.Readable.list_names, grants.Readable.read]

  phase_files.list(@folder.readable)
}

// Returns a phase as it is now, to list its entries and runs, or to search it many times with one
// read.
pub fn Library.phase(self, name: Str) -> Phase fails UnknownPhase | io.Error | DamagedFile
    uses files.read {
  claim never uses files except [phase_files.load]
  claim if succeeds { names.phase_key(result.name) == names.phase_key(name) }
  claim before phase_files.load(_, asked) { asked == name }
  claim if succeeds {
    last phase_files.load returned some(loaded) and identical(result, loaded)
  }

  claim if fails { phase_files.load failed _ or phase_files.load returned none }

  phase_files.load(@folder.readable, name) else fail UnknownPhase { name }
}

// Merges a measurement into the compound's entry on that phase, and returns the entry once it's
// safely on the disk. The index is checked against the entry that's in the folder now.
//
// A `run` holds one measurement of a compound. Sending that again succeeds and changes nothing, and
// any other index is rejected.
pub fn Library.add(self, phase_name: Str, compound: Str, measured: Index, run: Str? = none) -> Entry
    fails Rejection | UnknownPhase | BlankName | ControlCharacter | DamagedFile | io.Error
    uses files, tasks {
  spec key = names.as_cleaned(compound)
  spec label = names.as_run(run)
  spec is_blank = names.cleans_to_nothing(compound) or names.is_blank_run(run)
  spec has_control = names.has_control(compound) or names.run_has_control(run)

  // No name with a control character gets in.
  claim (fails ControlCharacter(_)) == has_control
  claim if has_control { phase_files.save never called }

  // It's rejected exactly when the phase that was read can't take it, and then nothing is saved.
  claim every Library.phase(_, _) returned was {
    (fails Rejection(_)) == phase.must_refuse(was, key, measured, label)
  }

  claim if fails Rejection(reason) {
    phase_files.save never called
      and last Library.phase returned was
      and phase.is_refusal(was, key, measured, label, reason)
  }

  // Once it has been saved, it's never reported as a failure.
  claim if phase_files.save returned _ { succeeds }

  // Any other failure is for a blank name, or is passed on from the lock, the read or the save.
  claim (fails BlankName) == (is_blank and not has_control)
  claim if fails and not is_blank and not has_control { lock.hold failed _ }

  // It only succeeds if the measurement is then safely in the folder.
  claim if succeeds {
    (last phase_files.save(_, saved) returned _ and saved.entries.get(key) == result)
      or (last Library.phase returned was
        and was.recorded(key, label) == measured
        and was.entries.get(key) == result
        and phase_files.sync(_, was.name) returned _)
  }

  claim never uses files except [lock.hold, phase_files.load, phase_files.save, phase_files.sync]
  claim before Library.phase(_, name) { name == phase_name and lock.is_held() }
  claim before phase_files.save(_, now) {
    lock.is_held()
      and last Library.phase returned was
      and was.recorded(key, label) is none
      and phase.has_merged(was, key, measured, label, now)
  }

  (clean_name, clean_run) = names.clean_measurement(compound, run)
  lock.hold(@folder, @max_wait, () => {
    claim succeeds
      or fails Rejection(_)
      or Library.phase failed _
      or phase_files.save failed _
      or phase_files.sync failed _

    var current = @phase(phase_name)
    match current.add(clean_name, measured, clean_run) {
      :rejected(reason) => fail reason
      :merged(merged) => {
        phase_files.save(@folder, current)
        merged
      }
      :already_recorded(unchanged) => {
        // The call that recorded it may have failed before it was safely on the disk.
        phase_files.sync(@folder, current.name)
        unchanged
      }
    }
  })
}

// Adds measurements in order as `add` would, and returns an outcome for each. One that's rejected
// doesn't stop the others. They're saved together, which is far quicker than one at a time.
pub fn Library.add_all(
  self,
  phase_name: Str,
  measurements: [Measurement],
  run: Str? = none,
) -> List<Outcome> fails UnknownPhase | BlankName | ControlCharacter | DamagedFile | io.Error
    uses files, tasks {
  spec label = names.as_run(run)
  spec has_control = names.batch_has_control(measurements, run)
  claim never uses files except [lock.hold, phase_files.load, phase_files.save, phase_files.sync]
  claim before Library.phase(_, name) { name == phase_name and lock.is_held() }
  claim if succeeds {
    last Library.phase returned was and batches.are_outcomes(was, measurements, label, result)
  }

  // No name with a control character gets in, and nor does the rest of its batch.
  claim (fails ControlCharacter(_)) == has_control
  claim if has_control { phase_files.save never called }

  // The whole batch is saved at once, unless none of it was merged.
  claim phase_files.save.calls.size <= 1
  claim if succeeds {
    if result.any(outcome => outcome is :merged(_)) {
      last Library.phase returned was
        and last phase_files.save(_, now) returned _
        and batches.has_merged_all(was, measurements, label, result, now)
    } else {
      phase_files.save never called
    }
  }

  // What's already recorded is safely in the folder too.
  claim if succeeds and result.any(outcome => outcome is :already_recorded(_)) {
    phase_files.save returned _
      or (last Library.phase returned was and phase_files.sync(_, was.name) returned _)
  }

  claim before phase_files.save(_, now) {
    lock.is_held()
      and last Library.phase returned was
      and last batches.add_all(_, _, _) returned outcomes
      and batches.are_outcomes(was, measurements, label, outcomes)
      and batches.has_merged_all(was, measurements, label, outcomes, now)
  }

  // Once it has been saved, it's never reported as a failure.
  claim if phase_files.save returned _ { succeeds }

  // Any other failure is for a blank name, or is passed on from the lock, the read or the save.
  claim if batches.has_blank_name(measurements) or names.is_blank_run(run) {
    fails and phase_files.save never called
  }

  claim if fails and not names.is_blank_run(run) and not has_control { lock.hold failed _ }

  clean_run = names.check_batch(measurements, run)
  lock.hold(@folder, @max_wait, () => {
    claim if fails {
      batches.has_blank_name(measurements)
        or Library.phase failed _
        or phase_files.save failed _
        or phase_files.sync failed _
    }

    var current = @phase(phase_name)
    outcomes = batches.add_all(edit current, measurements, clean_run)
    if outcomes.any(outcome => outcome is :merged(_)) {
      phase_files.save(@folder, current)
    } else if outcomes.any(outcome => outcome is :already_recorded(_)) {
      phase_files.sync(@folder, current.name)
    }

    outcomes
  })
}

// Takes a compound's measurement out of a run, and returns it once that's safely on the disk. Both
// names are cleaned as when adding.
pub fn Library.withdraw(self, phase_name: Str, compound: Str, run: Str) -> Measurement
    fails NothingMatches | UnknownPhase | BlankName | DamagedFile | io.Error uses files, tasks {
  spec key = names.as_cleaned(compound)
  spec label = names.as_cleaned(run)
  spec is_blank = names.cleans_to_nothing(compound) or names.cleans_to_nothing(run)
  claim (fails BlankName) == is_blank
  claim if fails and not is_blank { Library.take_out failed _ }
  claim if fails NothingMatches(_) {
    last Library.phase returned was and was.recorded(key, label) is none
  }

  claim if succeeds {
    last Library.phase returned was
      and result.compound == key
      and was.recorded(key, label) == result.index
  }

  claim before Library.phase(_, name) { name == phase_name }
  claim before phase_files.save_smaller(_, now) {
    last Library.phase returned was and phase.has_withdrawn(was, key, label, now)
  }

  clean_name = names.clean(compound)
  clean_run = names.clean(run)
  @take_out(phase_name, current => current.withdraw(clean_name, clean_run))
}

// Takes out all of a run's measurements on that phase, and returns them in order of compound once
// that's safely on the disk. The run's name is cleaned as when adding.
pub fn Library.withdraw_run(self, phase_name: Str, run: Str) -> List<Measurement>
    fails NothingMatches | UnknownPhase | BlankName | DamagedFile | io.Error uses files, tasks {
  spec label = names.as_cleaned(run)
  claim (fails BlankName) == names.cleans_to_nothing(run)
  claim if fails and not names.cleans_to_nothing(run) { Library.take_out failed _ }
  claim if fails NothingMatches(_) {
    last Library.phase returned was and phase.is_whole_run(was, label, [])
  }

  claim if succeeds {
    last Library.phase returned was and phase.is_whole_run(was, label, result) and result.size > 0
  }

  claim before Library.phase(_, name) { name == phase_name }
  claim before phase_files.save_smaller(_, now) {
    last Library.phase returned was and phase.has_withdrawn_run(was, label, now)
  }

  clean_run = names.clean(run)
  @take_out(phase_name, current => current.withdraw_run(clean_run))
}

// Takes out all of a compound's measurements that have no run, and returns the entry that they'd
// make by themselves once that's safely on the disk. The name isn't cleaned, and has to be exactly
// as a search gives it. That tells an entry that was saved uncleaned from its twin.
pub fn Library.withdraw_unlabelled(self, phase_name: Str, compound: Str) -> Entry
    fails NothingMatches | UnknownPhase | DamagedFile | io.Error uses files, tasks {
  claim if fails { Library.take_out failed _ }
  claim if fails NothingMatches(_) {
    last Library.phase returned was and was.unlabelled(compound) is none
  }

  claim if succeeds {
    last Library.phase returned was and was.unlabelled(compound) == result
  }

  claim before Library.phase(_, name) { name == phase_name }
  claim before phase_files.save_smaller(_, now) {
    last Library.phase returned was and phase.has_withdrawn(was, compound, none, now)
  }

  @take_out(phase_name, current => current.withdraw_unlabelled(compound))
}

// Saves the phase as `withdraw` leaves it, and returns what that took out.
fn Library.take_out<T: Owned>(self, phase_name: Str, withdraw: pure fn(edit Phase) -> T?) -> T
    fails NothingMatches | UnknownPhase | DamagedFile | io.Error {
  claim never uses files except [
    lock.hold,
    phase_files.load,
    phase_files.save_smaller,
    phase_files.sync,
  ]
  claim before Library.phase(_, _) { lock.is_held() }
  claim before phase_files.save_smaller(_, _) { lock.is_held() }

  // It's saved all at once, and succeeds exactly if that does.
  claim phase_files.save_smaller.calls.size <= 1
  claim succeeds == (phase_files.save_smaller returned _)
  claim if fails { lock.hold failed _ }

  lock.hold(@folder, @max_wait, () => {
    claim succeeds
      or fails NothingMatches
      or Library.phase failed _
      or phase_files.save_smaller failed _
      or phase_files.sync failed _

    var current = @phase(phase_name)
    taken = withdraw(edit current) else {
      // An earlier try may have taken it out, and then failed before that was safely on the disk.
      phase_files.sync(@folder, current.name)
      fail NothingMatches {}
    }

    phase_files.save_smaller(@folder, current)
    taken
  })
}

// Moves all of a compound's measurements on that phase to `new_name`, and returns the entry under
// that name once it's safely on the disk. `old_name` has to be exactly as a search gives it, and
// `new_name` is cleaned as when adding.
//
// If the new name has an entry, the two become one, unless a run has them at different indices or
// they don't fit the tolerance together. A run that has both at the same index counts once.
pub fn Library.rename(self, phase_name: Str, old_name: Str, new_name: Str) -> Entry
    fails NothingMatches | RunDiffers | Rejection | UnknownPhase | BlankName | ControlCharacter | DamagedFile | io.Error
    uses files, tasks {
  spec key = names.as_cleaned(new_name)
  spec is_blank = names.cleans_to_nothing(new_name)
  spec has_control = names.has_control(new_name)
  claim never uses files except [lock.hold, phase_files.load, phase_files.save, phase_files.sync]
  claim before Library.phase(_, name) { name == phase_name and lock.is_held() }

  // No name with a control character gets in.
  claim (fails ControlCharacter(_)) == has_control
  claim if has_control { phase_files.save never called }

  // It's saved all at once, and then never reported as a failure.
  claim phase_files.save.calls.size <= 1
  claim if phase_files.save returned _ { succeeds }
  claim before phase_files.save(_, now) {
    lock.is_held()
      and last Library.phase returned was
      and was.entries.has(old_name)
      and key != old_name
      and phase.has_renamed(was, old_name, key, now)
  }

  // It only succeeds if the entry is then safely in the folder, under the new name.
  claim if succeeds {
    (last phase_files.save(_, saved) returned _ and saved.entries.get(key) == result)
      or (last Library.phase returned was
        and key == old_name
        and was.entries.get(key) == result
        and phase_files.sync(_, was.name) returned _)
  }

  // A refusal gives a true reason, and nothing is saved.
  claim if phase_files.save called { succeeds or phase_files.save failed _ }
  claim if fails NothingMatches(_) {
    last Library.phase returned was and not was.entries.has(old_name)
  }

  claim if fails RunDiffers(reason) {
    last Library.phase returned was and phase.is_difference(was, old_name, key, reason)
  }

  claim if fails Rejection(reason) {
    last Library.phase returned was
      and rejection.misfit_in(reason) is some(misfit)
      and phase.is_misfit(was, old_name, key, misfit)
  }

  // Any other failure is for a blank name, or is passed on from the lock, the read or the save.
  claim (fails BlankName) == (is_blank and not has_control)
  claim if fails and not is_blank and not has_control { lock.hold failed _ }

  clean_name = names.clean_to_save(new_name)
  lock.hold(@folder, @max_wait, () => {
    claim succeeds
      or fails NothingMatches
      or fails RunDiffers(_)
      or fails Rejection(_)
      or Library.phase failed _
      or phase_files.save failed _
      or phase_files.sync failed _

    var current = @phase(phase_name)
    renamed = current.rename(old_name, clean_name) catch entry.Misfit(misfit) {
      fail rejection.rejection_for(misfit)
    }

    if renamed is not none and clean_name != old_name {
      phase_files.save(@folder, current)
    } else {
      // An earlier try may have renamed it, and then failed before that was safely on the disk.
      phase_files.sync(@folder, current.name)
    }

    renamed else fail NothingMatches {}
  })
}

// Returns the entries on that phase whose index is at most `window` from `measured`, closest first.
pub fn Library.search(self, phase_name: Str, measured: Index, window: Width) -> List<Candidate>
    fails UnknownPhase | DamagedFile | io.Error uses files.read {
  claim never uses files except [Library.phase]
  claim if succeeds {
    last Library.phase returned loaded
      and names.phase_key(loaded.name) == names.phase_key(phase_name)
      and phase.is_search_result(loaded, measured, window, result)
  }

  claim if fails { Library.phase failed _ }

  @phase(phase_name).search(measured, window)
}

// Reads a ladder from a CSV file in the folder, such as "exports/ladder.csv". See `parse_ladder`.
pub fn Library.load_ladder(self, file: Str, allow_gaps: Bool = false) -> Ladder
    fails BadLadder | csv.ParseError | csv.RecordError | io.Error uses files.read {
  claim never uses files except [grants.Readable.read]
  claim if succeeds { allow_gaps or ladder.has_no_gaps(result.alkanes) }

  // Only numbers are used, so it's no matter if an export's other columns aren't in UTF-8.
  parse_ladder(@folder.readable.read(file).utf8_lossy(), allow_gaps)
}
