# retention

A Stet package that builds and searches a library of gas chromatography retention indices, inside a folder that your program grants it. It converts retention times into indices by an alkane ladder, merges repeat measurements for each stationary phase, and rejects those that would spread an entry beyond the phase's tolerance. It records each measurement's run, so that a mistake can be withdrawn, and a misspelt compound can be renamed.

## Getting started
From your project, add the package's folder:

    stet add ../retention lab/retention

Write `may use files, tasks`, indented, under its entry in your package.stet. It uses tasks only to wait for another writer. If your program has a `limits` block, add `may edit library` there, for the folder in this example.

```stet
import grants
import io
import lab/retention { Library, Rejection }

fn main() {
  if Env.args() is ["new"] { io.make_folders("library") }  // Only to start a library.

  library = Library.open(grants.writable("library").with_max_file_size(64 << 20))
  library.add_phase("DB-5", tolerance: 10)

  ladder = retention.parse_ladder("carbons,time\n10,6.00\n11,9.00\n")
  for index in [ladder.index_of(6.87), ladder.index_of(6.93), ladder.index_of(7.50)] {
    _ = library.add("DB-5", "limonene", index) catch Rejection(reason) {
      Console.print("rejected {index}: {reason}")
    }
  }

  for found in library.search("DB-5", 1032, window: 5) {
    Console.print("{found.compound} at {found.index}, spread {found.spread}")
  }
}
```

Make the folder only when you're starting a library. If a program made it on every run, then a share that isn't mounted or a mistyped path would start an empty library with no warning.

Run it with the argument `new` the first time, and it prints:

    rejected 1050.00: the spread would be 21.00, and the phase's tolerance is 10.00
    limonene at 1030.00, spread 2.00

demo/main.stet is a longer example to start from.

## Calls
| Call | What it does |
|-|-|
| `Library.open(folder, max_wait: 30s)` | Opens the library in a folder, or fails with an `io.Error` of `:missing` if there's no such folder. An empty one is a new library. |
| `library.add_phase(name, tolerance)` | Adds a phase. Adding it again does nothing, or fails with `ToleranceDiffers`. |
| `library.load_ladder(file, allow_gaps: false)`, `parse_ladder(text, allow_gaps: false)` | Reads a ladder from CSV with one column `carbons` and one `time`. Spaces and tabs around cells are ignored. The file is in the granted folder. |
| `Ladder.new(alkanes, allow_gaps: false)` | Makes a ladder from a list of `Alkane { carbons, time }`. |
| `ladder.index_of(time)` | Returns a peak's index, or fails with `OutsideLadder`. |
| `library.add(phase, compound, index, run: none)` | Merges and saves a measurement, and returns its `Entry`, or fails with a `Rejection`. |
| `library.add_all(phase, measurements, run: none)` | Adds many with one save, and returns `:merged(entry)`, `:already_recorded(entry)` or `:rejected(reason)` for each. |
| `library.withdraw_run(phase, run)` | Takes out a whole run, and returns its list of `Measurement { compound, index }`. |
| `library.withdraw(phase, compound, run)` | Takes out one compound's measurement in one run, and returns that `Measurement`. |
| `library.withdraw_unlabelled(phase, compound)` | Takes out all of a compound's measurements that have no run, and returns them as an `Entry`. |
| `library.rename(phase, old_name, new_name)` | Moves a compound's measurements to another name, and returns the `Entry` that's then there. |
| `library.search(phase, index, window)` | Returns the candidates at most `window` away on either side, closest first. Each has its `compound`, `distance`, `index`, `spread`, `lowest`, `highest` and `count`. |
| `library.phase(name)` | Returns a snapshot of a phase, with its `tolerance`, `entries` and `search(index, window)`. |
| `snapshot.runs()` | Lists the phase's runs, each with its `name` and `count`. |
| `snapshot.measurements_in(run)` | Lists a run's measurements, each with its `compound` and `index`. The list is empty for an unknown run. |
| `snapshot.measurements_of(compound)` | Returns an entry's `labelled` measurements, each with its `run` and `index`, and its `unlabelled` ones as an optional `Entry`. It's none if no entry has exactly that name. |
| `library.phase_names()` | Lists the phases. |

An entry's index is the mean of its accepted measurements, and its spread is the highest minus the lowest.

Numbers are exact decimals. An index has two places. A time has six, and may be in any unit so long as a ladder and its peaks agree. To convert your own numbers, use `Time.from_float(seconds, :half_even)` or `Time.read(text)`. An index can't be negative, so read one with `IndexUnits` in the same way, and then check it with `Index.of`. Each of these returns none for a bad value.

## Runs, and mending a mistake
Give each measurement or batch the name of its run. A run holds at most one measurement of a compound, so it's safe to send again after any failure. The same index succeeds and changes nothing, and another is rejected with `Rejection.index_differs(recorded)`. Each phase has its own runs, and lists are in the byte order of names.

To mend a mistyped measurement, find its run, withdraw it, and add the true one:

```stet
_ = library.add("DB-5", "limonene", 1300, run: "A")  // This should have been 1030.

if library.phase("DB-5").measurements_of("limonene") is some(found) {
  for one in found.labelled { Console.print("{one.run} has {one.index}") }  // A has 1300.00
}

_ = library.withdraw("DB-5", "limonene", run: "A")
_ = library.add("DB-5", "limonene", 1030, run: "A")
```

Measurements that were rejected because of the mistake stay out, so send their runs again. If a run had a bad ladder, use `withdraw_run`. Each entry becomes what its remaining measurements make it, and one with none left is gone. A withdrawal that finds nothing fails with `NothingMatches`.

Measurements that were added with no run, or by an earlier version, are unlabelled. Only their count, range and mean are known, so `withdraw_unlabelled` takes out all of a compound's together.

## Mending a misspelt name
Rename the compound, on each phase that has the slip. Give the old name exactly as a search gives it. The new one is cleaned as when adding.

```stet
_ = library.add("DB-5", "limonen", 1030, run: "A")  // This should have been limonene.
_ = library.add("DB-5", "limonene", 1032, run: "B")

entry = library.rename("DB-5", "limonen", "limonene")
Console.print("{entry.count} at {entry.index()}")  // 2 at 1031.00
```

Each measurement keeps its run and index, and unlabelled ones stay unlabelled. If the new name already has an entry, the two become one, and a run that has both names at the same index counts once. Renaming back doesn't part them again. The old name isn't remembered, so a later measurement under it starts a new entry.

A rename that can't be made changes nothing:

| It fails with | When |
|-|-|
| `BlankName` | Nothing is left of the new name once it's cleaned. |
| `ControlCharacter` | The new name has a control character. |
| `NothingMatches` | No entry has exactly the old name. |
| `RunDiffers { run, under_old_name, under_new_name }` | That run has the two names at these different indices. Withdraw the wrong one, and rename again. |
| `Rejection.too_wide(spread, tolerance)` | The two entries together would exceed the tolerance. Either they aren't one compound, or there's a mistake to withdraw first. |
| `Rejection.overflow` | Their count or total together wouldn't fit in 64 bits. |

An unknown phase, a damaged file, a busy library, the size cap and a failing disk are reported as when adding.

## Ladders with gaps
A ladder needs every alkane from its lightest to its heaviest. Otherwise it's refused with `BadLadder.missing_alkane(carbons)`, which gives the lightest one that's missing.

If your lab runs only some alkanes, such as the even ones, pass `allow_gaps: true`. A peak is then only bounded by the two alkanes around it, so one between C10 and C12 may get anything from 1000 to 1200, whichever side of C11 it's really on. And a missing row goes unnoticed, as may a mistyped carbon number.

## Names
An invisible character is one that Unicode calls default ignorable, such as a soft hyphen, a zero-width space or a byte-order mark. When a measurement is added, its compound's name loses all of those, and each stretch of white space becomes one ordinary space. It's then trimmed and put in NFC form, and the call fails with `BlankName` if nothing is left. Other look-alikes, such as different dashes, still make different names, and the tolerance doesn't apply between them. A run's name is cleaned in the same way and keeps its case, and `withdraw`, `withdraw_run` and `measurements_in` clean their names too.

An entry that an earlier version saved under an uncleaned name keeps that name and its numbers, and searches still find it. New measurements go to the cleaned name and aren't compared with that entry, so a search may show both. To tell them apart, `measurements_of`, `withdraw_unlabelled` and `rename` take a name exactly as a search gives it, and renaming such an entry joins it to its twin.

A phase's name isn't cleaned. If a new one has an invisible character, `add_phase` fails with `InvisibleCharacter`, whose message gives the first one's code, such as U+FEFF. A phase that's already saved under such a name works as before, by the name that `phase_names` gives.

A control character may be a garbled letter, so it's refused and not dropped. That's one from U+0000 to U+001F or U+007F to U+009F, apart from the white space U+0009 to U+000D and U+0085. If there's one in an added measurement's compound or run, a rename's new name or a new phase's name, the call fails with `ControlCharacter`, whose message gives that name's first one, such as U+0000. A whole batch fails, and nothing is saved. What's already saved under such a name can still be listed, found, withdrawn and renamed, and such a phase works as before. Withdraw such a run before you send it again under a clean name, or it counts twice.

## The folder
Each phase is one JSON file, and no file may exceed the size cap on your grant. At about 125 bytes an entry, 64 MiB holds half a million. Each call reads the phase's whole file, which takes a few tenths of a second at that size. So use `add_all` for a whole run, and a snapshot for many searches.

A measurement with a run takes 21 bytes plus its run's name, so 64 MiB holds about two million with names of ten letters. An entry's first such measurement takes another 40 bytes plus the compound's name, and an entry that also has unlabelled ones takes about 130 more. A withdrawal makes the file smaller, so it works at the size cap. The one limit is a file that was rewritten by hand without spaces, and has numbers with exponents, such as 1e3, or an entry whose spread is in the thousands. That may grow, and the withdrawal then only goes ahead if it fits under the cap.

The version before runs can still use a phase that has none. It refuses one that has any with `DamagedFile`, and so does its `phase_names`, so update every program that shares the folder.

Several programs may share a folder, and writers take turns by locking library.lock and library.next. Never delete library.lock while a program may be writing, or an accepted measurement can be lost. It can't go stale, since a lock ends with its process. If they run as different users, grant it with `grants.writable(path, new_files: :default)`, and use a umask that lets them write each other's files.

A program that's suspended in the middle of its change, as by Ctrl-Z, keeps the other writers out until it's resumed or ended, and they fail with `:busy` after `max_wait`. One that was only waiting delays each other change by about half a second, and carries on once it's resumed. The writer that's next shows that it's running by touching library.next. An earlier version doesn't, and a disk with coarse or cached file times may hide it, so then that writer can be overtaken by others who have waited half a second. Nothing is lost by that.

If a change fails with an `io.Error` of `:other`, as from a failing disk, it may still have been saved. Sending a run again is safe, and a withdrawal or a rename that was saved fails with `NothingMatches` the second time. But trying again with no run could count a measurement twice. The entry's count will tell you, unless someone else is changing it too. After any other failure, such as `:busy`, nothing has changed.

## What's proved
Ladders:
- A peak between the ladder's alkanes with n and n+1 carbons gets an index from 100n to 100(n+1). It's the linear interpolation, to the nearest hundredth, and a tie goes to the even one.
- Unless gaps are allowed, every index comes from two such alkanes, whether the ladder is from a list, CSV text or a file.
- `Ladder.new` refuses a list for a missing alkane exactly when gaps aren't allowed and a gap is its only fault, and gives the lightest one that's missing.
- A peak is refused exactly when it's before the ladder's first alkane or after its last.

Entries and searches:
- After any adds, withdrawals and renames, an entry's count, range and index are those of all its measurements, labelled or not. The index is their mean, rounded as a peak's is. It lies between the lowest and the highest, and their spread never exceeds the phase's tolerance.
- A search returns each of the phase's entries whose index is within the window, once, with its true spread, and no others. They're closest first, and then in order of name.
- `measurements_in` lists each of a run's measurements once, and no others, in order of name.

Adding:
- `add` and `add_all` fail with `ControlCharacter` exactly when a compound or the run has one, and then save nothing.
- If a run already has the compound, `add` saves nothing. It returns the entry if the index is the same, and rejects any other. So however often a compound is sent in one run, its count goes up by at most one. That goes by its name, so a run that's sent again after a rename brings the old name back.
- Any other measurement is rejected exactly when it would exceed the tolerance, or overflow the entry's 64-bit count or total. A rejection gives the true reason, and saves nothing.
- An accepted measurement is saved under its run, or with the unlabelled ones, and nothing else changes. `add` returns the saved entry.
- `add_all` judges its measurements in order by the same rules, and gives each one's entry or true reason. It saves the accepted ones together, and changes no other entry or run.
- Both calls clean a compound's and a run's names as [Names](#names) says, and otherwise keep them as they were typed.
- `add_phase` never saves over a phase that it finds, or saves a new one whose name has an invisible or control character. If it succeeds, the phase is there with that tolerance.

Withdrawing:
- A withdrawal takes out just what it names, in one save, and returns that. Every other measurement stays.
- If it fails with `NothingMatches`, the phase has no such measurement.
- Adding a measurement that its run didn't have, and then withdrawing it, leaves the entry exactly as it was. If the run already had it, the withdrawal takes out that earlier one.

Renaming:
- A rename moves a compound's measurements to the cleaned new name in one save, beside any that were there, and returns the saved entry. Each keeps its run and index, unlabelled ones stay unlabelled, and no other compound changes. A run that has both names at the same index counts once.
- It fails with `ControlCharacter` exactly when the new name has one, and then saves nothing.
- Otherwise, if the new name is the old one, it saves nothing and returns the entry.
- If it fails with `NothingMatches`, `RunDiffers` or a `Rejection`, that reason and its numbers are true, and nothing is saved.
- If the new name has no entry, it never fails with `RunDiffers` or a `Rejection`. Renaming back then restores the entry exactly, so long as the first name was already clean and had no control character. That isn't so once two entries have been joined.

Files and failures:
- `Library.open` only succeeds if it finds something at the granted path, and until then it only reads.
- `add`, `add_all`, `add_phase`, `search`, `rename` and the withdrawals refuse nothing else, apart from a blank name, a control character in a name to be saved, an invisible character in a new phase's name and a differing tolerance. Any other failure comes from locking, reading or saving, which includes an unknown phase.
- Once the disk has reported that a change is saved, the call succeeds. A failing disk may still save a change and report `:other`.
- If a phase's file has the bytes that were saved, it reads back as the same phase.
- If a phase's file is damaged or can't be read, the call fails, and doesn't go on as if there were no file. But a broken link inside the folder, or a library folder that has gone, counts as no file.

These are about the phase as a call read it, and what the call asks the grant to save. That it stays saved, despite other writers or a power cut, is only tested. They also rely on Stet's JSON and Unicode libraries.

## What's only tested or checked at run time
- Staying inside the folder is checked on every file operation by the grant, apart from the one that syncs the folder's own name. That would make the folder again if it went in the instant after `Library.open` had found it. The compiler checks that the library's calls reach files in no other way. It's tested with `..`, absolute paths, symbolic links and missing folders.
- Each phase file is checked against the rules for ranges and tolerance, and each entry against its runs, whenever it's read. An edit or damage that keeps to those rules isn't noticed, and gives wrong answers.
- That no accepted measurement is lost is only tested, for `add`, `add_all`, `add_phase`, `rename` and the withdrawals, with several writers at once, a suspended writer, crashes, disk faults and a power cut. It's proved that each takes the lock before it reads and saves, but not that the lock keeps other writers out.
- That a withdrawal doesn't enlarge a file is only tested. When it has to write one without spaces, it checks on every call that the bytes read back as the same phase.
- That a new library's folder, a new phase, a run that's sent again, a withdrawal and a rename outlive a power cut, and that only `:other` can leave a failed change saved, are only tested, on a simulated disk.

These are only tested too:
- Ladders: reading CSV, with its spaces and repeated columns, rounding its times, allowing gaps in CSV, and the reason that's given for any fault but a gap.
- Names: which ones mean the same phase, which file a phase has, and which invisible or control character is reported.
- Listings: `phase_names`, `runs`, the labelled measurements in `measurements_of`, and the range of the unlabelled ones after a batch with no run.
- Renames: which run is reported if several differ, and that `RunDiffers` comes ahead of a `Rejection`.
- Earlier versions: that they refuse a phase with runs, and that their uncleaned names, and those with control characters, are still found.
- Failures: which error a failed lock, read or save is reported as, the size cap, and the length and order of waits for the lock, with or without a suspended writer.

One test compares the whole library with a plain list of measurements.
