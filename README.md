# retention

This Stet package helps a chemistry lab to work out which compounds are in a sample.

A gas chromatograph sends the sample through a coated tube, and each compound comes out at its own time, as a peak. Those times vary between instruments, so chemists also time a *ladder* of known compounds, the alkanes. The alkane with 10 carbons counts as 1000, the one with 11 as 1100, and a peak halfway between them as 1050. That number is the peak's *retention index*. It's much the same on any instrument whose tube has the same coating, or *phase*, so an unknown peak can be looked up among the indices of known compounds.

The package keeps such a library in a folder that your program grants it. Repeat measurements of a compound on a phase become one *entry*, whose index is their mean and whose *spread* is the highest minus the lowest. A measurement is rejected if it would take the spread over the phase's *tolerance*.

## From a ladder to a search
Make a project beside the package's folder, and add the package:

    stet new lab tool empty
    cd lab
    stet add ../retention lab/retention

In package.stet, write `may use files, tasks`, indented, under the package's entry. It uses tasks only to wait for another writer. In the `limits` block, replace `may run nothing` with `may edit library`. Then put this in src/main.stet:

```stet
import grants
import io
import lab/retention { Library, Rejection }

fn main() {
  if Env.args() is ["new"] { io.make_folders("library") }  // Only to start a library.

  library = Library.open(grants.writable("library").with_max_file_size(64 << 20))
  library.add_phase("DB-5", tolerance: 10)

  // The alkanes with 10 and 11 carbons came out after 6 and 9 minutes.
  ladder = retention.parse_ladder("carbons,time\n10,6.00\n11,9.00\n")

  // Limonene was timed in three runs, and the last took the wrong peak for it.
  peaks: List<(Text, retention.Time)> = [("A", 6.87), ("B", 6.93), ("C", 7.50)]
  for (run, time) in peaks {
    _ = library.add("DB-5", "limonene", ladder.index_of(time), run) catch Rejection(reason) {
      Console.print("rejected run {run}: {reason}")
    }
  }

  // What could an unknown peak at 6.96 minutes be?
  for found in library.search("DB-5", ladder.index_of(6.96), window: 5) {
    Console.print("{found.compound} at {found.index}, spread {found.spread}")
  }
}
```

`stet run src/main.stet -- new` prints:

    rejected run C: the spread would be 21.00, and the phase's tolerance is 10.00
    limonene at 1030.00, spread 2.00

Leave out `new` after the first time. If a program always made the folder, a mistyped path or a share that isn't mounted would start an empty library with no warning. demo/main.stet is a longer example.

## Calls
In the package's folder, `stet doc retention.stet --quiet` lists each call's failures. NOTES.md has the finer rules.

| Call | What it does |
|-|-|
| `Library.open(folder, max_wait: 30s)` | Opens the library in a folder that already exists. An empty one is a new library. |
| `library.add_phase(name, tolerance)` | Adds a phase, unless it's already there with that tolerance. |
| `library.load_ladder(file)`, `parse_ladder(text)` | Reads a ladder from CSV with the columns `carbons` and `time`. The file is in the granted folder. |
| `Ladder.new(alkanes)` | Makes a ladder from a list of `Alkane { carbons, time }`. |
| `ladder.index_of(time)` | Returns a peak's index, or fails with `OutsideLadder`. |
| `library.add(phase, compound, index, run: none)` | Saves a measurement and returns its `Entry`, or fails with a `Rejection`. |
| `library.add_all(phase, measurements, run: none)` | Adds many with one save, and returns `:merged`, `:already_recorded` or `:rejected` for each. |
| `library.search(phase, index, window)` | Returns the entries at most `window` away, closest first, each with its spread, range and count. |
| `library.withdraw(phase, compound, run)`, `withdraw_run(phase, run)`, `withdraw_unlabelled(phase, compound)` | Takes out one measurement, a whole run or a compound's measurements that have no run, and returns what it took. |
| `library.rename(phase, old_name, new_name)` | Moves a compound's measurements to another name. |
| `library.phase_names()` | Lists the phases. |
| `library.phase(name)` | Returns a snapshot, with its `tolerance`, `entries` and `search(index, window)`. |
| `snapshot.runs()`, `measurements_in(run)`, `measurements_of(compound)` | Lists the runs, a run's measurements or an entry's. |

Numbers are exact decimals. An index has two places and can't be negative. A time has six, and may be in any unit so long as a ladder and its peaks agree. Convert your own numbers with `Time.read(text)` or `Time.from_float(seconds, :half_even)`. For an index, use `IndexUnits` in the same way, and then `Index.of`. Each returns none for a bad value.

## Mending a mistake
Give each measurement the name of its *run*, which is the analysis that it came from. A run holds one measurement of a compound, so it's safe to send again: the same index changes nothing, and another is rejected.

To mend a wrong index, withdraw it and add the true one. If a run had a bad ladder, withdraw the whole run. Measurements that were rejected because of the mistake stay out, so send their runs again. Those that were added with no run, or by the version before runs, are *unlabelled*. Only their count, range and mean are known, so a compound's can only be withdrawn together.

To mend a misspelt compound, rename it on each phase that has the slip. If the new name has an entry, the two become one, and renaming back doesn't part them. That's refused if they don't fit the tolerance together, or if a run has them at different indices. The old name isn't remembered, so a later measurement under it starts a new entry, even in a run that's sent again.

## Limits
### Ladders
- A ladder needs every alkane from its lightest to its heaviest, unless you pass `allow_gaps: true` when you read or make it. Then a peak between C10 and C12 may get anything from 1000 to 1200, whichever side of C11 it's really on, and a missing row or a mistyped carbon number may go unnoticed.
- A ladder that's cut off in its last number is believed, as when 13.2 has become 13.
- Two ditto marks (`"`) in a note column hide a row, since CSV takes all that's between them for one note.

### Names
- A compound's or a run's name is *cleaned*. It loses its invisible characters (Unicode's default ignorables, such as a soft hyphen), each stretch of white space becomes one space, and it's trimmed and put in NFC form. Names that differ in case, or by look-alikes such as two kinds of dash, stay different, and the tolerance doesn't apply between them.
- An entry that an earlier version saved uncleaned keeps its name, and new measurements go to the cleaned one, so a search may show both. Rename it to join them. `measurements_of`, `withdraw_unlabelled` and a rename's old name take a name exactly as a search gives it.
- A phase's name ignores case but isn't cleaned, so a new one with an invisible character is refused.
- A name with a control character other than white space can't be saved, since that may be a garbled letter. If a run was already saved under such a name, withdraw it before you send it under a clean one, or it counts twice.

### Files
- Each phase is one JSON file, which can't exceed your grant's size cap. Each call reads all of it, which takes a few tenths of a second at 64 MiB. So use `add_all` for a whole run, and a snapshot for many searches.
- An entry takes about 125 bytes, so 64 MiB holds half a million. A measurement with a run takes 21 bytes plus the run's name. An entry's first such measurement takes another 40 plus the compound's name, and about 130 more if it also has unlabelled ones.
- A withdrawal works at the size cap. The exception is a file that was rewritten by hand without spaces, and has numbers such as 1e3 or a spread in the thousands. That may grow, and then has to fit.
- No call changes a tolerance, so mend a mistyped one in the phase's file. It can't be less than any entry's spread.
- A run's name that you edit by hand has to be in its cleaned form. Otherwise it can't be withdrawn, and sending it again counts it twice.
- An edit or damage that breaks the rules for an entry fails with `DamagedFile`. One that keeps to them isn't noticed, and gives wrong answers.
- A backup in the folder mustn't be named like a phase's file, with `phase-` at the start and a dash, 16 hex digits and `.json` at the end, or `phase_names` fails. A date just before `.json` is safe.
- A broken link inside the folder, or a folder that has gone since it was opened, is read as if the phase had no file.
- A change that fails with an `io.Error` of `:other`, as from a failing disk, may still have been saved. It's safe to repeat a run, a withdrawal or a rename, though the last two may then fail with `NothingMatches`. A measurement with no run could count twice, and the entry's count only tells you whether it was saved if nobody else is changing it. After any other failure, nothing has changed.

### Sharing a folder
- Writers take turns by locking library.lock and library.next. Never delete library.lock while a program may be writing, or a measurement can be lost. It can't go stale, since a lock ends with its process.
- If programs run as different users, grant the folder with `grants.writable(path, new_files: :default)`, and use a umask that lets them write each other's files. A library that was private also needs a chmod of its phase and lock files before it's shared.
- A program that's suspended in the middle of a change, as by Ctrl-Z, keeps other writers out, and they fail with `:busy` after `max_wait`. One that was only waiting delays each change by about half a second.
- The writer that's next in line can be overtaken after half a second if it's an earlier version, or if the disk has coarse or cached file times. Nothing is lost by that.
- The version before runs refuses a phase that has any, and so does its `phase_names`, so update every program that shares the folder.

## What's proved
The compiler proves these four rules from SPEC.md, for every input:
1. A peak between the alkanes with n and n+1 carbons gets an index from 100n to 100(n+1), by linear interpolation to the nearest hundredth. Unless gaps are allowed, every index comes from two such alkanes. A peak is refused exactly when it's outside the ladder.
2. An entry's index is the mean of its measurements, to the nearest hundredth, and lies between the lowest and the highest. Their spread never exceeds the phase's tolerance. That holds after any adds, withdrawals and renames.
3. A measurement that would exceed the tolerance is rejected, and leaves the entry unchanged. The only other reasons for a rejection are that its run has the compound at another index, or that the entry's count or total would overflow 64 bits.
4. A search returns exactly the phase's entries whose index is within the window, closest first, each with its true spread.

It also proves what each change asks to save. Adding saves just the accepted measurements, under their cleaned names, and a run counts at most once in an entry. A withdrawal takes out just what it names. A rename keeps each measurement's run and index, and changes no other compound. `add_phase` never saves over a phase that it finds, and a new name that's given with a control character is never saved. A phase's file that's damaged or can't be read isn't taken for a missing one, and a file that has the bytes that were saved reads back as the same phase.

These proofs are about a phase as the call read it, and they rely on Stet's JSON and Unicode libraries. `stet prove --list-claims` lists all the claims.

## What's only tested
SPEC.md's last rule, that the library stays inside its folder, isn't proved. The grant checks it at each file operation, the compiler checks that the library reaches files in no other way, and it's tested with `..`, absolute paths, links and missing folders. It has one limit: a folder that's removed in the instant while it's being opened may be made again, since a new library has to be safe from a power cut.

That a saved change stays saved is only tested, with several writers at once, a suspended writer, and simulated crashes, disk faults and power cuts. Each change is proved to take the lock first, but not that the lock keeps others out. The waits for it, the size cap and the errors that a failing disk gives are only tested too.

So are reading a ladder's CSV and rounding its times, which names mean the same phase and which file that has, which reason is given when several apply, the listings other than `measurements_in`, the range of the unlabelled measurements after a batch with no run, that a withdrawal doesn't enlarge a file, and working with earlier versions. When a withdrawal writes a file without spaces, it checks on every call that the bytes read back as the same phase.

One test compares the whole library with a plain list of measurements. To run every proof and test, use `stet prove --thorough` and then `stet test --thorough --scripts`.
