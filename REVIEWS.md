# Reviews

## 2027-01-07, of 81f5a16
One bug, which is small.

### Bug: a ladder with two `time` or `carbons` columns is accepted if its commas have a space after them
Give this to `parse_ladder`, or to `load_ladder` in a file, as an export with two detectors might be:

    carbons, time, time
    10, 6.00, 6.40
    11, 9.00, 9.40

- **Right answer:** it's refused. NOTES.md says that a ladder's CSV needs just one column headed `time`, since either could be the wrong one. The headers `carbons,time,time` and `carbons,time, time` are both refused, and a space after each comma is otherwise allowed.
- **What it did:** it used the first column, with no warning. A peak at 6.87 gets 1029.00, where the second column gives 1015.67.

The header `name, carbons, time, carbons` is accepted in the same way.

### For the owner to decide
I saw each of these. All but the last three follow from README.md or NOTES.md.
- **A wrong rename can't always be undone.** With unlabelled limonene at 1030 and eucalyptol at 1033, renaming one to the other leaves one entry at 1031.50, and they can only be withdrawn together. Isomers are often within a tolerance of each other. If one run has both at the same index, the join also drops one measurement, and nothing reports that.
- **Sending a run again after a rename brings the old name back.** Add "limonen" at 1030 in run A, rename it to "limonene", and send A again. A search then shows that one peak under both names.
- **Deleting library.lock loses measurements.** With four writers, and the file deleted every 20 ms, 800 adds succeeded and the count was 650.
- **Look-alike names escape the tolerance.** "p-cymene" at 1024 and the same name with U+2011 at 1090 are two entries. "HP 5" with an ordinary space and with a no-break space are two phases.
- **A mistyped total is believed.** For unlabelled 1030 and 1038, editing the total from 2068 to 2060 gives an index of 1030.00, which those two can't have.
- **With gaps allowed, a missing row can move a peak past an alkane.** With C10 at 6 and C12 at 13.2, a peak at 9.3 gets 1091.67. With C11 at 9 it gets 1107.14.
- **A file that was tightened by hand can be stuck at the size cap.** A withdrawal failed with `:too_large` when the numbers were written as 1e3, and so did a rename to a shorter name.
- **A ladder that's cut off in its last number is accepted.** With `12,13` for `12,13.2`, a peak at 12 gets 1175.00 in place of 1171.43.
- **A backup's name can stop `phase_names`.** A copy of a phase's file as phase-backup-db-5-d464e65579eedece.json makes it fail with `DamagedFile`, though NOTES.md says that other files are ignored. Copies whose names end in " (copy).json" or "-20270107.json" are ignored.
- **A folder that has gone looks like a typo.** If it's moved after `Library.open`, or a phase's file is a broken link, a search fails with `UnknownPhase`.

### What I tried, and found right
All of it was on a real disk, through a program that adds the package as README.md says.
- 45,000 random adds, batches, withdrawals and renames, each followed by a search and listings, against a separate model in exact fractions. They had many ties, a tolerance of 0, odd names, and files that were tightened by hand.
- About 5,000 random ladders against exact fractions, and 40 odd CSV texts.
- A phase's file cut at every byte, doubled, or edited by hand. Links, `..`, a hard-linked backup, one library inside another, and a folder that's replaced between calls.
- Eight processes adding and renaming at once, while another writer was killed 150 times. Nothing was lost or counted twice. A held lock gave `:busy` on time.
- Half a million entries, two million measurements in runs, 200,000 CSV columns and a name of a megabyte. No call took 2 seconds.

I didn't try power cuts or disk faults, which the project's tests simulate.

## 2027-01-07, of b0fefa0
One more bug, which is small, and is a refusal and not a wrong index. The bug above is still there.

### Bug: a ladder with a space after each comma is refused if a later column is in quotes
Give this to `load_ladder` in a file:

    carbons, time, name
    10, 6, "decane"
    11, 9, "undecane"

- **Right answer:** C10 at 6 and C11 at 9, so a peak at 6.87 gets 1029.00. NOTES.md says that other columns are ignored. The same rows are accepted without the spaces, without the quotes, or with the quoted names first, as in `"decane", 10, 6`.
- **What it did:** it failed with "an unquoted cell contains a quote, on line 2 (put the whole cell in quotes, and double any quote inside it)", though the name is already in quotes.

The header `"carbons", "time"` is refused in the same way. So is a name that needs its quotes, such as `"decane, n-"`.

### For the owner to decide
I saw each of these, and none is in the list above.
- **One suspended program slows every writer.** If a program is stopped while it's next in line, as by Ctrl-Z, every other change waits for all of `max_wait`, though the lock is free. Each add took 30.6 seconds in place of 6 ms, and then succeeded. A test allows that, but README.md and NOTES.md don't mention it.
- **A mistyped tolerance can't be mended by any call.** After adding DB-WAX with 100 for 10, `add_phase` fails with `ToleranceDiffers` even while the phase is empty, and no call removes a phase.
- **A control character in a name escapes the tolerance.** Run A took "limonene" at 1030, and also the same name at 1300 with two NULs after it, as a fixed-width export may have. A lone NUL isn't a blank name, and "DB-5" with a NUL is a second phase. README.md's "invisible" doesn't cover these.
- **`Library.open` creates folders above the granted one.** Granting share/lab/library where there's no share makes all three. So a share that isn't mounted, or a typo, starts an empty library with no warning.
- **A power cut can take a library whose parent folder is just as new.** If something else makes both lab and lab/library without syncing them, an add succeeds and is then lost with lab. I only saw that on the simulated disk. It's safe if `Library.open` makes them.
- **A private library isn't shared by following README.md.** Its phase and lock files stay at mode 600 after it's opened and added to with `new_files: :default` and a umask of 002. They need a chmod too.
- **Ditto marks can hide a ladder's row.** With a `"` in the note column of both C11 and C12, CSV takes the C12 row for part of C11's note. The ladder is accepted, and ends at C11.
- **`DamagedFile` doesn't say which compound to mend.** For one wrong index in a run, it only says `breaks a rule on "entries" and "sources"`.
- **A run that's renamed by hand can get stuck.** With two spaces inside its name in the file, `runs` lists it, but `measurements_in` gives nothing and `withdraw_run` fails with `NothingMatches`. Sending it again counts it twice.

### What I tried, and found right
- 4,609 faults on a real disk: ten kinds of error, and a kill, at each system call on the folder that a change, a search or `phase_names` makes. No file was torn, no failed sync was ignored, and only `:other` left a failed change saved. A retry after a kill worked, and left no temporary file.
- Crashes and faults while a library is first opened, and then a power cut, on the simulated disk.
- 1,500 adds under a caller's deadline of 0 to 11 ms, and up to 300 tasks adding at once. The count was always the number of adds that succeeded.
- Three earlier versions, built from the history. Their odd names were found and renamed, they refused a phase with runs and left it alone, and all three writing at once with this version lost nothing.
- About 220,000 names, which put nearly every character from U+0000 to U+31FFF in one. They were saved, sent again, and kept through a withdrawal from a tight file. Of 2,875 letters with a case, each found its phase in the other case and in NFD, apart from the Turkish ı.
- About 50 more CSV texts, with huge exponents, two million digits, other encodings and other line endings. Files with repeated keys or overflowing totals, a pipe as a ladder, and a link at a save's temporary name.
- README.md's first example, as it's written, under a `limits` block.

I didn't run as a second user, on a network disk, or with a real power cut.
