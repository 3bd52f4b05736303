# Reviews

## 2027-01-07, of 81f5a16
One bug, which is small.

### Bug: a ladder with two `time` or `carbons` columns is accepted if its commas have a space after them
Give this to `parse_ladder`, or to `load_ladder` in a file, as an export with two detectors might be:

    carbons, time, time
    10, 6.00, 6.40
    11, 9.00, 9.40

- **Right answer:** it's refused. NOTES.md says that a ladder's CSV needs just one column headed `time`, since either could be the wrong one. The headers `carbons,time,time` and `carbons,time, time` are both refused, and a space after each comma is otherwise allowed.
- **What it did:** it used the first column, with no warning. A peak at 6.87 gets 1029.00, where the second column gives 1015.67.

The header `name, carbons, time, carbons` is accepted in the same way.

### For the owner to decide
I saw each of these. All but the last three follow from README.md or NOTES.md.
- **A wrong rename can't always be undone.** With unlabelled limonene at 1030 and eucalyptol at 1033, renaming one to the other leaves one entry at 1031.50, and they can only be withdrawn together. Isomers are often within a tolerance of each other. If one run has both at the same index, the join also drops one measurement, and nothing reports that.
- **Sending a run again after a rename brings the old name back.** Add "limonen" at 1030 in run A, rename it to "limonene", and send A again. A search then shows that one peak under both names.
- **Deleting library.lock loses measurements.** With four writers, and the file deleted every 20 ms, 800 adds succeeded and the count was 650.
- **Look-alike names escape the tolerance.** "p-cymene" at 1024 and the same name with U+2011 at 1090 are two entries. "HP 5" with an ordinary space and with a no-break space are two phases.
- **A mistyped total is believed.** For unlabelled 1030 and 1038, editing the total from 2068 to 2060 gives an index of 1030.00, which those two can't have.
- **With gaps allowed, a missing row can move a peak past an alkane.** With C10 at 6 and C12 at 13.2, a peak at 9.3 gets 1091.67. With C11 at 9 it gets 1107.14.
- **A file that was tightened by hand can be stuck at the size cap.** A withdrawal failed with `:too_large` when the numbers were written as 1e3, and so did a rename to a shorter name.
- **A ladder that's cut off in its last number is accepted.** With `12,13` for `12,13.2`, a peak at 12 gets 1175.00 in place of 1171.43.
- **A backup's name can stop `phase_names`.** A copy of a phase's file as phase-backup-db-5-d464e65579eedece.json makes it fail with `DamagedFile`, though NOTES.md says that other files are ignored. Copies whose names end in " (copy).json" or "-20270107.json" are ignored.
- **A folder that has gone looks like a typo.** If it's moved after `Library.open`, or a phase's file is a broken link, a search fails with `UnknownPhase`.

### What I tried, and found right
All of it was on a real disk, through a program that adds the package as README.md says.
- 45,000 random adds, batches, withdrawals and renames, each followed by a search and listings, against a separate model in exact fractions. They had many ties, a tolerance of 0, odd names, and files that were tightened by hand.
- About 5,000 random ladders against exact fractions, and 40 odd CSV texts.
- A phase's file cut at every byte, doubled, or edited by hand. Links, `..`, a hard-linked backup, one library inside another, and a folder that's replaced between calls.
- Eight processes adding and renaming at once, while another writer was killed 150 times. Nothing was lost or counted twice. A held lock gave `:busy` on time.
- Half a million entries, two million measurements in runs, 200,000 CSV columns and a name of a megabyte. No call took 2 seconds.

I didn't try power cuts or disk faults, which the project's tests simulate.
