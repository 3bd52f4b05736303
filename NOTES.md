# Notes

## Rules that must always hold
1. A peak between the alkanes with n and n+1 carbons never gets an index below 100n or above 100(n+1). Unless the caller allows gaps, every index comes from two such alkanes. With gaps allowed, a peak is only bounded by the ladder's two alkanes around it.
2. A peak outside the ladder is refused, and never extrapolated.
3. Spaces and tabs around a ladder's cells, quoted or not, never change its indices or whether it's refused.
4. An entry's count, range and index are exactly those of its accepted measurements that haven't been withdrawn. Its index lies between the lowest and the highest, and their spread never exceeds the phase's tolerance. A rejected measurement leaves the entry unchanged.
5. A run counts at most once in an entry, however often it's sent, and under whatever names.
6. A search returns exactly the entries on the requested phase within the requested window, closest first. The window is measured to an entry's index, and not to its range.
7. The library never reads, creates or changes anything outside its granted folder, and opening fails if that folder is missing. The one limit is that a folder that's removed in the instant while it's being opened may be made again, with any that are missing above it, since a new library has to be safe from a power cut.
8. An accepted measurement is never lost unless a withdrawal names it, even if other analysts add, withdraw and rename at the same time, or any writer is suspended or resumed. A rename keeps each one's run and index, and changes no other compound or phase. Nothing is promised if someone deletes library.lock during a write.
9. A change happens wholly or not at all. Once it has succeeded it outlives a power cut, whatever became of earlier tries. That goes for a new library's folder too, but not for new folders above it.
10. While no change is being made, a suspended program that was only waiting delays each other change by at most 2 seconds. Once it's resumed, it carries on.
11. A withdrawal never makes a phase's file larger. The one limit is that a file that was rewritten by hand without spaces can grow if it has numbers with exponents, such as 1e3, or an entry whose spread is in the thousands. The withdrawal then goes ahead if it fits under the size cap.
12. Compound names that differ only by invisible characters, or by the kind or amount of white space where both have some, go to one entry, under one tolerance.
13. No call saves a new compound, run or phase name that has a control character, which is one from U+0000 to U+001F or U+007F to U+009F, apart from U+0009 to U+000D and U+0085.
14. Whatever an earlier version saved can be listed, found, withdrawn and renamed under the name that it was saved with, even if that's uncleaned or has a control character. An earlier version may refuse a phase that has runs, but never saves over it without them.

## Other rules that a user would notice
### Ladders
- A ladder needs at least two alkanes, of 1 to 65,535 carbons, in any order. It's refused if one is repeated, has a negative time, or doesn't elute after the lighter ones. Only if a gap is its one fault is the reason `missing_alkane`, with the lightest that's missing.
- Its CSV needs just one column headed `carbons` and one headed `time`, in lower case. A second is refused as a repeated column, whatever spaces or quotes are around either. Other columns are ignored, whatever their headings.
- Blank lines and rows of empty cells are skipped, with or without spaces. A quote that isn't around a whole cell, or doubled inside one, is refused.
- A peak at exactly the time of the first or last alkane is inside the ladder.
- Indices, means and a CSV's times are rounded to their last place, with a tie going to the even digit. A time is rounded from all the digits that its cell has.

### Adding, searching and listing
- A phase has to be added before it's used, or a call fails with `UnknownPhase`, so that a typo isn't taken for "no candidates". Adding it again with another tolerance fails with `ToleranceDiffers`.
- A spread equal to the tolerance is accepted. Measurements are judged in the order that they come, so an entry's first is always accepted.
- Each phase has its own runs. A run's second index for a compound is rejected with the recorded one, whatever the spread would be. A batch's earlier accepted rows count as recorded, and a rejected measurement is never recorded.
- Runs, measurements and candidates at the same distance are listed in the byte order of names. A run with no measurements isn't listed. `measurements_in` is empty for an unknown run, and `measurements_of` is none for an unknown compound.

### Withdrawing and renaming
- A withdrawal that finds nothing fails with `NothingMatches`, and so does a rename whose old name has no entry.
- An entry with no measurement left is gone, but its phase stays. A rejected or withdrawn measurement is judged afresh if it's added again.
- If a rename's new name is the old one once it's cleaned, the entry is returned and nothing is saved. Unlabelled measurements stay unlabelled, and a run that has both names at the same index counts once.
- A rename that's refused gives the first of these reasons that applies: `RunDiffers` (for the first such run in byte order), the spread of the two entries together, or a count or total over 64 bits.

### Names
- A phase keeps the spelling that was added first, including its inner white space, but is trimmed and put in NFC form.
- A name that's blank once it's cleaned or trimmed fails with `BlankName`. A blank name or a control character fails a whole batch, even an empty one, and none of it is saved.
- A control character is reported ahead of a blank name or an invisible character, and a compound's ahead of its run's. The message has the code of the name's first one, as it does for an invisible character.
- A control character is refused even in a compound's or a run's name that's already saved, so such a run can't be sent again, and such a compound can't be renamed to its own name. A phase that's already saved with a control or an invisible character can still be added again, and added to.

### Files and waiting
- Opening a missing folder fails with an `io.Error` of `:missing`, and a change that would take a file over the size cap with `:too_large`.
- A phase's file that's damaged, or has a field that this version doesn't know, is never overwritten. Calls on that phase, and `phase_names`, fail with `DamagedFile`. Files that aren't named like a phase's are ignored.
- A wrong total that's still within its entry's range is believed, unless the entry is in some run. Then it has to agree with its `sources` in the file.
- If a phase's file was rewritten more tightly than the library lays it out, a withdrawal saves it with no spaces or spare zeros. The next measurement that's added, or the next rename, lays it out as usual.
- The version before runs can still use a phase that has none.
- When a change ends, the writer that's next in line goes ahead of that writer's following change. The others who are waiting are in no set order. If the one that's next shows no sign of running for half a second, they may go ahead of it until it does.
- The time that a writer spends suspended doesn't count toward its `max_wait`.
