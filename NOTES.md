# Notes

## Rules that must always hold
1. A peak between the alkanes with n and n+1 carbons never gets an index below 100n or above 100(n+1). Unless the caller allows gaps, every index comes from two such alkanes. With gaps allowed, a peak is only bounded by the ladder's two alkanes around it.
2. A peak outside the ladder is refused, and never extrapolated.
3. Spaces and tabs around a ladder's cells, quoted or not, never change its indices or whether it's refused.
4. An entry's count, range and index are exactly those of its accepted measurements that haven't been withdrawn. Its index lies between the lowest and the highest, and their spread never exceeds the phase's tolerance. A rejected measurement leaves the entry unchanged.
5. A run counts at most once in an entry, however often it's sent, and under whatever names.
6. A search returns exactly the entries on the requested phase within the requested window, closest first. The window is measured to an entry's index, and not to its range.
7. The library never reads, creates or changes anything outside its granted folder, and opening fails if that folder is missing. The one limit is that a folder that's removed in the instant while it's being opened may be made again, with any that are missing above it, since a new library has to be safe from a power cut.
8. An accepted measurement is never lost unless a withdrawal names it, even if other analysts add, withdraw and rename at the same time, or any writer is suspended or resumed. A rename keeps each one's run and index, and changes no other compound or phase. Nothing is promised if someone deletes library.lock during a write.
9. A change happens wholly or not at all. Once it has succeeded it outlives a power cut, whatever became of earlier tries. That goes for a new library's folder too, but not for new folders above it.
10. While no change is being made, a suspended program that was only waiting delays each other change by at most 2 seconds. Once it's resumed, it carries on.
11. A withdrawal never makes a phase's file larger. The one limit is that a file that was rewritten by hand without spaces can grow if it has numbers with exponents, such as 1e3, or an entry whose spread is in the thousands. The withdrawal then goes ahead if it fits under the size cap.
12. Compound names that differ only by invisible characters, or by the kind or amount of white space where both have some, go to one entry, under one tolerance.
13. No call saves a new compound, run or phase name that has a control character, which is one from U+0000 to U+001F or U+007F to U+009F, apart from U+0009 to U+000D and U+0085.
14. Whatever an earlier version saved can be listed, found, withdrawn and renamed under the name that it was saved with, even if that's uncleaned or has a control character. An earlier version may refuse a phase that has runs, but never saves over it without them.

## Other rules that a user would notice
- A ladder needs at least two alkanes, of 1 to 65,535 carbons, in any order. It's refused if one is repeated, has a negative time, or doesn't elute after the lighter ones. Any of those is the reason given, even if an alkane is missing too.
- A ladder's CSV needs just one column headed `carbons` and one headed `time`, in lower case. A second is refused as a repeated column, whatever spaces or quotes are around either. Its other columns are ignored, whatever their headings.
- A ladder's blank lines and rows of empty cells are skipped, with or without spaces. A quote that isn't around a whole cell, or doubled inside one, is refused.
- A peak at exactly the time of the ladder's first or last alkane is inside the ladder.
- Indices, means and a CSV's times are rounded to their last place, with a tie going to the even digit. A time is rounded from all the digits that its cell has.
- A spread equal to the tolerance is accepted. Measurements are judged in the order that they come, so an entry's first is always accepted.
- A run's name is cleaned as a compound's is, and keeps its case. A blank one fails the call, even for an empty batch. Each phase has its own runs.
- If a run already has a compound at the same index, adding it succeeds and changes nothing. At another index it's rejected with the recorded one, whatever the spread would be. A batch's earlier accepted rows count as recorded, and a rejected measurement is never recorded.
- Measurements with no run, which include all that earlier versions saved, are unlabelled. Only their count, range and mean are known, so an entry's can only be withdrawn together.
- A phase's runs, a run's measurements and an entry's measurements are listed in the byte order of names. A run with no measurements isn't listed.
- Names are cleaned to list or withdraw a run, or to withdraw a compound from one. To list an entry, rename it or withdraw its unlabelled measurements, its name has to be exactly as a search gives it.
- A withdrawal returns what it took out, and fails with `NothingMatches` if there's nothing. An entry with no measurement left is gone, but its phase stays. Rejected measurements stay out, and they and withdrawn ones are judged afresh if they're added again.
- A rename's new name is cleaned as when adding. If it's then the old name, the entry is returned and nothing is saved. The old name isn't remembered, so a later measurement under it starts a new entry, even in a run that's sent again.
- A rename that joins two entries is refused if their spread together would exceed the tolerance, or a run has both names at different indices. A run that has both at the same index counts once.
- A rename that's refused gives the first of these reasons that applies: a run with both names at different indices (the first such run in byte order), the spread of the two entries together, or a count or total over 64 bits.
- Compound names keep their case, since n-butylaniline isn't N-butylaniline. So "Limonene" and "limonene" are two entries, and the tolerance doesn't apply between them.
- A phase has to be added before it's used. Adding to an unknown phase or searching one fails with `UnknownPhase`, so that a typo isn't taken for "no candidates".
- Phase names ignore case, and keep the spelling that was added first, including its inner white space. All names lose their outer spaces, are put in Unicode's NFC form, and can't be blank. A blank name fails a whole batch, and none of it is saved.
- A control character in a run's name fails the call, even for an empty batch. It's reported ahead of a blank name or an invisible character, and a compound's ahead of its run's. It's refused even if that name is already saved, so such a run can't be sent again, and such a compound can't be renamed to its own name.
- Candidates at the same distance are in the byte order of their names.
- A phase file that's damaged, or has a field that this version doesn't know, is never overwritten. Calls on that phase, and `phase_names`, fail with `DamagedFile`. Other files in the folder are ignored.
- A phase's file has no checksum, so it can be mended by hand. A wrong total that's still within the entry's range is believed, unless the entry is in some run. Then it has to agree with its `sources` in the file.
- If a phase's file was rewritten more tightly than the library lays it out, a withdrawal saves it with no spaces or spare zeros, so that it doesn't grow. The next measurement that's added, or the next rename, lays it out as usual.
- A change that would take a file over the size cap fails with an `io.Error` of `:too_large`, and one that can't get the lock within `max_wait` with `:busy`. Neither changes anything, and nor does any other failure but an `io.Error` of `:other`.
- When a change ends, the writer that's next in line goes ahead of that writer's following change. The others who are waiting are in no set order. If the one that's next shows no sign of running for half a second, they may go ahead of it until it does.
- The time that a writer spends suspended doesn't count toward its `max_wait`.
