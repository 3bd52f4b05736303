# Notes

## Open questions about the spec
- **May a ladder skip alkanes?** Ladders of only the even alkanes are common, so they're accepted, and a peak is interpolated across the gap. A peak between C10 and C12 is then only promised an index from 1000 to 1200, since the run doesn't show which side of C11 it's on.
- **Are "Limonene" and "limonene" one compound?** They're kept apart. Case carries meaning in chemistry (n-butylaniline isn't N-butylaniline), and a wrong merge can't be undone, while two entries show up side by side in a search.
- **Is an entry in the window if only its range reaches it?** No. The window is measured to the entry's index.

## Rules that must always hold
1. A peak between the alkanes with n and n+1 carbons never gets an index below 100n or above 100(n+1).
2. A peak outside the ladder is refused, and never extrapolated.
3. An entry's index lies between its lowest and highest accepted measurements, and their spread never exceeds the phase's tolerance.
4. A rejected measurement leaves the entry unchanged.
5. A search returns exactly the entries on the requested phase within the requested window, closest first.
6. The library never reads or writes outside its granted folder.
7. A measurement that was accepted is never lost, even if another analyst adds one at the same time or the power fails.
