# Reviews

## 2027-01-06: independent review
Read the spec, the code, the claims and the guards. Through the built server, tried moved, misread,
repeated and upside-down sheets, stray separators, the gaps that README.md names, odd numbers and
lines, pipelined fetches, and the largest packets with the longest names.

### Bugs, all fixed
1. **One moved sheet cost a rescan of all the others.** With fronts `a:1 a:3 a:5 a:7` and flipped
   backs `a:2 a:8 a:6 a:4`, only the first sheet moved, but every sheet except that one was unpaired.
2. **An unlabeled page was released out of place.** `a:1/a:2 separator unlabeled a:3/a:4` was
   released with the unlabeled page ahead of `a:1`, and not after `a:2`.
3. **A released packet still took pieces.** `PAGE`, `RELEASE` and then `PIECE` got `OK` and changed
   the run, where it should get `ERR released`. What analysts saw wasn't affected.

### For the owner to decide
- **Misfeeds that go unnoticed.** Each of these can give an analyst a wrong packet with no warning.
  The alternative is to ask for more sheets, or to check more forms.
  - After a jam, `a:1/a:2 unlabeled a:1/a:2 unlabeled` gets a rescan of the printed sheets alone, so
    the pay stub stays in twice.
  - A statement that isn't required is released as `s:1 s:3`, though its labels show the gap.
  - Runs that each miss an unlabeled side are paired by position and released, if nothing between
    the misses shows it. An upside-down `a:2/a:1` may not.
  - A form that wasn't seen is asked for at the end, apart from its unlabeled sheets.
- **Clean scans that are asked for again.** A flipped scan of `a:4/a:3 a:2/a:1`, of
  `a:1/blank blank/a:2 a:3/blank`, or of two statements with 3 and 4 pages is treated as out of step.
  In the second, `a:1` and `a:2` are taken for one sheet. NOTES.md has the question.
- **2,001 single-sided fronts with 2,000 backs get `ERR full`,** and no rescan list.
- **A packet and a release are each one stored row,** which each `PAGE`, `PIECE` or `FETCH` reads.
  Fetching all 7,800 pages of the largest took 22 s. While those were pipelined, a new connection
  waited 5 s, though an open one didn't. A row for each sheet would need a migration.

### What the claims still permit
Only tests rule these out:
- Pairing could leave every sheet unpaired when the runs disagree.
- A rescan list could name good sheets, or never be empty.
- Assembly could drop, repeat or move unlabeled pages, and documents that aren't required.
- `FETCH` could send another page's image.
