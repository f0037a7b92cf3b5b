# Reviews

## 2027-01-06: independent review
Read the spec, the code, the claims and the guards. Through the built server, tried moved, misread,
repeated and upside-down sheets, stray separators, the gaps that README.md names, odd numbers and
lines, pipelined fetches, and the largest packets with the longest names.

### Bugs, all fixed
1. **One moved sheet cost a rescan of all the others.** With fronts `a:1 a:3 a:5 a:7` and flipped
   backs `a:2 a:8 a:6 a:4`, only the first sheet moved, but every sheet except that one was unpaired.
2. **An unlabeled page was released out of place.** `a:1/a:2 separator unlabeled a:3/a:4` was
   released with the unlabeled page ahead of `a:1`, and not after `a:2`.
3. **A released packet still took pieces.** `PAGE`, `RELEASE` and then `PIECE` got `OK` and changed
   the run, where it should get `ERR released`. What analysts saw wasn't affected.

### For the owner to decide
- **Misfeeds that go unnoticed.** Each of these can give an analyst a wrong packet with no warning.
  The alternative is to ask for more sheets, or to check more forms.
  - After a jam, `a:1/a:2 unlabeled a:1/a:2 unlabeled` gets a rescan of the printed sheets alone, so
    the pay stub stays in twice.
  - A statement that isn't required is released as `s:1 s:3`, though its labels show the gap.
  - Runs that each miss an unlabeled side are paired by position and released, if nothing between
    the misses shows it. An upside-down `a:2/a:1` may not.
  - A form that wasn't seen is asked for at the end, apart from its unlabeled sheets.
- **Clean scans that are asked for again.** A flipped scan of `a:4/a:3 a:2/a:1`, of
  `a:1/blank blank/a:2 a:3/blank`, or of two statements with 3 and 4 pages is treated as out of step.
  In the second, `a:1` and `a:2` are taken for one sheet. NOTES.md has the question.
- **2,001 single-sided fronts with 2,000 backs get `ERR full`,** and no rescan list.
- **A packet and a release are each one stored row,** which each `PAGE`, `PIECE` or `FETCH` reads.
  Fetching all 7,800 pages of the largest took 22 s. While those were pipelined, a new connection
  waited 5 s, though an open one didn't. A row for each sheet would need a migration.

### What the claims still permit
Only tests rule these out:
- Pairing could leave every sheet unpaired when the runs disagree.
- A rescan list could name good sheets, or never be empty.
- Assembly could drop, repeat or move unlabeled pages, and documents that aren't required.
- `FETCH` could send another page's image.

## 2027-01-07: review after covers and rescans of one side
Through the built server, played a branch that follows each list, on 7,200 generated packets with one
missed side, and compared every fetched image with the paper. They had covers, separators or both,
upside-down sheets, statements with one form name, and rescans of one side or of both. Also tried the
gaps that README.md names, strangers, odd numbers, racing fits and releases, a kill, data saved by two
earlier versions, and the largest packet with the longest names. No required page came out wrong.

Below, `u` is `unlabeled`, `[x:2]` is a cover, and a sheet with one label has a `blank` back. Each
packet begins with one `FLIPPED` scan at `end`, and requires `a:2` unless it says otherwise.

### Bugs, worst first
1. **After one missed front, a statement is released with another statement's page.**
   - Input: `a:1/a:2 separator s:1/s:2 s:3 separator s:1/s:2 s:3/s:4`, which has January's statement
     and then February's. The last sheet's front is missed.
   - Right: the runs differ in length and the labels fit either statement, so `s:3` and `s:4` aren't
     paired, and February's second sheet is asked for. Each page is released once, in its own
     statement (SPEC.md on guesswork, and rules 1, 4 and 11).
   - Seen: sheet 9 is `s:3/s:4`, with January's front and February's back. The list is
     `replace:2,3,4,5,6,7,8 unpaired` and `replace:10,11 unpaired`, so it never names sheet 9. I fitted
     paper sheets 2 to 6 at the first place, by `DUPLEX` or by `FRONTS`, and `NOTHING` at the second.
     The list was then empty, and the manifest looked right. But February's page 3 was January's image,
     and its own was never asked for. With a cover on each statement, the list is right.
2. **An upside-down sheet of a form that isn't required gets pages doubled or lost.** The earlier review
   saw this pairing, but only as a needless rescan.
   - Input: `a:1/a:2 separator s:1/u u/s:2`, with no misfeed.
   - Right: the statement is released with its four pages, once each (rules 4 and 11).
   - Seen: sheet 5 is `s:1/s:2`, and the list is `replace:2,3,4 unpaired` and `replace:6 unpaired`.
     After `DUPLEX` rescans of paper sheets 2 and 3, and then 4, the statement was released with six
     pages: `s:1 u s:1 s:2 u s:2`. `s:1 blank/s:2` likewise gives `s:1 s:1 s:2 s:2`.
   - A cover doesn't always catch it. With `[app:1] a:1/a:2 [x:2] s:1/u u/s:2` and the last front
     missed, the list is only `replace:4 unpaired`. After that sheet's rescan, the release has
     `s:1 u s:1 s:2`, and the second note is lost.
3. **A missed side costs another cover's document, if one form has two covers.**
   - Input: `a:4` is required, the paper is `[x:2] a:1 a:2 [y:2] a:3 a:4`, and the front `a:3` is missed.
   - Right: only `y`'s document is asked for (rule 13).
   - Seen: `replace:3 missing a:3-3`, which is in `x`'s, and `replace:5,6,7 unpaired`. Doing that puts
     `a:3` under the wrong cover, and both documents then come back whole, as `miscount`.

### For the owner to decide
Each of these gave the analyst a wrong packet with no warning. README.md names the first two.
- **A rescan of the side that was fine.** With `a:1/a:2 u/u u/u` and the second front missed, the line
  has one front and two backs. `BACKS` with only the last sheet's back is accepted, and the middle sheet
  is gone, though the server had its back. With three such sheets, the two that were left both got
  another's back. Should a run be refused if it's shorter than the sides that give way? That would
  also refuse the right rescan of a run that repeated a side.
- **A cover's count outweighs runs of two lengths.** If the fronts of `[x:2] u/u u/u` repeat the first
  sheet and miss the second, the first front is released twice, even if a miss elsewhere has made the
  runs differ. The ticket asked for this pairing.
- **A misread form name makes an extra document.** If `a:1 a:2 a:3` is read as `a:1 q:2 a:3`, the lists
  ask for `a:2` and for separators around `q:2`, but never for that sheet. The page is released in `a`,
  and again as a document `q`.
