# Reviews

## 2027-01-06: independent review
Read the spec, the code, the claims and the guards. Through the built server, tried moved, misread,
repeated and upside-down sheets, stray separators, the gaps that README.md names, odd numbers and
lines, pipelined fetches, and the largest packets with the longest names.

### Bugs, all fixed
1. **One moved sheet cost a rescan of all the others.** With fronts `a:1 a:3 a:5 a:7` and flipped
   backs `a:2 a:8 a:6 a:4`, only the first sheet moved, but every sheet except that one was unpaired.
2. **An unlabeled page was released out of place.** `a:1/a:2 separator unlabeled a:3/a:4` was
   released with the unlabeled page ahead of `a:1`, and not after `a:2`.
3. **A released packet still took pieces.** `PAGE`, `RELEASE` and then `PIECE` got `OK` and changed
   the run, where it should get `ERR released`. What analysts saw wasn't affected.

### For the owner to decide
- **Misfeeds that go unnoticed.** Each of these can give an analyst a wrong packet with no warning.
  The alternative is to ask for more sheets, or to check more forms.
  - After a jam, `a:1/a:2 unlabeled a:1/a:2 unlabeled` gets a rescan of the printed sheets alone, so
    the pay stub stays in twice.
  - A statement that isn't required is released as `s:1 s:3`, though its labels show the gap.
  - Runs that each miss an unlabeled side are paired by position and released, if nothing between
    the misses shows it. An upside-down `a:2/a:1` may not.
  - A form that wasn't seen is asked for at the end, apart from its unlabeled sheets.
- **Clean scans that are asked for again.** A flipped scan of `a:4/a:3 a:2/a:1`, of
  `a:1/blank blank/a:2 a:3/blank`, or of two statements with 3 and 4 pages is treated as out of step.
  In the second, `a:1` and `a:2` are taken for one sheet. NOTES.md has the question.
- **2,001 single-sided fronts with 2,000 backs get `ERR full`,** and no rescan list.
- **A packet and a release are each one stored row,** which each `PAGE`, `PIECE` or `FETCH` reads.
  Fetching all 7,800 pages of the largest took 22 s. While those were pipelined, a new connection
  waited 5 s, though an open one didn't. A row for each sheet would need a migration.

### What the claims still permit
Only tests rule these out:
- Pairing could leave every sheet unpaired when the runs disagree.
- A rescan list could name good sheets, or never be empty.
- Assembly could drop, repeat or move unlabeled pages, and documents that aren't required.
- `FETCH` could send another page's image.

## 2027-01-07: review after covers and rescans of one side
Through the built server, played a branch that follows each list, on 7,200 generated packets with one
missed side, and compared every fetched image with the paper. They had covers, separators or both,
upside-down sheets, statements with one form name, and rescans of one side or of both. Also tried the
gaps that README.md names, strangers, odd numbers, racing fits and releases, a kill, data saved by two
earlier versions, and the largest packet with the longest names. No required page came out wrong.

Below, `u` is `unlabeled`, `[x:2]` is a cover, and a sheet with one label has a `blank` back. Each
packet begins with one `FLIPPED` scan at `end`, and requires `a:2` unless it says otherwise.

### Bugs, worst first
1. **After one missed front, a statement is released with another statement's page.**
   - Input: `a:1/a:2 separator s:1/s:2 s:3 separator s:1/s:2 s:3/s:4`, which has January's statement
     and then February's. The last sheet's front is missed.
   - Right: the runs differ in length and the labels fit either statement, so `s:3` and `s:4` aren't
     paired, and February's second sheet is asked for. Each page is released once, in its own
     statement (SPEC.md on guesswork, and rules 1, 4 and 11).
   - Seen: sheet 9 is `s:3/s:4`, with January's front and February's back. The list is
     `replace:2,3,4,5,6,7,8 unpaired` and `replace:10,11 unpaired`, so it never names sheet 9. I fitted
     paper sheets 2 to 6 at the first place, by `DUPLEX` or by `FRONTS`, and `NOTHING` at the second.
     The list was then empty, and the manifest looked right. But February's page 3 was January's image,
     and its own was never asked for. With a cover on each statement, the list is right.
2. **An upside-down sheet of a form that isn't required gets pages doubled or lost.** The earlier review
   saw this pairing, but only as a needless rescan.
   - Input: `a:1/a:2 separator s:1/u u/s:2`, with no misfeed.
   - Right: the statement is released with its four pages, once each (rules 4 and 11).
   - Seen: sheet 5 is `s:1/s:2`, and the list is `replace:2,3,4 unpaired` and `replace:6 unpaired`.
     After `DUPLEX` rescans of paper sheets 2 and 3, and then 4, the statement was released with six
     pages: `s:1 u s:1 s:2 u s:2`. `s:1 blank/s:2` likewise gives `s:1 s:1 s:2 s:2`.
   - A cover doesn't always catch it. With `[app:1] a:1/a:2 [x:2] s:1/u u/s:2` and the last front
     missed, the list is only `replace:4 unpaired`. After that sheet's rescan, the release has
     `s:1 u s:1 s:2`, and the second note is lost.
3. **A missed side costs another cover's document, if one form has two covers.**
   - Input: `a:4` is required, the paper is `[x:2] a:1 a:2 [y:2] a:3 a:4`, and the front `a:3` is missed.
   - Right: only `y`'s document is asked for (rule 13).
   - Seen: `replace:3 missing a:3-3`, which is in `x`'s, and `replace:5,6,7 unpaired`. Doing that puts
     `a:3` under the wrong cover, and both documents then come back whole, as `miscount`.

### For the owner to decide
Each of these gave the analyst a wrong packet with no warning. README.md names the first two.
- **A rescan of the side that was fine.** With `a:1/a:2 u/u u/u` and the second front missed, the line
  has one front and two backs. `BACKS` with only the last sheet's back is accepted, and the middle sheet
  is gone, though the server had its back. With three such sheets, the two that were left both got
  another's back. Should a run be refused if it's shorter than the sides that give way? That would
  also refuse the right rescan of a run that repeated a side.
- **A cover's count outweighs runs of two lengths.** If the fronts of `[x:2] u/u u/u` repeat the first
  sheet and miss the second, the first front is released twice, even if a miss elsewhere has made the
  runs differ. The ticket asked for this pairing.
- **A misread form name makes an extra document.** If `a:1 a:2 a:3` is read as `a:1 q:2 a:3`, the lists
  ask for `a:2` and for separators around `q:2`, but never for that sheet. The page is released in `a`,
  and again as a document `q`.

## 2027-01-07: second review, of other misfeeds, storage and load
The code is as the last review found it, so its three bugs are still open. This one used the built
server too, and has the same notation. Each packet here begins with one `DUPLEX` scan at `end`, unless
it says otherwise. Lines were followed from the top, scanning each piece of paper once, as README.md says.

- **Misfeeds.** Played a branch on 10,667 generated flipped scans, with stuck, skipped or refed
  stretches, two missed sides, a moved sheet or a misread label, and compared every fetched image with
  the paper. They had no upside-down sheets or shared form names. All 6,114 in which just one run
  missed or repeated sides came out right. Of the others, I read the shortest failures of most kinds.
  Those were gaps that README.md names, or are like the cases below.
- **Storage.** Tried a packet of 1.6 GB, failing writes, each stored file cut short, altered or removed,
  a second server on the folder, and a link to it. No confirmed piece was lost without an error, and no
  `FETCH` gave wrong bytes.
- **Callers and load.** Tried 2,000 stalled strangers, a line that's cut off, a page replaced in the
  middle of a piece, paging through 245 releases, 4,000 fits of one sheet, and the costliest stacks
  that I could devise. Nothing failed, and no `FIT` of those stacks took a second.

### Bugs, worst first
1. **After one jam, a statement is released twice, though every document has a right cover.**
   - Input: the paper is `[app:1] a:1/a:2 [x:1] s:1/s:2 [y:1] t:1/t:2`, and its last three sheets are
     fed again. A `FLIPPED` scan with the repeat in both runs does the same.
   - Right: `y`'s first copy has two sheets where its cover says one, so it's asked for with both, and
     `s` is released once (rule 11, and README.md: "A cover catches any of those that changes how many
     sheets its document has"). That does happen if `x`'s sheet is `u/u`.
   - Seen: the list is `before:7 separator` and `replace:8,9 duplicate`. After adding the separator and
     rescanning `y`, it's `replace:5,6 duplicate` and `replace:11,12 duplicate`. After a rescan and
     `NOTHING`, it's empty. No line ever names sheet 7, and the release has `a`, `s`, `t` and `s` again.
     If only `s:1/s:2` is fed again at the end, the list is just `before:7 separator`, with the same release.
2. **One misread page number splits a one-page form from its attachments.**
   - Input: `a:1` is required, the paper is `a:1 u/u`, and `a:1` is read as `a:7`.
   - Right: the one line `replace:1 unexpected a:1-1`, as there is if the form has a second page, and
     then a release with all three pages in `a` (rule 4). README.md's gap is for a form that wasn't seen.
   - Seen: `end missing a:1-1` and then `replace:1 unexpected`, which are the same piece of paper. After
     a separator and that sheet at `end`, and `NOTHING` at the second, `a` is released with one page,
     and the attachment as a document `*`. There's no warning.
3. **The lists go round in a circle if a form is also scanned ahead of its cover.**
   - Input: `a:1/a:2 [app:1] a:1/a:2`, as when staff forget the cover and start again.
   - Right: doing what's asked completes the packet (rule 4).
   - Seen: `replace:1 duplicate` and `replace:3 duplicate`. Scanning the sheet at the first and
     `NOTHING` at the second gives `replace:2 miscount`. Rescanning the cover and its document brings
     back the two `duplicate` lines, and so on. Nothing tells staff to keep the second copy.

### For the owner to decide
The first two gave the analyst a wrong packet with no warning. The server may be unable to tell, but
README.md's "What can go unnoticed" doesn't plainly name them.
- **One skip across a cover can leave a right count.** If `[x:2] u/u u/u [y:1] u/u` loses its third and
  fourth sheets, the list is empty. A sheet is lost, and `y`'s is released as `x`'s. If
  `[app:1] a:1/a:2 [x:2] s:1/s:2 s:3/s:4` loses the same two, only a separator is asked for, and the
  statement is released without its first sheet. Should a `separator` line inside a cover's document
  ask for the paper on both sides?
- **Backs in the wrong order are paired by position, if no label shows it.** With
  `a:1 a:2 separator u/u u`, and a `FLIPPED` scan whose backs are in the order of the fronts, the list is
  empty, and a pay stub's back is released in `a`. Two sheets that change places between the runs, as
  in `a:1 a:2/u`, likewise swap backs. NOTES.md says that moved sheets are paired by labels or rescanned.
- **Another image with the same size and CRC-32 is taken for the old one.** After `plumless` is sent,
  `PAGE` for `buckeroo` at that position gets `OK 8`, so the old image stays. By chance, that's one in
  four billion.
- **A request has to arrive within 60 s,** which README.md doesn't say. A piece of 256 KiB sent at
  3.5 KB a second was cut off with no reply. A client on such a link has to send smaller pieces.
- **A page that's announced by mistake can't be withdrawn.** With two whole pages and a stray third,
  `FIT` gets `ERR count` for either count, so the run has to be sent again under another name.

## 2027-01-07: what became of the last two reviews
Five findings are fixed: the statement with another's page, the upside-down sheet of a form that isn't
required, the misread form name, the jam under right covers and the misread page number. The owner
keeps the others as they are, and README.md gives each as a limit.
