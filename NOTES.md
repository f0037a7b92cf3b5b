# Notes

## What must always hold
README.md gives the exceptions, under "Known limits".

1. When my two runs disagree in length, no front gets a back by guesswork. It takes the page numbers
   of a required form, or a cover whose count both runs match. However the runs disagree, page numbers
   never pair a form that isn't required. In a rescan of one side, the kept sides are one of the runs.
2. A rescan replaces only the sheets that it names. All my other sheets stay, in their order. If it's
   refused, nothing changes, so its run can still be fitted.
3. A packet is released only when each required document has every page exactly once, each cover's
   document has exactly as many sheets as the cover says, and no two covers have one name.
4. I'm asked to rescan only where something is wrong, and doing what I'm asked completes the packet.
   If it's within the limits, it's never refused as `full` because one side was missed.
5. If each document has one right cover, with no plain separators, and an otherwise clean scan
   misses one side, I'm asked only for that side's document. If it's a cover's side, I'm asked at
   most for that cover and the documents on either side of it.
6. Every page with content is released once, even if two documents have one form name.
7. If I feed a stretch twice in a row, with no other misfeed, and do what's asked, each page is
   released once, in its own document. That takes a required page in the stretch, or else one right
   cover on each document.
8. A piece that the server confirmed is never lost, and each `FETCH` gives exactly the bytes that I
   scanned for that page, whichever run they came from. After a rescan of one side, a kept side has the
   image that I first sent, and a side that gave way is never released.
9. A released packet never changes.
10. No other branch can see or change my packets, or tell from a reply that they exist. Analysts see
    them only once they're released.

## Other rules that a user would notice

### Pairing
- Runs of one length are treated as disagreeing if a front's next page is among the backs but isn't
  opposite it, or the same goes for the page before a back. They are too if each run has a separator
  with none opposite it, and one of those is opposite content, or if any cover label isn't opposite
  the same label.
- When the runs disagree, both are cut at each cover label that each has exactly once, and those two
  sides are paired. If those labels come in different orders in the two runs, there are no cuts.
- The part after a cut is paired by position if it has exactly that cover's count of fronts and of
  backs, has no separator or cover label, and would agree as a scan of its own.
- In any other part, a front and a back are paired only if they're an odd page and the next page of
  one required form, and neither label appears twice in that part of its run. So a statement, or a
  long single-sided stretch, that's short of one back is rescanned whole.
- If sheets moved between the two runs, and a label shows it, as many of the required forms' sheets as
  can keep their order are paired by their labels. The others are rescanned.
- When the runs disagree, a stretch that has an empty back for each front needs no rescan. Its fronts
  are kept, and none of them is given a back. A stretch with a cover label never counts as one.

### Fitting
- A branch may replace any sheet, such as a blurred one, even if it wasn't asked to.
- A run can be fitted only once. One that's never fitted is left out, and doesn't hold up a release.
- An unpaired side has a number of its own, so a place can name up to 8,000. `FIT` takes them all,
  however high their numbers have got.
- The place for `BACKS` or `FRONTS` may be any unpaired sides that are next to each other, even part of
  a line, or sides of which none is kept. A front that `SHEETS` lists by itself isn't an unpaired side.
- Only a cover among the kept sides and the new run counts in pairing them, and not one ahead of the
  place.
- The refusals of `BACKS` and `FRONTS` come in this order: `syntax`, `missing` or `released`, `count` or
  `fitted`, `stale`, `apart`, `paired` and `full`.

### Rescan lists
- A sheet that was scanned upside down, or out of order, needs no rescan, unless that makes the runs
  disagree.
- A sheet can't have two forms on it, or a separator on one side and content on the other. That
  always counts as stuck.
- The sheets that missing pages bring in stop at a separator, a cover, or a sheet with any required
  form's label.
- Any other fault brings in the unlabeled sheets around it only if they lie between two forms with
  no separator, or are in a repeated stretch. A separator is never crossed, except by such a stretch.
- If repeated stretches overlap, all of them count. A sheet in one that's unpaired, stuck or
  unexpected keeps that fault. A page past the end of its form isn't a required page.
- Documents that aren't required aren't checked for gaps, since a borrower may hand in only part of
  one, and they count as repeated only in a stretch with a required page.
- Each copy of a required form needs a name of its own, such as `w2-ann` and `w2-bo`, or the second
  counts as a duplicate.
- A cover that shares its name is a `duplicate` even while the other cover's line has to wait.
- When a packet has only half a sheet of room left, a line that asks for missing pages comes after all
  but the covers' lines, unless it names an odd number of unpaired sides.

### Releases
- A required document is released in the order of its page numbers, even if a separator landed inside
  it. The other documents follow the required ones, as they were scanned.
- An unlabeled page stays with the other side of its sheet, or else with the sheet before it. Just
  after a separator, it goes ahead of the lowest page between there and the next separator.
- Blank pages and separators aren't released, and a cover with only blank sheets after it gives no
  document.
- Every analyst can read every branch's released packets.
- Paperwork is kept for ever, and nothing can be deleted.
