# Notes

## Open questions for the owner
- **Should a misread label in a flipped scan be allowed to move an unlabeled sheet?** If
  `a:1 a:2 unlabeled separator b:1/b:2` has `b:2` read as `a:2`, then `a:1` is paired with that side,
  since `a` is required. The lists mend the required pages, but the unlabeled sheet can end up in `b`.
  For now README.md gives this as a limit. Ruling it out would take longer rescans.

## What must always hold
README.md gives the known exceptions, under "What can go unnoticed" and "Other known limits".

1. When my two runs disagree in length, no front gets a back by guesswork. It takes the page numbers
   of a required form, or a cover whose count both runs match. In a rescan of one side, the kept sides
   are one of the runs.
2. A rescan replaces only the sheets that it names. All my other sheets stay, in their order.
3. A packet is released only when each required document has every page exactly once.
4. I'm asked to rescan only where something is wrong, and doing what I'm asked completes the packet.
5. A piece that the server confirmed is never lost, and analysts get exactly the bytes that I scanned.
6. A released packet never changes.
7. No other branch can see or change my packets, or tell from a reply that they exist. Analysts see
   them only once they're released.
8. If I feed a stretch that has a required page twice in a row, with no other misfeed, and do what
   the list asks, the analyst gets each page once, in its own document.
9. A packet within the limits is never refused as `full` because one side was missed.
10. Each `FETCH` gives the image that I scanned for that page, whichever run it came from.
11. Every page with content is released once, even if two documents have one form name.
12. A packet is released only when each cover's document has exactly as many sheets as the cover
    says, and no two covers have one name.
13. If each document has one right cover, with no plain separators, and an otherwise clean scan
    misses one side, I'm asked only for that side's document. If it's a cover's side, I'm asked at
    most for that cover and the documents on either side of it.
14. When I rescan only the backs or only the fronts, a side that I keep is released with the image that
    I first sent, and a side that gave way is never released.
15. A refused fit changes nothing, so its run can still be fitted.
16. When my runs disagree, page numbers never pair two sides of a form that isn't required.
17. If each document has one right cover, and I feed any stretch twice in a row with no other misfeed,
    doing what's asked releases each page once, in its own document.

## Other rules that a user would notice
- When the runs disagree, both are cut at each cover label that each has exactly once, and those two
  sides are paired. If those labels come in different orders in the two runs, there are no cuts.
- The part after a cut is paired by position if it has exactly that cover's count of fronts and of
  backs, has no separator or cover label, and would agree as a scan of its own.
- In any other part, a front and a back are paired only if they're an odd page and the next page of
  one required form, and neither label appears twice in that part of its run. So a statement, or a
  long single-sided stretch, that's short of one back is rescanned whole.
- Runs of one length are treated as disagreeing if a front's next page is among the backs but isn't
  opposite it, or the same goes for the page before a back. They are too if each run has a separator
  with none opposite it, and one of those is opposite content, or if any cover label isn't opposite
  the same label.
- A clean scan whose labels look out of step isn't trusted, even if its cover's count is right.
- If sheets moved between the two runs, and a label shows it, as many of the required forms' sheets as
  can keep their order are paired by their labels. The others are rescanned.
- When the runs disagree, a stretch that has an empty back for each front needs no rescan. Its fronts
  are kept, and none of them is given a back. A stretch with a cover label never counts as one.
- `BACKS` and `FRONTS` pair the kept sides with the new run by all of those rules. Only a cover among
  those sides counts, and not one ahead of the place.
- Neither is refused for a run that doesn't match the kept sides. Sides that are still in doubt stay
  unpaired, and the old sides have given way by then, even if they were the good ones.
- Their place may be any unpaired sides that are next to each other, even part of a line, or sides
  of which none is kept. A front that `SHEETS` lists by itself isn't an unpaired side.
- Their refusals come in this order: `syntax`, `missing` or `released`, `count` or `fitted`, `stale`,
  `apart`, `paired` and `full`.
- A kept side gets a new number even if it stays unpaired.
- An unpaired side has a number of its own, so a place can name up to 8,000. `FIT` takes them all,
  however high their numbers have got.
- When a packet has only half a sheet of room left, a line that asks for missing pages comes after the
  others, unless it names an odd number of unpaired sides. The covers' lines still come last.
- A cover is checked only if no other line's place names it, a sheet of its document, or the separator
  that ends it. One that shares its name is a `duplicate`, even if its count is wrong too, or the
  other cover isn't checked.
- Two forms in a cover's document get no line of their own, so they wait as the cover does.
- A cover's line names the next document's sheets too if its cover was left out. The server can't
  tell, so staff compare the line with the paper first.
- A sheet that was scanned upside down, or out of order, needs no rescan, unless that makes the runs
  disagree. A required document is released in the order of its page numbers, even if a separator
  landed inside it.
- Missing pages bring in the sheets beside them that are unlabeled, or of forms that aren't required.
  That stops at a separator, a cover, or a sheet with any required form's label.
- Otherwise a fault brings in the unlabeled sheets around it only if they lie between two forms with
  no separator, or are in a repeated stretch. A separator is never crossed, except by such a stretch.
- If repeated stretches overlap, all of them count. A sheet in one that's unpaired, stuck or
  unexpected keeps that fault. A page past the end of its form isn't a required page.
- A sheet can't have two forms on it, or a separator on one side and content on the other. That
  always counts as stuck.
- An unlabeled page stays with the other side of its sheet, or else with the sheet before it. Just
  after a separator, it goes ahead of the lowest page between there and the next separator.
- Blank pages, separators and covers aren't released, so a cover with only blank sheets after it
  gives no document.
- Documents that aren't required are released after the others, as they were scanned. They aren't
  checked for gaps, since a borrower may hand in only part of one, and they count as repeated only in
  a stretch with a required page.
- Each copy of a required form needs a name of its own, such as `w2-ann` and `w2-bo`, or the second
  counts as a duplicate.
- A branch may replace any sheet, such as a blurred one, even if it wasn't asked to.
- A run can be fitted only once. One that's never fitted is left out, and doesn't hold up a release.
- A packet's required forms can't be changed. If they're wrong, open another packet.
- 20,000 uploads are two and a half scans of the thickest packet. If it needs a third whole scan,
  `PAGE` gets `full`, and the branch has to open another packet.
- Every analyst can read every branch's released packets.
- Paperwork is kept for ever, and nothing can be deleted.
- Some tens of seconds to fetch all of the largest release is fast enough.
