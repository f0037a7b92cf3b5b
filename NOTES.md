# Notes

## Open questions for the owner
- **What isn't guesswork?** When the runs disagree, a front and a back are paired only if they are
  an odd page and the next page of one form, and neither label appears twice in its run. So a long
  single-sided stretch that's short of one back is rescanned whole. Is that too strict?
- **Can a packet need two copies of one form,** as for two borrowers? Here each copy needs a name of
  its own, such as `w2-ann` and `w2-bo`, or the second counts as a duplicate.
- **How long is paperwork kept?** The spec doesn't say, so nothing can be deleted.

## What must always hold
1. When my two runs disagree in length, no front gets a back by guesswork.
2. A rescan replaces only the sheets that it names. All my other sheets stay, in their order.
3. A packet is released only when each required document has every page exactly once.
4. I'm asked to rescan only where something is wrong, and doing what I'm asked completes the packet.
5. A piece that the server confirmed is never lost, and analysts get exactly the bytes that I scanned.
6. A released packet never changes.
7. No other branch can see or change my packets, and analysts see them only once they're released.
