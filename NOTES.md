# Notes

## Open questions
- **Does a dip in temperature spoil a batch for good?** We take it that a dip starts the hold again,
  so a batch passes if its readings show one whole, unbroken hold.
- **Should a shutdown wait for the batches on the line?** Aging takes hours, so we take it that it
  shouldn't. The machines finish the instruction that they have, and nothing is discarded until the
  next run.
- **Should a discarded order be made again?** We leave that to the operator, who gives it a new id.

## Rules that must always hold
1. No mix enters a vessel that has held an allergen which the mix doesn't contain, unless the vessel
   has been cleaned since.
2. A batch keeps its vessel until the machine confirms that it's empty, and nothing else enters
   before then, however late that reply comes.
3. Mix whose readings fall short of its recipe's heating never moves on to aging.
4. No vessel is given more than it holds.
5. A batch that overstays a limit is discarded, and an unanswered instruction is sent again.
6. After a shutdown begins, nothing new starts.
7. A stop, a crash or a power cut loses track of no batch and no allergen, and makes no order twice.
