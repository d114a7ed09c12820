# Notes

## Open questions
None.

## Rules that must always hold
A recorded wash counts as a confirmed clean, here and below.
1. No mix enters a vessel that has held an allergen which the mix doesn't contain, counting
   corrections and what earlier lots carried in, unless the vessel has been cleaned since.
2. A batch keeps its vessel until the machine confirms that it's empty, and nothing else enters
   before then, however late that reply comes, and even if the vessel is out of service.
3. Mix only moves on to aging once readings that meet its recipe's heating are kept in its history,
   or a record from before lots had already passed it.
4. No vessel is given more than it holds, and one that's out of service takes no new batch.
5. A batch that overstays a limit is discarded, and an unanswered instruction is sent again.
6. After a shutdown begins, nothing new starts.
7. A stop, a crash or a power cut loses no batch, allergen or lot, makes no order or lot twice, and
   never leaves the history disagreeing with the line. So a wash counts for both or for neither.
8. Any lot that may have been packed with an allergen that it didn't start with, or with another
   recipe's that a plan has since removed from its own, is listed until it's released for that.
9. A wash changes no other vessel, and clears no hold.
10. No line of the log is written twice.

## Other rules
These are the ones that neither SPEC.md nor README.md gives.

### Scheduling
- Orders start in the plan's order, but one that can't start may be passed by one that can. Fills
  that are ordered together get their lot numbers in that order too.
- An order starts only when a tank is ready for it and each stage has a working vessel that's large
  enough. One that has none holds up no other. A vessel isn't working while its clean is overdue, or
  while its batch is being dumped from it or from its sender. README.md's "When orders start" counts
  only such freezers, and no batch that's being dumped.
- Batches on the line get vessels before new orders do. Each gets the smallest vessel that can take
  it now, or else one that's being cleaned, or else one is cleaned for it. An order is never split.

### Discards
- A dip in temperature starts the hold again, so a batch passes if its readings show one whole,
  unbroken hold. The machines are trusted to time aging and freezing.
- A reply that comes at or after a deadline doesn't save the batch, even if it confirms packing.
  Such a lot is held as soon as its dump is ordered, since the dump may never be confirmed.
- During a transfer, the earlier of the two vessels' deadlines applies, and the log names that
  vessel's stage if it's missed. If a transfer is cut short, both vessels are dumped, and both count
  as having held the batch's allergens.

### Stopping and starting
- A run stops if the link closes or the record can't be saved. Otherwise it waits forever for a
  dump, or for an order whose vessels are out of service, and waits for a clean that no order needs
  until that's overdue.
- A shutdown doesn't wait for the batches on the line. The machines finish the instruction that they
  have, and nothing is discarded until the next run. An instruction that was already queued for the
  link may still be written, and one that's on record may not have been. Its limit runs all the
  same, so an order can be discarded whose fill was never sent.
- Time between runs counts against the limits, from the date that `status` shows, which only a run
  sets. A limit that ran out meanwhile is blamed in the run that finds it. If the date has gone back
  by up to 60 seconds, that time counts as none. Setting the date during a run doesn't count, unless
  the run crashes within a minute of that.
- A run won't start if only the history is left of its record. `status` doesn't read the history.
- The line carries on if its log isn't read. Up to 100,000 lines wait, and the log says how many
  more were dropped. A crash loses those that are waiting. A run keeps its state folder locked until
  it has finished with the log.

### Changing the plan
- A batch on the line keeps its current deadline, and its recipe apart from added allergens. It
  overstays if no vessel is left that fits it.
- A plan is refused if it changes a vessel's stage, or makes one too small for a batch that's still
  on its way in.
- A vessel that the plan leaves out is out of service. A batch that's on its way in is discarded,
  even if it had in fact arrived. Its machine is still told to see out a batch whose arrival was
  confirmed, a dump or a clean. A clean that was ordered before it comes back doesn't count.
- An order's id stands for one batch, so a discarded order needs a new id to be made again. A plan
  that gives a remembered id another recipe or size is refused.

### Lots and washes
- A lot's times are the computer's dates, in UTC. An instruction is ordered when it's recorded. One
  that failed, or was replaced before its reply came, shows as not confirmed, and readings that came
  too late to be judged aren't kept.
- A lot that's on the line can be held and released, even while it's being dumped.
- If the disk fails at the very last step of its save, a wash exits 1 though it may have been
  recorded. It's safe to record it again.

### Records from earlier versions
- In a record from before past recipes, a clean that's under way counts as the vessel's one clean.
  So that a fill or a transfer that's under way can go on, it's taken that no correction applies to
  what its vessel held before.
- In a record from before lots, the batches are numbered by their ids as text, so B10 is before B2.
- Such a record's batch is taken to have started with the allergens that the record gives it. So is
  a recipe that a vessel remembers, apart from any that a later mix there lacks, which can only have
  been corrections. Either is taken to have come through each vessel of an earlier stage that
  remembers that recipe, after the recipes that the vessel first held before it.
