# Notes

## Open questions
None.

## Rules that must always hold
1. No mix enters a vessel that has held an allergen which the mix doesn't contain, counting
   corrections and what earlier lots carried in, unless the vessel has been cleaned since. Here and
   below, a recorded wash counts as a confirmed clean.
2. A batch keeps its vessel until the machine confirms that it's empty, and nothing else enters
   before then, however late that reply comes.
3. Mix whose readings fall short of its recipe's heating never moves on to aging.
4. No vessel is given more than it holds.
5. A batch that overstays a limit is discarded, and an unanswered instruction is sent again.
6. After a shutdown begins, nothing new starts.
7. A stop, a crash or a power cut loses track of no batch and no allergen, and makes no order twice.
8. A vessel that's out of service takes no new batch, and still keeps its own until it's confirmed
   empty.
9. Any lot that may have been packed with an allergen that it didn't start with, or with another
   recipe's that a plan has since removed from its own, is listed until it's released for that.
10. No stop, crash or power cut loses or doubles a lot, or leaves the history disagreeing with the
    line.
11. No lot is sent on to aging before its passing readings are kept, unless an older record had
    passed it.
12. A wash changes no other vessel, and clears no hold.
13. After a crash or a power cut, a wash counts for both the line and tracing, or for neither.
14. No line of the log is written twice.

## Other rules
- A vessel that's new to the record, or back in service, is cleaned before its first use. A clean
  that was ordered, or a wash that was recorded, before it came back doesn't count.
- An older record doesn't say which recipes its vessels have held, so each is cleaned once before it
  takes another batch. A clean that's under way counts. So that a fill or a transfer that's under
  way can go on, it's taken that no correction applies to what its vessel held before.
- Orders start in the plan's order, but one that can't start may be passed by one that can. One
  that has no working vessel for some stage holds up no other.
- An order starts only when a tank is ready for it, and README.md's "When orders start" allows it.
  That only counts working freezers that are large enough, and no batch that's being dumped. A
  vessel isn't working while its clean is overdue, or while its batch is being dumped from it or
  from its sender.
- Batches on the line get vessels before new orders do, earliest deadline first. For a freezer, a
  batch that has finished aging goes before one that hasn't.
- A batch gets the smallest vessel that can take it now, or else one that's being cleaned, or else
  one is cleaned for it. An order is never split.
- A batch is discarded if its machine reports a failure. Nobody is blamed for a failed clean or
  dump.
- A transfer that runs out of time is blamed on its sender, however little time it had.
- A limit that ran out between runs is blamed in the run that finds it.
- A dip in temperature starts the hold again, so a batch passes if its readings show one whole,
  unbroken hold.
- A discarded order isn't made again, unless the operator gives it a new id.
- A reply that comes at or after a deadline doesn't save the batch, even if it confirms packing. Such a
  lot is held as soon as its dump is ordered, since the dump may never be confirmed.
- During a transfer, the earlier of the two vessels' deadlines applies, and the log names that
  vessel's stage if it's missed.
- If a transfer is cut short, both vessels are dumped, and the receiver only after the sender has
  confirmed. Both count as having held the batch's allergens.
- Only heating is checked against readings. The machines are trusted to time aging and freezing.
- Time between runs counts against the limits. Setting the date during a run doesn't, unless the run
  crashes within a minute of that. If the date has gone back by up to 60 seconds since the last
  save, the time between runs counts as none.
- A shutdown doesn't wait for the batches on the line. The machines finish the instruction that they
  have, and nothing is discarded until the next run.
- The record shows what a machine is to do, which at a shutdown may not have been sent yet. Its
  limit runs all the same, so an order can be discarded whose fill was never sent.
- An instruction that was already queued for the link when a signal comes may still be written.
- A run won't start on a record that's damaged, as it is if it has an order in two places, if its
  history is cut short or has other lots on the line, or if only its history is left. `status`
  doesn't read the history.
- The line carries on if its log isn't read. Up to 100,000 lines wait, and the log says how many
  more were dropped. A crash loses those that are waiting. A run keeps its state folder locked until
  it has finished with the log.
- A run stops if the link closes or the record can't be saved.
- A run ends by itself once every order is finished. It waits forever for a dump, or for an order
  whose vessels are out of service. It waits for a clean that no order needs until that's overdue.
- The plan may change between runs. A batch on the line keeps its current deadline, and its recipe
  apart from added allergens. It overstays if no vessel is left that fits it. No vessel may change
  its stage, or become too small for a batch that's still on its way in.
- A vessel that the plan leaves out takes nothing new, and a batch that's on its way in is
  discarded, even if it had in fact arrived. Its machine is still told to see out a batch whose
  arrival was confirmed, a dump or a clean.
- An order's id stands for one batch. A finished one is skipped for as long as each run's plan lists
  it, and is then forgotten. A plan that gives that id another recipe or size is refused.
- Fills that are ordered together get their lot numbers in the plan's order.
- A lot's times are the computer's dates, in UTC. An instruction is ordered when it's recorded. One
  that failed, or was replaced before its reply came, shows as not confirmed, and readings that came
  too late to be judged aren't kept.
- A correction reaches the lots that have started by then. One that starts after a later plan has
  removed the allergen doesn't carry it, until a plan lists it again.
- A lot still passes on an allergen that has been removed from its recipe, so a later lot can be
  held for it, from that recipe.
- A record from when only corrections were traced shows its other holds at once, and its next run
  logs them.
- A lot that's on the line can be held and released, even while it's being dumped.
- A wash is refused for a vessel that the record shows a batch in, even one that's being dumped. A
  vessel that was emptied by hand still waits for its machine to confirm the dump.
- No machine is told of a wash, so it's for the operator to stop a machine's own clean. A tank or a
  freezer gets no new instruction until its next batch has arrived.
- A wash leaves the date that `status` shows, from which the next run counts the time between runs.
- If the disk fails at the very last step of its save, a wash exits 1 though it may have been
  recorded. It's safe to record it again.
- An older record has no lots until its next run or wash, which logs any holds that it finds. Ids
  are then ordered as text, so B10 is before B2.
- An older record's batch is taken to have started with the allergens that the record gives it. So
  is a recipe that a vessel remembers, apart from any that a later mix there lacks, which can only
  have been corrections.
- An older record's batch, or a recipe that one of its vessels remembers, is taken to have come
  through each vessel of an earlier stage that remembers that recipe, after the recipes that the
  vessel first held before it.
