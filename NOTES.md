# Notes

## Open questions
- **Should a correction to a recipe's allergens reach the vessels that have already held it?** A
  vessel remembers the list that its batch was started with. So if peanut was missing from a recipe
  and is added later, the next mix may go into those vessels with no clean. We could clean every
  vessel whenever a recipe gains an allergen. Until then, leave them out of the plan for one run.
- **Should a machine that keeps failing be given more batches?** It is, so long as it confirms its
  dumps, and a broken heater can cost most of a day's orders. We could take a vessel out of service
  after some number of failures in a row.
- **Should the batches be discarded when we can't tell how long they've stood?** If the date has
  gone back between runs, or the computer sleeps during one, that time isn't counted, so a batch
  can overstay and still be packed. Only the first of those is logged.
- **Should an order's id be remembered for good?** It's forgotten once a plan leaves it out, so that
  the record doesn't grow. Running an older plan again then makes its orders again.
- **Is there a longest reply?** None is set, since a heating may have any number of readings. So a
  gateway that never ends its line can use up the memory.
- **Does a dip in temperature spoil a batch for good?** We take it that a dip starts the hold again,
  so a batch passes if its readings show one whole, unbroken hold.
- **Should a shutdown wait for the batches on the line?** Aging takes hours, so we take it that it
  shouldn't. The machines finish the instruction that they have, and nothing is discarded until the
  next run.
- **Should a discarded order be made again?** We leave that to the operator, who gives it a new id.
- **Should a batch be discarded if the vessel that it's on its way into is taken out of the plan?**
  Its fill or transfer may not have begun, and sending that again could pump mix into a vessel
  that's open or dirty. So we discard it, even if it had in fact arrived. We could refuse such a
  plan instead, which loses no mix, but then a broken vessel couldn't be taken out.

## Rules that must always hold
1. No mix enters a vessel that has held an allergen which the mix doesn't contain, unless the vessel
   has been cleaned since.
2. A batch keeps its vessel until the machine confirms that it's empty, and nothing else enters
   before then, however late that reply comes.
3. Mix whose readings fall short of its recipe's heating never moves on to aging.
4. No vessel is given more than it holds.
5. A batch that overstays a limit is discarded, and an unanswered instruction is sent again.
6. After a shutdown begins, nothing new starts.
7. A stop, a crash or a power cut loses track of no batch and no allergen, and makes no order twice.

## Other rules
- A vessel that's new to the record, or back in service, is cleaned before its first use. A clean
  that was ordered before it came back doesn't count.
- Orders start in the plan's order, but one that can't start may be passed by one that can. One
  that has no working vessel for some stage holds up no other.
- An order starts only when a tank is ready for it, and the working freezers look able to take it
  before it would overstay. A vessel isn't working while its clean is overdue, or while its batch is
  being dumped from it or from its sender.
- Batches on the line get vessels before new orders do, earliest deadline first. For a freezer, a
  batch that has finished aging goes before one that hasn't.
- A batch gets the smallest vessel that can take it now, or else one that's being cleaned, or else
  one is cleaned for it. An order is never split.
- A batch is discarded if its machine reports a failure. The vessel stays in service once it has
  confirmed the dump.
- A reply that comes at or after a deadline doesn't save the batch, even if it confirms packing. So
  anything that was packed from a discarded batch should be held back.
- During a transfer, the earlier of the two vessels' deadlines applies, and the log names that
  vessel's stage if it's missed.
- If a transfer is cut short, both vessels are dumped, and the receiver only after the sender has
  confirmed. Both count as having held the batch's allergens.
- Only heating is checked against readings. The machines are trusted to time aging and freezing.
- Time between runs counts against the limits. Setting the date during a run doesn't, unless the run
  crashes within a minute of that.
- The record shows what a machine is to do, which at a shutdown may not have been sent yet. Its
  limit runs all the same, so an order can be discarded whose fill was never sent.
- An instruction that was already queued for the link when a signal comes may still be written.
- A run won't start on a record that's damaged, as it is if it has an order in two places.
- The line carries on if its log isn't read. Up to 100,000 lines wait, and the log says how many
  more were dropped. A crash loses those that are waiting.
- A run stops if the link closes or the record can't be saved.
- A run ends by itself once every order is finished. It waits for a dump forever, and for a clean
  that no order needs only until that's overdue.
- The plan may change between runs. A batch on the line keeps its recipe and its current deadline,
  and overstays if no vessel is left that fits it. No vessel may change its stage, or become too
  small for a batch that's still on its way in.
- A vessel that the plan leaves out takes nothing new, and a batch that's on its way in is
  discarded. Its machine is still told to see out a batch that has arrived, a dump or a clean.
- An order's id stands for one batch. A finished one is skipped for as long as each run's plan lists
  it, and is then forgotten. A plan that gives that id another recipe or size is refused.
