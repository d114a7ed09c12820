# Reviews

## 2027-01-06, of fa745aa
Three bugs, all seen in the built program. The plans below have P1, T1 and F1 of 600 L, and orders of
500 L. The machines confirm each instruction unless a step says otherwise.

### 1. A released lot is then packed through an uncleaned peanut freezer, and isn't held
1. Run B1 of nutty (milk, peanut) and B2 of vanilla (milk). Leave B2's `heat` unanswered, and stop
   once B1 is packed. `status` shows `F1: empty, has held milk and peanut`.
2. Add peanut to vanilla by mistake. Run, answer nothing, and stop. `holds` prints
   `lot 2: B2 may contain peanut, from vanilla`.
3. `release 2 "typo in the plan"`. That's right, since B2 has touched no peanut.
4. Run the first plan again, to its end.

**Right:** F1 is cleaned first, or lot 2 is held again. It meets nutty's peanut only after the
release, and README.md says "After a release, a different reason holds the lot again" (see also
NOTES.md's rule 9). It is held again, `from nutty`, if nutty's peanut was a correction and not listed
from the start.

**Seen:** `T1 6 transfer B2 F1`, `F1 4 freeze B2 …` and `F1 5 pack B2`, with no clean. `holds` prints
`Nothing is held.` and exits 0, for vanilla that may now really contain peanut.

### 2. A signal loses the log's waiting lines without saying so
Pack 2,000 lots of one recipe. Add peanut to it, and run a plan with one new order, with standard
error on a pipe that isn't being read. Send SIGTERM after 1 s, and read the pipe 15 s later.

**Right:** all 2,000 holds are logged, or something says that lines were lost. README.md says that a
run logs each new hold. NOTES.md says that up to 100,000 lines wait, that the log counts any that
are dropped, and names only a crash as losing them.

**Seen:** exit 0. The log has 989 holds, and ends with `lot 990: B990 may contain peanut, fr`. The
next run logs none of the other 1,011. `holds` does list them all.

### 3. The log tears a line and repeats others when a run ends ahead of its reader
Take the same 2,000 lots and correction, in a plan with no orders. Send no signal, and start reading
the pipe after 1 s.

**Right:** 2,000 whole lines for the holds, each once.

**Seen:** 2,989, since 989 of them come twice. Ending the run by a signal and reading 1 s later does
the same, and showed the torn line:
`lot 990: B990 may contain peanut, fr2027-01-06T16:34:39.177Z P1: has held v, …`. A reader that
doesn't pause is affected too: 20,000 new holds made a log of 32,803 lines.

### For the owner to decide
These are named gaps, or could be deliberate. Each was tried, and could hurt a user.
- **Restoring a backup forgets the allergens since, with no warning.** Back up both files, pack a
  peanut batch, restore both and run vanilla: it goes through all three vessels with no clean, and
  nothing is held. Lot 2 and the instruction numbers are used again too, so a real machine would
  ignore them or repeat an old answer. README.md says how to restore, but none of this.
- **Restoring line.json alone** takes a held lot off `holds`, and the next `washed` erases the lot for
  good. README.md warns of it, but the program doesn't.
- **A wash doesn't stop a machine's clean.** After `T1 1 failed no water` and `washed T1`, the run
  sends `P1 4 transfer B1 T1` while `clean` is still the last thing that T1 was told.
- **A vessel whose dump keeps failing can't be freed by hand.** `washed` refuses it.
- **An older record can hide a hold.** A swirl that was corrected to peanut while on the line, under
  the older program, is packed and never held. And until the first run or wash, `holds` prints
  `Nothing is held.` even where the record does show an exposure.
- **A reused id can be skipped after a plan has left it out.** Stop with B1 aging, let it finish
  under a plan that lists only C1, and then run a plan with a new B1 of the same recipe and size.
  Nothing is made, and the run exits 0. README.md says that a finished id is forgotten as soon as a
  plan leaves it out.
- **Any temperature is believed.** Readings of `0:9999 1:9999`, as from a broken probe, pass. `check`
  accepts a recipe that's heated to -80 C.

### What else was tried, and held
- 183 random series of 12 runs (2,117 lots), with corrections, removals, washes, releases, failing and
  silent machines, and vessels leaving the plan. A separate model agreed on every fill, transfer,
  refused wash and hold. Like the program, it traced only corrections, so it couldn't see bug 1.
- Empty plans, repeated keys, limits up to 2^63 - 1, odd names and readings, and a 996 KB reply.
- A transfer that timed out and a late dump, a date set back, and the program piped into itself.
- Each state file cut short, missing or linked, a history replaced during a run, and 30 washes at once.
- Records written by the program from before lots were kept, with and without a wash first.
- A day of 2,000 orders took 19 s. Correcting 50 recipes over 20,000 lots took 1.5 s and 472 MB.

Power cuts and a failing disk were tried only through src/washes.tests, and a sleeping computer not
at all.

## 2027-01-07, of 36d35b6
One new bug, seen in the built program. The code hasn't changed since the review above, so its three
bugs still stand.

### 1. Good batches are dumped when packing takes longer than the cleaning limit
The plan has P1, T1 to T4 and F1 of 600 L, and eight orders of 500 L. Their one recipe has a hold of
1 s, ages for 10 s and freezes for 2 s. The limits are 600 s for pasteurizing, 20 for aging, 12 for
freezing and 1 for cleaning. Each `pack` takes 6 s, well within the freezing limit. The machines take
just the recipe's time to heat, age and freeze, and do all else at once.

**Right:** all eight are packed, as they are with T1 as the only tank. No machine fails or is late,
and the freezing limit allows for emptying, as README.md asks. NOTES.md says that an order starts
only when the freezers look able to take it before it would overstay. Here a freezer may keep each
batch for 12 s, and does for 8 s, so it can't take a third within the 10 s that an aged batch has.

**Seen:** B1 to B4 all start. B3, B4 and later B7 are `discarded, because it ran out of time in
aging`, and the run exits 3. So adding tanks loses product. Nothing is lost with a cleaning limit of
7 s, though no freezer is cleaned between these batches, and README.md doesn't say that this limit
decides when orders start.

It happens at a plant's own pace too. With 8 tanks, 4 h of aging in a limit of 8 h, and a 10 min
freeze and a 40 min pack in a limit of 1 h, 2 of 20 batches were dumped. Fills and transfers took
5 min, and cleans 10 min in a limit of 15. With 2 tanks, none was dumped.

### For the owner to decide
These are named gaps, or could be deliberate. Each was tried, and could hurt a user.
- **Taking a mistaken allergen out of a recipe holds nothing.** List peanut for vanilla by mistake
  from the start, and run it after nutty. It goes through all three vessels with no clean. Remove the
  peanut, and `holds` prints `Nothing is held.` for vanilla that may really contain it.
- **A release outlasts the correction that it was for.** Add peanut to a packed lot's recipe by
  mistake, release the lot as a typo, and remove the peanut. If a later plan adds it in earnest, the
  lot isn't held again.
- **A correction made during a run isn't noticed.** Add peanut to B1's recipe in the plan's file as
  B1 is filled. Vanilla follows it with no clean, and `holds` lists neither, even after that run has
  ended. README.md doesn't say that a correction needs a new run.
- **A plan that only corrects a recipe gets the day made twice.** If it lists no orders, the finished
  ids are forgotten, and going back to the day's plan packs B1 again, with no warning.
- **One bad inlet stops the whole line.** With P1, P2, T1 of 500 L and T2 of 600 L, fail each transfer
  into T1. Four batches are dumped, both pasteurizers go out of service, and the run waits with two
  orders left. T1 stays in service. A bad freezer does the same to both tanks.
- **One stuck pump can dump every order.** P1, of 500 L, answers each transfer with `busy`, but does
  dump. Nobody is blamed, so all eight orders go to it and are dumped, while P2, of 600 L, stands idle.
- **A sleep sends overdue mix on.** In the simulator, move the date on 24 h while B1 is heating, as a
  sleep would. B1 goes on to aging despite its 90 min limit. README.md warns of it, but the log doesn't.
- **A reply that comes impossibly soon is believed.** Readings of an 1,800 s hold pass 1 ms after
  `heat` was ordered, and `age B1 14400` is taken as done as quickly. The lot is packed and not held.

### What else was tried, and held
- 200 days of 25 orders, cut into 10,908 runs by SIGKILL, SIGTERM and writes that failed part of the
  way through. Lines were lost, repeated and reordered, machines failed, recipes were corrected and
  vessels washed. The machines tracked what they really held. No batch entered a full vessel, aged
  underheated or was made twice, `holds` missed no exposure, and `lot` had each instruction once.
- 500 random plants with mixed sizes and recipes, tight aging limits and slow cleans, where filling,
  transfers and packing took no time. Nothing was dumped. These days, and the one at a plant's pace
  above, were sped up by moving the record's date back between runs.
- Instructions, the log or both on a stalled pipe, socket or terminal, and closed or full streams.
- `holds`, `lot` and `washed` over and over during a run of 600 orders, and odd notes and lot numbers.
- 249,000 readings in one reply, readings with exponents or 900,000 digits, and huge limits across a
  restart.

Power cuts and older records weren't tried again. README.md's "What's proved" wasn't checked again.
