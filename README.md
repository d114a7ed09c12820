# freezer-line
This program steers an ice cream plant's batches of mix through pasteurizing, aging and freezing,
many at once, in shared vessels. You give it a plan for the day, and it tells each machine what to
do and waits for the reply. It cleans between allergens, repeats unanswered instructions, and
discards batches that are underheated or overstay.

Each change is saved before it's acted on, so after a shutdown or a crash, the same command carries
on from where things stood. The program also keeps every batch's history, and lists the product that
should be held back. Read "Warnings and limits" before you use it in a plant.

## Trying it
Build the program with `stet build`, which writes tmp/main. In this example you play the machines,
and take one batch from its fill to its pack. Type what follows each `$` or `>`. The other lines are
what the program prints. An instruction is repeated if you leave it for five minutes.

    $ tmp/main check examples/one_batch.json
    The plan is valid: 1 order, 3 vessels.
    $ tmp/main run examples/one_batch.json --state tmp/trial 2> tmp/trial.log
    P1 1 clean
    T1 1 clean
    > P1 1 done
    > T1 1 done
    P1 2 fill B1 vanilla 500
    > P1 2 done
    P1 3 heat B1 80.00 15
    > P1 3 done 0:80 5:80.5 10:81 15:80
    P1 4 transfer B1 T1
    > P1 4 done
    T1 2 age B1 14400
    F1 1 clean
    > F1 1 done
    > T1 2 done
    T1 3 transfer B1 F1
    > T1 3 done
    F1 2 freeze B1 600
    > F1 2 done
    F1 3 pack B1
    > F1 3 done
    $ tmp/main history --state tmp/trial
    lot 1: B1, 500 L of vanilla, packed

Now suppose that the vanilla turns out to contain egg. A plan that says so gets the packed batch
held, until you release it.

    $ tmp/main run examples/one_batch_corrected.json --state tmp/trial 2>> tmp/trial.log
    $ tmp/main holds --state tmp/trial
    lot 1: B1 may contain egg, from vanilla
    $ tmp/main release 1 "relabeled with egg" --state tmp/trial
    Released lot 1.
    $ tmp/main holds --state tmp/trial
    Nothing is held.

To start the example again, remove the folder tmp/trial.

## Running a day
1. Write the day's plan, as "The plan" describes, and check it with `tmp/main check PLAN`.
2. Start `tmp/main run PLAN --state FOLDER`, with its standard output and standard input connected
   to the plant's gateway. It writes instructions to the first, reads the machines' replies from the
   second, and logs to standard error. Use the same state folder every day, since it remembers what
   each vessel has held.
3. At any time, `tmp/main status --state FOLDER` shows where each vessel and order stands.
4. The run ends when every order is finished. Ctrl-C, SIGTERM or SIGHUP stops it sooner, and the
   same command carries on later.
5. Before product leaves, see whether `tmp/main holds --state FOLDER` lists any of it.

A run's exit code says how it ended.

| Exit code | Meaning |
|-|-|
| 0 | Every order was packed, or a signal stopped the run |
| 1 | The link or the record failed, or another controller is using the folder |
| 2 | The plan or the command line is wrong |
| 3 | Every order is finished, but some were discarded |

## Warnings and limits
**The computer mustn't sleep during a run,** since that time wouldn't count against any limit. If a
run starts at a date more than 60 seconds before that of the last save, there's no telling how long
the batches on the line have stood, and they're all discarded.

**Any temperature is believed,** in a reading or in a recipe. A broken probe's 9999 degrees passes,
and so does a recipe that's heated to -80. A reply that comes impossibly soon is believed too, as in
the example, where four hours of aging take no time.

**A vessel with a bad inlet stays in service, and gets its senders taken out.** A transfer that
fails or runs out of time is blamed on its sender, so one bad inlet can stop the whole line.

**Running an older plan again makes its orders again.** A finished order is skipped for as long as
each run's plan lists its id, and is forgotten by the first run that starts with a plan that
doesn't. So an order that finishes under a plan which leaves it out is still skipped if the very
next plan lists its id, even if you meant a new batch.

**A correction needs a new run,** since a run only reads its plan as it starts. Keep the day's
finished orders in the corrected plan. If it leaves them out, going back to the day's plan makes
them again.

**A mix that really changes needs a new recipe name,** since an allergen that a plan adds to a
recipe is taken to have always been in it.

**A release outlasts the correction that it was for.** If you release a lot because a correction was
a mistake, the release still stands if that same correction is removed, and later made in earnest.

**Back up and restore line.json and history.jsonl together.** Both are in the state folder, and any
history that's newer than line.json is taken for an unfinished save, and written over. Even then,
restoring a backup forgets the allergens and the lots since it was made, and uses lot numbers and
instruction numbers again. So mix may enter a vessel that needs a clean, and a machine may ignore an
instruction or repeat an old answer.

**The end of the log can be lost without a word.** At the end of a run, the program waits for the
log to be read. But after a signal, it gives up on a reader that takes nothing for 5 seconds, and
the last line may then be cut short. No later run logs the lost lines, but `holds` and `status` show
where things stand.

**If you wash a vessel by hand, stop its machine's own clean yourself,** if it's still trying. No
machine is told of a wash, and a tank or a freezer gets no new instruction until its next batch has
arrived.

If your state folder was written by an earlier version, also read "Records from earlier versions".

## The plan
A plan is a JSON file that gives the vessels, the recipes, the orders and the time limits.
[examples/day.json](examples/day.json) is a day with three orders. Every field is required.
- **A recipe's heating** is met if the mix stays at `celsius` or above for `hold_seconds`, with
  readings at most `max_gap_seconds` apart.
- **A stage's limit** runs from the instruction that sends a batch into a vessel until the machine
  confirms that it's out again. So allow for filling, waiting and emptying.
- **cleaning_seconds** is how long a batch waits for a clean before it looks for another vessel.
- **retry_seconds** is how often an instruction is repeated until it's done.

### When orders start
**The aging, freezing and cleaning limits decide when an order starts.** Each earlier batch may keep
a freezer for the whole of `freezing_seconds`, and a clean may then take `cleaning_seconds`. An
order waits until, even so, a freezer would be free before its own `aging_seconds` limit ran out.
So more orders overlap if the aging limit is longer, or if the other two are shorter.

That can't promise that no batch runs out of time in its tank. It leaves no time for:
- a later order that ages sooner, and takes the freezer first
- transfers into and out of the tank, or aging that takes longer than the recipe says
- a clean that the batch itself needs, if that takes longer than the aging limit
- a freezer that fails, is late or is taken out of service, or a stop between runs

Raising the freezing or the cleaning limit starts orders later, and so leaves more time for those.

## The machines
An instruction is a line, `VESSEL NUMBER COMMAND`. Each vessel's numbers rise, from run to run.

| Command | `done` means |
|-|-|
| `clean` | The vessel is clean |
| `fill BATCH RECIPE LITERS` | The pasteurizer has its raw mix |
| `heat BATCH CELSIUS SECONDS` | Heating is over. All its readings follow, oldest first, each as `SECOND:CELSIUS`, in whole seconds and with at most two decimal places |
| `age BATCH SECONDS`, `freeze BATCH SECONDS` | The machine has done that for that long |
| `transfer BATCH VESSEL` | This vessel is empty, and the batch is in the other |
| `pack BATCH`, `dump BATCH` | This vessel is empty |

A machine replies `VESSEL NUMBER busy`, `VESSEL NUMBER done` or `VESSEL NUMBER failed WHY`. Lines
may be lost, delayed, repeated or reordered, as long as each machine keeps to these:
- A higher number replaces the instruction that it's working on, and a lower one is ignored.
- The same number is answered again, and not carried out again. The exception is a `clean` or a
  `dump` that failed, which is tried again.

A line of more than 1,000,000 bytes before its newline is logged once, and skipped.

A vessel is blamed when a batch is discarded because its machine reported a failure, its readings
fell short, or time ran out during its fill, heat, age, freeze, transfer or pack. A transfer is
blamed on its sender alone, whichever vessel's limit ran out and however little time it had. Nobody
is blamed for a wait, or for a failed clean or dump.

If a vessel is blamed for two batches in one run, and hasn't passed on or packed one between them,
it's out of service for the rest of that run. Orders and batches with no other vessel wait, under
their usual limits. The next run whose plan lists it brings it back, and cleans it first.

## Lots and holds
A batch gets a lot number when its fill is ordered. Numbers aren't reused, and lots are kept
whatever later plans list. These commands each take `--state FOLDER`.

| Command | What it does |
|-|-|
| `history` | It prints a line for each lot. |
| `lot NUMBER` | It prints that lot's instructions, readings and holds. |
| `holds` | It prints each reason to hold product, and exits 3 if there is one. |
| `release NUMBER NOTE` | It clears that lot's present holds, and keeps your note. |

All four exit 1 for a missing or damaged record, or an unknown lot. `release` also exits 1 during a
run or if the lot isn't held, and 2 for a blank note.

### How allergens are traced
- **Passing on.** A lot carries the allergens that it started with. In each vessel, it picks up what
  earlier lots have carried in since the last confirmed clean, and it carries that into its later
  vessels. It makes no difference whether their recipes always listed the allergen, were corrected
  or have since had it removed.
- **Adding an allergen.** When a plan adds an allergen to a recipe, that's a correction. Each of the
  recipe's lots so far that started without the allergen has carried it from its fill.
- **Removing an allergen.** When a plan lists a recipe without an allergen, that's removed from each
  of the recipe's lots so far that started with it. This changes no vessel and no batch on the line,
  and clears no hold. Listing the allergen again doesn't undo it, and a plan that leaves the recipe
  out removes nothing.

A lot is held for each of these reasons, unless it has been dumped with no pack ordered:
- It carries an allergen that it didn't start with. There's a hold for each recipe that the allergen
  came from.
- It carries an allergen that has been removed from it, and that came from another recipe. There's a
  hold for each such recipe.
- It was discarded after its pack was ordered.

A run logs each new hold. After a release, a different reason holds the lot again.

### What a correction does to the line
- Each vessel that has held the recipe since its last confirmed clean counts as having held the
  allergen, even if plans in between left the recipe out. The log names the vessel, the recipe and
  the allergen. A vessel that a lot has carried the allergen into counts as having held it too.
- The recipe's batches on the line gain the allergen, and go on.
- A batch that lacks the allergen is discarded if its fill or transfer into such a vessel is
  unconfirmed. One that has arrived goes on.
- What a batch carries never stops its own transfer. But its mix still lacks the allergen, so it
  can't enter another vessel that has held it.

## Washing a vessel by hand
Between runs, tell the controller of a vessel that you've washed.

    tmp/main washed VESSEL --state FOLDER

The wash counts as a confirmed clean, for corrections and tracing too, so the next run may give the
vessel any mix. It changes no other vessel, and clears no hold. You can wash a vessel that's already
clean. One that's out of service stays so, and is still cleaned when it comes back.

A clean that was ordered for the vessel is no longer repeated or waited for.

If it can't record the wash, `washed` says why and exits 1. It does so during a run, for a missing
or damaged record, for an unknown vessel, and for one that has a batch. A vessel has its batch until
its machine confirms that it's empty, even if you've emptied it by hand.

## What's proved
`stet prove` checks the proofs, and `stet test --scripts` runs the tests.

The proofs are about the controller's own picture of the line and its lots. Getting the right plans,
replies and times into that picture, and the right words out of it, is only tested.

### The line
These hold for every change to the picture. They're written out in src/rules.stet,
src/allergens.stet, src/places.stet, src/discards.stet and src/blames.stet. Here, "cleaned" means by
a confirmed clean or a recorded wash.
- **Allergens.** Mix only enters a vessel that's empty, and is known to have held no allergen that
  the mix lacks. A vessel's allergens are only cleared when it's cleaned. One that's new or back in
  service has to be cleaned afresh, and so does one whose past recipes aren't known.
- **Washes.** Only a vessel with no batch is washed. It's left empty and free of allergens, gets no
  new instruction number, and stays in or out of service. No other vessel changes.
- **Corrections.** An allergen that a plan adds to a recipe is added to just that recipe's batches,
  and the vessels that have held it since they were last cleaned. No later plan takes it away. So a
  batch that gained one by mistake may still enter an uncleaned vessel that has held it.
- **Carrying.** A batch carries every allergen that it's known to have picked up into its next
  vessel, and leaves it there. That a vessel also gains what a later correction traces to it through
  other lots is only tested.
- **Sizes.** Mix only enters a vessel that the plan says is large enough. A new plan can't make it
  too small while the batch is on its way in.
- **Repeats.** A fill or a transfer only stays ordered, in this run or a later one, while the vessel
  that it pours into is in service, large enough and known to be free of other allergens.
- **Emptying.** A batch keeps its vessel until that vessel's machine confirms its latest
  instruction, and that instruction is to empty it. Such a confirmation always frees the vessel,
  however late it is.
- **Heating.** A batch only passes pasteurizing on readings that show its recipe's whole hold. Such
  readings always pass a batch that's still being heated. The longest unbroken hold that's worked
  out from a set of readings is exact.
- **Steps.** A batch is filled, heated, aged, frozen and packed in that order, and each step needs
  its own confirmation. That a confirmation does lead to the next step is only tested.
- **Orders.** Each of the plan's orders is either waiting, on the line or finished, and never goes
  back. It's only in two vessels during a transfer between them. It's recorded as packed or
  discarded only when its pack or its last dump is confirmed. A finished order is forgotten only by
  a plan that leaves it out.
- **Deadlines.** A batch gets its stage's limit in each vessel, and a clean gets the cleaning limit.
  A batch's deadline in a vessel is never extended, and only a transfer shortens it. When deadlines
  are checked, every overdue batch is marked to be dumped. In a transfer, the receiving vessel's
  dump waits until the sender's is confirmed.
- **Discards.** A batch is marked to be dumped for each of these reasons and no other, and then
  never goes back to work:
  - It's overdue, its readings fall short, or its machine says that its present step failed.
  - A run starts at a date more than 60 seconds before that of the last save.
  - The vessel that it's on its way into has been taken out of service, or turns out to have held an
    allergen that the mix lacks.
- **Blame.** A vessel is blamed just as "The machines" says, and its second blame in a row takes it
  out of service. Only taking up a plan brings it back, and that clears every vessel's blames.

### Lots and holds
These are written out in src/trails.stet and src/holds.stet. They take the history's word for which
vessels a lot went through, which lots it followed there with no clean between, what plans have
added and removed, and whether its pack or its dump was ordered. **That the history has those right,
and that `holds` lists every lot that it should, is only tested.**
- Allergens are passed on just as "How allergens are traced" says, however long the chain and
  however late the correction. They reach no other lot.
- A correction reaches every lot that it should. A removal reaches just the lots that it should, and
  is never undone.
- Nothing that's added to the history removes a lot, changes what it started with or takes away
  anything that it carries.
- A clean or a wash changes no reason to hold a lot.
- Once a lot's pack is ordered, each reason to hold it stands until that lot is released for that
  reason.

### Running the line
- No more than 1,000,000 bytes of a reply are kept, and no longer reply is handed on to be read.
- When replies come, the clock is read and deadlines are checked before any is acted on.
- The code that steers the line calls none of the prints or log writes that wait for their reader.
- After each wait, the controller checks for a stop signal before it schedules anything.
- Instructions are only taken from a picture that has been saved, and only if a check after that
  save has found no stop signal.
- Every command writes the history before it saves the record that takes it in, and a wash is saved
  in one step.
- Batches in the queue for a vessel are ranked by deadline, and for a freezer those that have
  finished aging come first. That each is queued, and served in that order, is only tested.

## What's checked at run time
A record is refused when it's read if it has an order in two places, or a transfer whose ends don't
agree. Its history is refused if it's cut short, numbers a lot out of turn, or has other batches on
the line. Names, sizes and times are checked as a plan, a record or a reply is read.

## What's only tested
These things are tested, and aren't proved:
- Reading plans and replies, skipping the whole of a line that's too long, the words and numbers in
  each instruction, and that the log has each line once, whole and in order.
- Keeping time, within a run and between runs, comparing the right dates at startup, and waking for
  a deadline.
- Starting each order with the plan's recipe and size, deciding when, and choosing its vessels.
- That every order is finished in the end, and that a dead machine holds up only the orders that
  need it.
- Repeating instructions, writing out just the saved picture's, and exiting on a signal.
- That a record reads back as it was saved, and survives a crash or a power cut.
- That the history has each lot, instruction, clean, correction and removal once, agrees with the
  line after a crash, and has a lot's passing readings before it's sent on.
- Telling the line what was traced, taking up a record from an earlier version, and what `history`,
  `lot`, `holds` and `release` print.
- That `washed` refuses just what it should, and that after a crash or a power cut a wash counts for
  both the line and tracing, or for neither.
- That a run copies its picture of the line just once for each save, and that a reply which changes
  nothing costs no save. The tests count the bytes that are allocated, and not the time.
- That 20,000 lots don't slow a reply, and that this page's example runs as shown.

The tests run the real program against a simulated plant, with a bad link, failing machines, crashes
and power cuts. The plant checks each instruction against the recipe and what its vessels hold. A
referee checks, to within a second, that each dump and each repeat comes on time, and until the
first restart, that each dump has a reason. It makes neither check on a day when the disk may fail.
The scheduler is also run in generated plants whose machines die for good, and in others whose
machines are slow but never late. Generated runs that change recipes, release lots and wash vessels,
and generated days whose machines fail, are each compared with a model. For the former, that
includes every hold.

Nothing checks that real machines keep to the rules under "The machines".

## Records from earlier versions
A state folder from any earlier version still opens, and its next run brings it up to date. There
are four older forms, and each also lacks what the later ones do.
- **A record from before past recipes** doesn't say which recipes its vessels have held, so each
  vessel is cleaned once before it takes another batch.
- **A record from before lots** has no history. It has no lots, and shows no holds, until its next
  run or wash, which logs any that it finds. It doesn't say what a batch started with, or which
  vessels it came through.
- **A record from before listed holds** is from when only corrections were traced. It shows its
  other holds at once, and its next run logs them.
- **A record from before removals** only shows that an allergen was removed from a recipe if a lot
  of that recipe then started without it. For any other removal, run a plan that lists the recipe
  without the allergen.

**Tracing such a record can miss an exposure.** Only what it shows is traced, and its batches aren't
held for what it leaves out.
