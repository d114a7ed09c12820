# freezer-line
Steers many batches of ice cream mix at once through pasteurizing, aging and freezing in shared
vessels. It cleans between allergens, repeats unanswered instructions, and discards batches that
are underheated or overstay. Each change is saved before it's acted on, so after a shutdown or a
crash, the same command carries on from where things stood.

## Running it
Build it with `stet build`, which writes tmp/main.

    tmp/main check examples/day.json
    tmp/main run examples/day.json --state data
    tmp/main status --state data

`run` writes instructions to standard output, reads the machines' replies from standard input, and
logs to standard error. Connect the first two to the plant's gateway, and send the log somewhere
that won't block, such as a file. Ctrl-C, SIGTERM or SIGHUP stops it. Use the same state folder
every day, since it remembers what each vessel has held.

To play the machines yourself, type these lines. The last one gets batch B1 dumped.

    P1 1 done
    T2 1 done
    P1 2 done
    P1 3 done 0:80 5:79.5 10:80

| Exit code | Meaning |
|-|-|
| 0 | Every order was packed, or a signal stopped the run |
| 1 | The link or the record failed, or another controller is using the folder |
| 2 | The plan or the command line is wrong |
| 3 | Every order is finished, but some were discarded |

## The plan
See [examples/day.json](examples/day.json). Every field is required.
- **heating:** the mix must stay at `celsius` or above for `hold_seconds`, with readings at most
  `max_gap_seconds` apart.
- **A stage's limit** runs from the instruction that sends a batch into a vessel until the machine
  confirms that it's out again. So allow for filling, waiting and emptying.
- **cleaning_seconds** is how long a batch waits for a clean before it looks for another vessel.
- **retry_seconds** is how often an instruction is repeated until it's done.

## The machines
An instruction is a line, `VESSEL NUMBER COMMAND`. Each vessel's numbers rise, from run to run.

| Command | `done` means |
|-|-|
| `clean` | The vessel is clean |
| `fill BATCH RECIPE LITERS` | The pasteurizer has its raw mix |
| `heat BATCH CELSIUS SECONDS` | Heating is over. All its readings follow, oldest first, each as `SECOND:CELSIUS`, in whole seconds and with at most two decimal places |
| `age BATCH SECONDS`, `freeze BATCH SECONDS` | The machine has done that for that long |
| `transfer BATCH VESSEL` | This vessel is empty, and the batch is in the other |
| `pack BATCH`, `dump BATCH` | This vessel is empty |

A machine replies `VESSEL NUMBER busy`, `VESSEL NUMBER done` or `VESSEL NUMBER failed WHY`. Lines
may be lost, delayed, repeated or reordered, as long as each machine keeps to these:
- A higher number replaces the instruction that it's working on, and a lower one is ignored.
- The same number is answered again, and not carried out again. The exception is a `clean` or a
  `dump` that failed, which is tried again.

## What's proved
These hold for every change that the controller makes to its picture of the line:
- Mix only enters a vessel that's empty, is large enough, and is known to have held no allergen
  that the mix lacks. Only a confirmed clean clears a vessel's allergens.
- A batch keeps its vessel until that vessel's machine confirms its latest instruction, and that
  instruction is to empty it. Such a confirmation always frees the vessel, however late it is.
- A batch is only released from pasteurizing by readings that show its recipe's whole hold, and
  such readings do release a batch that's being heated.
- When deadlines are checked, every overdue batch is marked to be dumped, apart from the receiving
  end of a transfer, which waits for the sender. A vessel that's dumping never goes back to work on
  that batch.

The rest is only tested: reading plans and replies, turning that picture into instructions, checking
deadlines on time, dumping the receiving end of a transfer, scheduling, retries, shutting down, and
saving and resuming without making an order twice. The tests run the real program against a
simulated plant, with a bad link, failing machines, crashes and power cuts. That a vessel was
expecting a batch when its transfer is confirmed is checked at run time.
