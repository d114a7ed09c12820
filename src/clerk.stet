// Watches the line, and enters what happens to each batch in the history.
import ./journals { Journal }
import ./lines { Line }
import ./lots { Event, Found, Start }
import ./plans { Plan }
import ./protocol { Reply }
import ./vessels { Batch }

// Gives lots to the batches of a record that was saved before lots were kept.
pub fn adopt(edit journal: Journal, line: Line) {
  for start in unnumbered(journal, line).sorted_by(each => each.order.id) {
    vessel = line.vessels[start.vessel]
    batch = vessel.batch() else panic("that's where the batch was found")
    begin(edit journal, Start { ..start, found: Found { stage: vessel.stage, step: batch.step } })
  }
}

// Enters what has been ordered since the last call.
pub fn note_orders(edit journal: Journal, line: Line, plan: Plan) {
  starts = unnumbered(journal, line).sorted_by(start => {
    plan.orders.position(start.order.id) else panic("only the plan's orders are started")
  })

  for start in starts { begin(edit journal, start) }
}

// Enters what a reply confirms. `line` has yet to handle it, and its orders have been noted.
pub fn note_reply(edit journal: Journal, line: Line, reply: Reply) {
  if not line.is_current(reply) or reply.answer is not :done(_) { return }
  batch = line.vessels[reply.vessel].batch() else return
  match batch.step {
    :packing => note(edit journal, batch, :finished(:packed))
    :dumping(reason, none) => note(edit journal, batch, :finished(:discarded(reason)))
    else => {}
  }
}

// The batches that have no lot yet. One that's in two vessels is found in its sender.
fn unnumbered(journal: Journal, line: Line) -> List<Start> {
  line.vessels.filter_map((name, vessel) => {
    batch = try vessel.batch()
    if batch.step is :receiving(_) or journal.history.on_line.has(batch.order.id) { return none }
    Start { order: batch.order, vessel: name }
  })
}

fn begin(edit journal: Journal, take start: Start) {
  journal.add(:started(journal.history.lots.size + 1, start))
}

fn note(edit journal: Journal, batch: Batch, take event: Event) {
  journal.add(:lot(journal.history.on_line[batch.order.id], event))
}
