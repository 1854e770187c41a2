// Steps going on to pieces.
part of workshop

// The piece is ordered and matches the approved design, whose next step has this name.
spec fn Workshop.can_work(self, ticket: Ticket, step_name: Str) -> Bool {
  (done, approved) = (@done(ticket), @approved_steps(ticket.part, ticket.size))
  ticket.number <= @ordered(ticket.size)
    and agree(done, approved, done.size)
    and done.size < approved.size
    and approved[done.size].name == step_name
}

// The piece has gained the next approved step, and nothing else.
spec fn has_advanced(ticket: Ticket, was: Workshop, now: Workshop) -> Bool {
  done = was.done(ticket)
  was.approved_steps(ticket.part, ticket.size).get(done.size) is some(next)
    and now.done(ticket) == done + [next]
}

// Records a step on each piece of the batch, and returns the materials that this takes.
pub fn Workshop.work(edit self, batch: Batch, step_name: Str) -> Totals {
  claim changes_only(batch, old self, self)
  claim (fails Refusal) == any ticket: Ticket {
    batch.has(ticket) and not (old self).can_work(ticket, step_name)
  }

  claim (fails Refusal) or every ticket: Ticket {
    if batch.has(ticket) { has_advanced(ticket, old self, self) }
  }

  // It takes just what went on to the pieces, and only fails to if that's too much to count.
  claim if succeeds {
    every name: Text {
      (result.get(name) else 0) == @on_pieces(name) - (old self).on_pieces(name)
    }
  }

  claim succeeds or (fails Refusal) or any name: Text {
    @on_pieces(name) - (old self).on_pieces(name) > Int.max_value()
  }

  var used = List<Amount>()
  for offset in 0..batch.pieces() {
    invariant every ticket: Ticket {
      if batch.has(ticket) and ticket.number < batch.first + offset {
        (old self).can_work(ticket, step_name) and has_advanced(ticket, old self, self)
      } else {
        @pieces.get(ticket) == (old @pieces).get(ticket)
      }
    }

    invariant every name: Text {
      quantity_in(used, name) == @on_pieces(name) - (old self).on_pieces(name)
    }

    used.append(@work_on(batch.ticket(batch.first + offset), step_name).amounts)
  }

  materials.total(used)
}

fn Workshop.work_on(edit self, ticket: Ticket, step_name: Str) -> Step {
  claim succeeds == (old self).can_work(ticket, step_name)
  claim every other: Ticket {
    other == ticket or @pieces.get(other) == (old @pieces).get(other)
  }

  claim if succeeds { @done(ticket) == (old self).done(ticket) + [result] }

  claim if succeeds {
    every name: Text {
      @on_pieces(name) - (old self).on_pieces(name) == quantity_in(result.amounts, name)
    }
  }

  // Nothing is sewn on to a piece that doesn't match the approved design.
  claim if succeeds {
    agree(@done(ticket), @approved_steps(ticket.part, ticket.size), @done(ticket).size)
  }

  step = @next_step(ticket) catch reason { fail Refusal { ticket, reason } }
  if step.name != step_name { fail Refusal { ticket, reason: :next_step_is(step.name) } }
  @pieces.get_or_insert(ticket, []).push(step)
  step
}

fn Workshop.next_step(self, ticket: Ticket) -> Step {
  if ticket.number > @ordered(ticket.size) { fail Reason.not_ordered }
  verdict = @verdict(ticket)
  if verdict.fate is not :carry_on { fail Reason.sent_back }
  approved = @approved_steps(ticket.part, ticket.size)
  if approved.is_empty() { fail Reason.not_in_design }
  approved.get(verdict.kept) else fail Reason.finished
}
