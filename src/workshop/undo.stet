// Steps coming off pieces, and the trimmings that this salvages.
part of workshop

// The piece's verdict sends its top step back, and that step has this name.
spec fn Workshop.can_undo(self, ticket: Ticket, step_name: Str) -> Bool {
  done = @done(ticket)
  done.last() is some(top) and top.name == step_name and @verdict(ticket).kept < done.size
}

// The piece has lost its top step, and nothing else.
pub spec fn has_gone_back(ticket: Ticket, was: Workshop, now: Workshop) -> Bool {
  done = was.done(ticket)
  now.pieces.has(ticket) and done.last() is some(top) and done == now.done(ticket) + [top]
}

// Records that a step has come off each piece of the batch, and returns the sound trimmings.
pub fn Workshop.undo(edit self, batch: Batch, step_name: Str, damaged: [Amount]) -> Totals {
  claim changes_only(batch, old self, self)
  claim (fails Refusal) == any ticket: Ticket {
    batch.has(ticket) and not (old self).can_undo(ticket, step_name)
  }

  claim (fails Refusal) or every ticket: Ticket {
    if batch.has(ticket) { has_gone_back(ticket, old self, self) }
  }

  // What's salvaged is just what left the pieces, less the damage. So it can't be salvaged again.
  claim if succeeds {
    every name: Text {
      (result.get(name) else 0) + quantity_in(damaged, name)
        == (old self).sewn_on(name) - @sewn_on(name)
    }
  }

  claim if succeeds {
    every name: Text {
      (result.get(name) else 0) <= (old self).on_pieces(name) - @on_pieces(name)
    }
  }

  // If no piece is refused, it only fails for too much damage, or too much to count.
  claim succeeds or (fails Refusal) or any name: Text {
    not (quantity_in(damaged, name) <= (old self).sewn_on(name) - @sewn_on(name) <= Int.max_value())
  }

  var removed = List<Amount>()
  for offset in 0..batch.pieces() {
    invariant every ticket: Ticket {
      if batch.has(ticket) and ticket.number < batch.first + offset {
        (old self).can_undo(ticket, step_name) and has_gone_back(ticket, old self, self)
      } else {
        @pieces.get(ticket) == (old @pieces).get(ticket)
      }
    }

    invariant every name: Text {
      quantity_in(removed, name) == (old self).sewn_on(name) - @sewn_on(name)
    }

    removed.append(@undo_on(batch.ticket(batch.first + offset), step_name).trimmings())
  }

  less_damage(materials.total(removed), damaged)
}

fn Workshop.undo_on(edit self, ticket: Ticket, step_name: Str) -> Step {
  claim succeeds == (old self).can_undo(ticket, step_name)
  claim every other: Ticket {
    other == ticket or @pieces.get(other) == (old @pieces).get(other)
  }

  claim if succeeds { (old self).done(ticket) == @done(ticket) + [result] }

  claim if succeeds {
    every name: Text {
      (old self).sewn_on(name) - @sewn_on(name) == result.as_trimming(name)
    }
  }

  claim if succeeds {
    every name: Text {
      (old self).on_pieces(name) - @on_pieces(name) == quantity_in(result.amounts, name)
    }
  }

  // Only what the verdict sends back can come off.
  claim if succeeds { @done(ticket).size >= (old self).verdict(ticket).kept }

  top = @to_undo(ticket).last() else fail Refusal { ticket, reason: :nothing_to_undo }
  if top.name != step_name { fail Refusal { ticket, reason: :top_step_is(top.name) } }
  @pieces[ticket].pop() else panic("a piece with a step to undo has a step")
}

fn less_damage(removed: Totals, damaged: [Amount]) -> Totals {
  claim succeeds or any name: Text { quantity_in(damaged, name) > (removed.get(name) else 0) }
  claim if succeeds {
    every name: Text {
      (result.get(name) else 0) == (removed.get(name) else 0) - quantity_in(damaged, name)
    }
  }

  var sound = copy removed
  for amount in damaged {
    name = amount.material.name
    left = (sound.get(name) else 0) - amount.quantity
    if left < 0 {
      fail TooManyDamaged { material: name, removed: removed.get(name) else 0 }
    }

    if left == 0 { sound.swap_remove(name) } else { sound[name] = left }
  }

  sound
}
