// Proofs that an approval spares the pieces and sizes that it doesn't change.
part of progress

// An approval never puts a piece on the list if the piece hasn't reached the changed step, or if
// the design leaves its part alone.
pub proof fn revision_spares(
  was: Workshop,
  now: Workshop,
  approved: Design,
  sizes: Sizes,
  ticket: Ticket,
) {
  require is_approval(was, now, approved, sizes)
  require every card in approved.cards {
    card.part != ticket.part
      or agree(
        card.steps_for(ticket.size),
        was.approved_steps(ticket.part, ticket.size),
        was.done(ticket).size,
      )
  }

  claim times_listed(rework_list(now), ticket) == times_listed(rework_list(was), ticket)
}

// A revision that leaves a size's steps and amounts as they were adds none of its pieces to the
// list, whatever it does to the other sizes.
pub proof fn same_steps_are_spared(
  was: Workshop,
  now: Workshop,
  approved: Design,
  sizes: Sizes,
  ticket: Ticket,
) {
  require is_approval(was, now, approved, sizes)
  require every card in approved.cards {
    card.part != ticket.part
      or card.steps_for(ticket.size) == was.approved_steps(ticket.part, ticket.size)
  }

  claim times_listed(rework_list(now), ticket) == times_listed(rework_list(was), ticket)
}

// An approval for some sizes changes no other size's steps, rework, needs or complete outfits.
pub proof fn other_sizes_are_spared(
  was: Workshop,
  now: Workshop,
  approved: Design,
  named: List<Text>,
  size: Text,
) {
  require is_approval(was, now, approved, :only(named))
  require not named.has(size)

  claim every part: Text {
    now.approved_steps(part, size) == was.approved_steps(part, size)
  }

  claim every ticket: Ticket {
    if ticket.size == size {
      now.verdict(ticket) == was.verdict(ticket)
        and times_listed(rework_list(now), ticket) == times_listed(rework_list(was), ticket)
    }
  }

  claim if was.orders.has(size) {
    every part: Text {
      steps_left(now, count_usable_steps(now), part, size)
        == steps_left(was, count_usable_steps(was), part, size)
    }
  }

  claim complete_outfits(now).get(size) == complete_outfits(was).get(size)

  prove every part: Text {
    matching_pieces(now, part, size) == matching_pieces(was, part, size)
  }
}
