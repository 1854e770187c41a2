// Pieces leaving the workshop, by a `discard` or a `cancel`.
part of workshop

// A step that the piece's verdict sends back has a trimming.
pub spec fn Workshop.has_salvage(self, ticket: Ticket) -> Bool {
  any step in @done(ticket)[@verdict(ticket).kept..] {
    any amount in step.amounts { amount.material.is_trimming }
  }
}

// The piece has been started, and either it's lost or it has nothing to salvage.
spec fn Workshop.can_discard(self, ticket: Ticket, is_lost: Bool) -> Bool {
  @pieces.has(ticket) and (is_lost or not @has_salvage(ticket))
}

// Throws the pieces away with whatever is on them, which frees their numbers for new ones.
pub fn Workshop.discard(edit self, batch: Batch, is_lost: Bool) -> List<Scrap> {
  claim changes_only(batch, old self, self)
  claim fails == any ticket: Ticket {
    batch.has(ticket) and not (old self).can_discard(ticket, is_lost)
  }

  claim fails or every ticket: Ticket {
    if batch.has(ticket) { not @pieces.has(ticket) }
  }

  claim if succeeds {
    result.size == batch.last - batch.first + 1 and every ticket: Ticket {
      if batch.has(ticket) {
        result[ticket.number - batch.first] == Scrap { ticket, done: (old self).done(ticket) }
      }
    }
  }

  claim every name: Text { @on_pieces(name) <= (old self).on_pieces(name) }

  // Listing the tickets first, as `cancel` has to, would make a large batch slower.
  var discarded = List<Scrap>()
  for offset in 0..batch.pieces() {
    invariant every ticket: Ticket {
      if batch.has(ticket) and ticket.number < batch.first + offset {
        (old self).can_discard(ticket, is_lost) and not @pieces.has(ticket)
      } else {
        @pieces.get(ticket) == (old @pieces).get(ticket)
      }
    }

    invariant discarded.size == offset and every at, scrap in discarded {
      scrap.ticket == batch.ticket(batch.first + at) and scrap.done == (old self).done(scrap.ticket)
    }

    ticket = batch.ticket(batch.first + offset)
    if not is_lost { @check_salvage(ticket, :discard) }
    discarded.push(@throw_away(ticket))
  }

  discarded
}

// The piece has one of the highest numbers in this size's order.
pub spec fn Workshop.is_among_last(self, ticket: Ticket, size: Text, outfits: Int) -> Bool {
  ticket.size == size and ticket.number > @ordered(size) - outfits
}

// The size's order is that much smaller, and the pieces with its highest numbers have gone. The
// other orders, the other pieces and the approvals are as they were.
pub spec fn is_cancellation(was: Workshop, now: Workshop, size: Text, outfits: Int) -> Bool {
  identical(now.parts, was.parts)
    and now.orders.get(size) is some(left)
    and left == was.ordered(size) - outfits
    and every other: Text {
      other == size or now.orders.get(other) == was.orders.get(other)
    }
    and every ticket: Ticket {
      if was.is_among_last(ticket, size, outfits) {
        not now.pieces.has(ticket)
      } else {
        now.pieces.get(ticket) == was.pieces.get(ticket)
      }
    }
}

// Takes a size's highest numbers off its order, and discards the started pieces that have them. As
// with any discard that doesn't say `lost`, they can't have trimmings to salvage.
pub fn Workshop.cancel(edit self, size: Str, outfits: Quantity) -> List<Scrap> {
  claim if succeeds { is_cancellation(old self, self, size, outfits) }
  claim fails
    == (outfits > (old self).ordered(size) or any ticket: Ticket {
      (old self).is_among_last(ticket, size, outfits) and (old self).has_salvage(ticket)
    })

  claim if fails { identical(self, old self) }
  claim never panics

  // It returns each piece that went once, with the steps that were on it.
  claim if succeeds {
    result.all_distinct(scrap => scrap.ticket) and every ticket: Ticket {
      result.any(scrap => scrap.ticket == ticket)
        == ((old @pieces).has(ticket) and not @pieces.has(ticket))
    }
  }

  claim if succeeds {
    every scrap in result { scrap.done == (old self).done(scrap.ticket) }
  }

  // Nobody who's still dancing loses a piece.
  claim every ticket: Ticket {
    if ticket.number <= @ordered(ticket.size) { @pieces.get(ticket) == (old @pieces).get(ticket) }
  }

  claim every name: Text { @on_pieces(name) <= (old self).on_pieces(name) }

  ordered = @ordered(size)
  left = Count.of(ordered - outfits) else fail TooManyCancelled { size, ordered }

  // Every piece is checked before any goes, so that a refusal changes nothing.
  tickets = @started_above(size, left)
  for ticket in tickets { @check_salvage(ticket, :cancel) }

  var discarded = List<Scrap>()
  for at, ticket in tickets {
    invariant every other: Ticket {
      if tickets[..at].has(other) {
        not @pieces.has(other)
      } else {
        @pieces.get(other) == (old @pieces).get(other)
      }
    }

    invariant discarded.size == at and every index, scrap in discarded {
      scrap.ticket == tickets[index] and scrap.done == (old self).done(scrap.ticket)
    }

    discarded.push(@throw_away(ticket))
  }

  @orders[size] = left
  discarded
}

// The size's started pieces whose numbers are above this one, in the rework list's order.
fn Workshop.started_above(self, size: Str, number: Count) -> List<Ticket> {
  claim result.all_distinct(ticket => ticket)
  claim every ticket: Ticket {
    result.has(ticket) == (@pieces.has(ticket) and ticket.size == size and ticket.number > number)
  }

  ordered = @ordered(size)

  // It's quickest to look each number up, unless there are more of them than there are pieces.
  if ordered - number > @pieces.size {
    found = @pieces.keys().filter(ticket => ticket.size == size and ticket.number > number)
    return found.sorted_by(ticket => @place_in_list(ticket))
  }

  var tickets = List<Ticket>()
  for part, _ in @parts {
    invariant every other: Ticket {
      tickets.has(other)
        == (@pieces.has(other)
          and other.size == size
          and other.number > number
          and not _rest.has(other.part))
    }

    spec before = tickets
    for below in number..ordered {
      invariant every other: Ticket {
        tickets.has(other)
          == (before.has(other)
            or @pieces.has(other)
              and other.part == part
              and other.size == size
              and number < other.number <= below)
      }

      ticket = Ticket { part, size, number: below + 1 }
      if @pieces.has(ticket) { tickets.push(ticket) }
    }
  }

  tickets
}

// Refuses a piece that has trimmings to salvage. The refusal names its top step, which has to come
// off first even if it has none itself.
fn Workshop.check_salvage(self, ticket: Ticket, disposal: Disposal) {
  claim fails == @has_salvage(ticket)

  steps = @to_undo(ticket)
  if steps.last() is some(top) and steps.any(step => step.has_trimmings()) {
    fail Refusal { ticket, reason: :salvage_first(top.name, disposal) }
  }
}

fn Workshop.throw_away(edit self, take ticket: Ticket) -> Scrap {
  done = @pieces.swap_remove(ticket) else fail Refusal { ticket, reason: :not_started }
  Scrap { ticket, done }
}
