// The workshop floor: what's ordered, what's approved, and the steps that are on each piece.
import ./approval { Approved, InForce, Sizes }
import ./design { Design, Step }
import ./materials { Amount, Count, Quantity, TooLarge, Totals, quantity_in }
import ./pieces { Batch, Scrap, Ticket }
import ./refusals { Reason, Refusal, TooManyCancelled, TooManyDamaged }
import ./revision { Verdict, agree }

// A line that's refused may be left partly recorded, so a refusal has to end the run.
pub type Workshop {
  pub readonly orders: Map<Text, Count>,  // Outfits, by size. One that's all cancelled stays, at 0.
  pub readonly parts: Map<Text, InForce>,  // What's in force for each part ever approved.
  // A piece that hasn't been started is left out.
  pub readonly pieces: Map<Ticket, List<Step>>,
}
  // Each started piece was ordered, and its part has been approved at some time.
  claim every ticket, _ in @pieces {
    @parts.has(ticket.part) and ticket.number <= (@orders.get(ticket.size) else 0)
  }

pub fn Workshop.new() -> Workshop { Workshop { orders: Map(), parts: Map(), pieces: Map() } }

// Other claims are stated with these five, so each has a claim of its own to catch a slip in it.
pub fn Workshop.ordered(self, size: Str) -> Count {
  claim if @orders.has(size) { result == @orders[size] } else { result == 0 }

  @orders.get(size) else 0
}

pub fn Workshop.in_force(self, part: Str, size: Str) -> read Approved? {
  claim if @parts.has(part) { result == @parts[part].for_size(size) } else { result is none }

  (try @parts.get(part)).for_size(size)
}

// It's empty if this size's outfit doesn't have the part.
pub fn Workshop.approved_steps(self, part: Str, size: Str) -> [Step] {
  claim if @in_force(part, size) is some(found) { result == found.steps } else { result.is_empty() }

  if @in_force(part, size) is some(found) { found.steps } else { [] }
}

pub fn Workshop.done(self, ticket: Ticket) -> [Step] {
  claim if @pieces.has(ticket) { result == @pieces[ticket] } else { result.is_empty() }

  @pieces.get(ticket) else []
}

pub fn Workshop.verdict(self, ticket: Ticket) -> Verdict {
  claim result
    == revision.judge(@pieces.get(ticket) else [], @approved_steps(ticket.part, ticket.size))

  revision.judge(@done(ticket), @approved_steps(ticket.part, ticket.size))
}

pub fn Workshop.order(edit self, size: Str, outfits: Quantity) {
  claim identical(@parts, old @parts) and identical(@pieces, old @pieces)
  claim succeeds == ((old self).ordered(size) + outfits <= Int.max_value())
  claim if succeeds { @ordered(size) == (old self).ordered(size) + outfits }

  claim every other: Text {
    other == size or @orders.get(other) == (old @orders).get(other)
  }

  @orders[size] = @ordered(size).checked_add(outfits) else fail TooLarge {}
}

pub fn Workshop.approve(edit self, approved: Design, sizes: Sizes = :every_size) {
  claim is_approval(old self, self, approved, sizes)

  for card in approved.cards {
    @parts.get_or_insert(card.part, InForce {}).approve(approved.name, card, sizes)
  }
}

// The design's cards are in force for these sizes. What's approved for other parts and other sizes,
// the orders and the pieces are as they were. A diary can't give a part two cards, but the later
// one would count.
pub spec fn is_approval(was: Workshop, now: Workshop, approved: Design, sizes: Sizes) -> Bool {
  identical(now.orders, was.orders) and identical(now.pieces, was.pieces) and every part: Text {
    every size: Text {
      if sizes.covers(size) and approved.cards.last_where(card => card.part == part) is some(card) {
        now.in_force(part, size) is some(found)
          and found.design == approved.name
          and found.steps == card.steps_for(size)
      } else {
        now.in_force(part, size) == was.in_force(part, size)
      }
    }
  }
}

// How much of a material is on all the pieces in the workshop.
pub spec fn Workshop.on_pieces(self, name: Text) -> Int {
  @pieces.values().sum(done => done.sum(step => quantity_in(step.amounts, name)))
}

// How much of that is there as a trimming.
pub spec fn Workshop.sewn_on(self, name: Text) -> Int {
  @pieces.values().sum(done => done.sum(step => step.as_trimming(name)))
}

// The orders, the approvals and every piece outside the batch are as they were.
pub spec fn changes_only(batch: Batch, was: Workshop, now: Workshop) -> Bool {
  identical(now.orders, was.orders) and identical(now.parts, was.parts) and every ticket: Ticket {
    batch.has(ticket) or now.pieces.get(ticket) == was.pieces.get(ticket)
  }
}

// The piece is ordered and matches the approved design, whose next step has this name.
spec fn Workshop.can_work(self, ticket: Ticket, step_name: Str) -> Bool {
  (done, approved) = (@done(ticket), @approved_steps(ticket.part, ticket.size))
  ticket.number <= @ordered(ticket.size)
    and agree(done, approved, done.size)
    and done.size < approved.size
    and approved[done.size].name == step_name
}

// The piece has gained the next approved step, and nothing else.
spec fn has_advanced(ticket: Ticket, was: Workshop, now: Workshop) -> Bool {
  done = was.done(ticket)
  was.approved_steps(ticket.part, ticket.size).get(done.size) is some(next)
    and now.done(ticket) == done + [next]
}

// Records a step on each piece of the batch, and returns the materials that this takes.
pub fn Workshop.work(edit self, batch: Batch, step_name: Str) -> Totals {
  claim changes_only(batch, old self, self)
  claim (fails Refusal) == any ticket: Ticket {
    batch.has(ticket) and not (old self).can_work(ticket, step_name)
  }

  claim (fails Refusal) or every ticket: Ticket {
    if batch.has(ticket) { has_advanced(ticket, old self, self) }
  }

  // It takes just what went on to the pieces, and only fails to if that's too much to count.
  claim if succeeds {
    every name: Text {
      (result.get(name) else 0) == @on_pieces(name) - (old self).on_pieces(name)
    }
  }

  claim succeeds or (fails Refusal) or any name: Text {
    @on_pieces(name) - (old self).on_pieces(name) > Int.max_value()
  }

  var used = List<Amount>()
  for offset in 0..batch.pieces() {
    invariant every ticket: Ticket {
      if batch.has(ticket) and ticket.number < batch.first + offset {
        (old self).can_work(ticket, step_name) and has_advanced(ticket, old self, self)
      } else {
        @pieces.get(ticket) == (old @pieces).get(ticket)
      }
    }

    invariant every name: Text {
      quantity_in(used, name) == @on_pieces(name) - (old self).on_pieces(name)
    }

    used.append(@work_on(batch.ticket(batch.first + offset), step_name).amounts)
  }

  materials.total(used)
}

fn Workshop.work_on(edit self, ticket: Ticket, step_name: Str) -> Step {
  claim succeeds == (old self).can_work(ticket, step_name)
  claim every other: Ticket {
    other == ticket or @pieces.get(other) == (old @pieces).get(other)
  }

  claim if succeeds { @done(ticket) == (old self).done(ticket) + [result] }

  claim if succeeds {
    every name: Text {
      @on_pieces(name) - (old self).on_pieces(name) == quantity_in(result.amounts, name)
    }
  }

  // Nothing is sewn on to a piece that doesn't match the approved design.
  claim if succeeds {
    agree(@done(ticket), @approved_steps(ticket.part, ticket.size), @done(ticket).size)
  }

  step = @next_step(ticket) catch reason { fail Refusal { ticket, reason } }
  if step.name != step_name { fail Refusal { ticket, reason: :next_step_is(step.name) } }
  @pieces.get_or_insert(ticket, []).push(step)
  step
}

fn Workshop.next_step(self, ticket: Ticket) -> Step {
  if ticket.number > @ordered(ticket.size) { fail Reason.not_ordered }
  verdict = @verdict(ticket)
  if verdict.fate is not :carry_on { fail Reason.sent_back }
  approved = @approved_steps(ticket.part, ticket.size)
  if approved.is_empty() { fail Reason.not_in_design }
  approved.get(verdict.kept) else fail Reason.finished
}

// The piece's verdict sends its top step back, and that step has this name.
spec fn Workshop.can_undo(self, ticket: Ticket, step_name: Str) -> Bool {
  done = @done(ticket)
  done.last() is some(top) and top.name == step_name and @verdict(ticket).kept < done.size
}

// The piece has lost its top step, and nothing else.
pub spec fn has_gone_back(ticket: Ticket, was: Workshop, now: Workshop) -> Bool {
  done = was.done(ticket)
  now.pieces.has(ticket) and done.last() is some(top) and done == now.done(ticket) + [top]
}

// Records that a step has come off each piece of the batch, and returns the sound trimmings.
pub fn Workshop.undo(edit self, batch: Batch, step_name: Str, damaged: [Amount]) -> Totals {
  claim changes_only(batch, old self, self)
  claim (fails Refusal) == any ticket: Ticket {
    batch.has(ticket) and not (old self).can_undo(ticket, step_name)
  }

  claim (fails Refusal) or every ticket: Ticket {
    if batch.has(ticket) { has_gone_back(ticket, old self, self) }
  }

  // What's salvaged is just what left the pieces, less the damage. So it can't be salvaged again.
  claim if succeeds {
    every name: Text {
      (result.get(name) else 0) + quantity_in(damaged, name)
        == (old self).sewn_on(name) - @sewn_on(name)
    }
  }

  claim if succeeds {
    every name: Text {
      (result.get(name) else 0) <= (old self).on_pieces(name) - @on_pieces(name)
    }
  }

  // If no piece is refused, it only fails for too much damage, or too much to count.
  claim succeeds or (fails Refusal) or any name: Text {
    not (quantity_in(damaged, name) <= (old self).sewn_on(name) - @sewn_on(name) <= Int.max_value())
  }

  var removed = List<Amount>()
  for offset in 0..batch.pieces() {
    invariant every ticket: Ticket {
      if batch.has(ticket) and ticket.number < batch.first + offset {
        (old self).can_undo(ticket, step_name) and has_gone_back(ticket, old self, self)
      } else {
        @pieces.get(ticket) == (old @pieces).get(ticket)
      }
    }

    invariant every name: Text {
      quantity_in(removed, name) == (old self).sewn_on(name) - @sewn_on(name)
    }

    removed.append(@undo_on(batch.ticket(batch.first + offset), step_name).trimmings())
  }

  less_damage(materials.total(removed), damaged)
}

fn Workshop.undo_on(edit self, ticket: Ticket, step_name: Str) -> Step {
  claim succeeds == (old self).can_undo(ticket, step_name)
  claim every other: Ticket {
    other == ticket or @pieces.get(other) == (old @pieces).get(other)
  }

  claim if succeeds { (old self).done(ticket) == @done(ticket) + [result] }

  claim if succeeds {
    every name: Text {
      (old self).sewn_on(name) - @sewn_on(name) == result.as_trimming(name)
    }
  }

  claim if succeeds {
    every name: Text {
      (old self).on_pieces(name) - @on_pieces(name) == quantity_in(result.amounts, name)
    }
  }

  // Only what the verdict sends back can come off.
  claim if succeeds { @done(ticket).size >= (old self).verdict(ticket).kept }

  top = @to_undo(ticket).last() else fail Refusal { ticket, reason: :nothing_to_undo }
  if top.name != step_name { fail Refusal { ticket, reason: :top_step_is(top.name) } }
  @pieces[ticket].pop() else panic("a piece with a step to undo has a step")
}

pub fn Workshop.to_undo(self, ticket: Ticket) -> [Step] { @done(ticket)[@verdict(ticket).kept..] }

fn less_damage(removed: Totals, damaged: [Amount]) -> Totals {
  claim succeeds or any name: Text { quantity_in(damaged, name) > (removed.get(name) else 0) }
  claim if succeeds {
    every name: Text {
      (result.get(name) else 0) == (removed.get(name) else 0) - quantity_in(damaged, name)
    }
  }

  var sound = copy removed
  for amount in damaged {
    name = amount.material.name
    left = (sound.get(name) else 0) - amount.quantity
    if left < 0 {
      fail TooManyDamaged { material: name, removed: removed.get(name) else 0 }
    }

    if left == 0 { sound.swap_remove(name) } else { sound[name] = left }
  }

  sound
}

// A step that the piece's verdict sends back has a trimming.
pub spec fn Workshop.has_salvage(self, ticket: Ticket) -> Bool {
  any step in @done(ticket)[@verdict(ticket).kept..] {
    any amount in step.amounts { amount.material.is_trimming }
  }
}

// The piece has been started, and either it's lost or it has nothing to salvage.
spec fn Workshop.can_discard(self, ticket: Ticket, is_lost: Bool) -> Bool {
  @pieces.has(ticket) and (is_lost or not @has_salvage(ticket))
}

// Throws the pieces away with whatever is on them, which frees their numbers for new ones.
pub fn Workshop.discard(edit self, batch: Batch, is_lost: Bool) -> List<Scrap> {
  claim changes_only(batch, old self, self)
  claim fails == any ticket: Ticket {
    batch.has(ticket) and not (old self).can_discard(ticket, is_lost)
  }

  claim fails or every ticket: Ticket {
    if batch.has(ticket) { not @pieces.has(ticket) }
  }

  claim if succeeds {
    result.size == batch.last - batch.first + 1 and every ticket: Ticket {
      if batch.has(ticket) {
        result[ticket.number - batch.first] == Scrap { ticket, done: (old self).done(ticket) }
      }
    }
  }

  claim every name: Text { @on_pieces(name) <= (old self).on_pieces(name) }

  var discarded = List<Scrap>()
  for offset in 0..batch.pieces() {
    invariant every ticket: Ticket {
      if batch.has(ticket) and ticket.number < batch.first + offset {
        (old self).can_discard(ticket, is_lost) and not @pieces.has(ticket)
      } else {
        @pieces.get(ticket) == (old @pieces).get(ticket)
      }
    }

    invariant discarded.size == offset and every at, scrap in discarded {
      scrap.ticket == batch.ticket(batch.first + at) and scrap.done == (old self).done(scrap.ticket)
    }

    ticket = batch.ticket(batch.first + offset)
    if not is_lost and @next_to_salvage(ticket) is some(name) {
      fail Refusal { ticket, reason: :salvage_first(name) }
    }

    done = @pieces.swap_remove(ticket) else fail Refusal { ticket, reason: :not_started }
    discarded.push(Scrap { ticket, done })
  }

  discarded
}

// The piece has one of the highest numbers in this size's order.
pub spec fn Workshop.is_among_last(self, ticket: Ticket, size: Text, outfits: Int) -> Bool {
  ticket.size == size and ticket.number > @ordered(size) - outfits
}

// The size's order is that much smaller, and the pieces with its highest numbers have gone. The
// other orders, the other pieces and the approvals are as they were.
pub spec fn is_cancellation(was: Workshop, now: Workshop, size: Text, outfits: Int) -> Bool {
  identical(now.parts, was.parts)
    and now.orders.get(size) is some(left)
    and left == was.ordered(size) - outfits
    and every other: Text {
      other == size or now.orders.get(other) == was.orders.get(other)
    }
    and every ticket: Ticket {
      if was.is_among_last(ticket, size, outfits) {
        not now.pieces.has(ticket)
      } else {
        now.pieces.get(ticket) == was.pieces.get(ticket)
      }
    }
}

// Takes a size's highest numbers off its order, and discards the started pieces that have them. As
// with any discard that doesn't say `lost`, they can't have trimmings to salvage.
pub fn Workshop.cancel(edit self, size: Str, outfits: Quantity) -> List<Scrap> {
  claim if succeeds { is_cancellation(old self, self, size, outfits) }
  claim fails
    == (outfits > (old self).ordered(size) or any ticket: Ticket {
      (old self).is_among_last(ticket, size, outfits) and (old self).has_salvage(ticket)
    })

  claim if fails { identical(self, old self) }
  claim never panics

  // It returns each piece that went once, with the steps that were on it.
  claim if succeeds {
    result.all_distinct(scrap => scrap.ticket) and every ticket: Ticket {
      result.any(scrap => scrap.ticket == ticket)
        == ((old @pieces).has(ticket) and not @pieces.has(ticket))
    }
  }

  claim if succeeds {
    every scrap in result { scrap.done == (old self).done(scrap.ticket) }
  }

  // Nobody who's still dancing loses a piece.
  claim every ticket: Ticket {
    if ticket.number <= @ordered(ticket.size) { @pieces.get(ticket) == (old @pieces).get(ticket) }
  }

  claim every name: Text { @on_pieces(name) <= (old self).on_pieces(name) }

  ordered = @ordered(size)
  left = Count.of(ordered - outfits) else fail TooManyCancelled { size, ordered }

  tickets = @started_above(size, left)
  for ticket in tickets {
    if @next_to_salvage(ticket) is some(name) {
      fail Refusal { ticket, reason: :salvage_before_cancel(name) }
    }
  }

  var discarded = List<Scrap>()
  for at, ticket in tickets {
    invariant every other: Ticket {
      if tickets[..at].has(other) {
        not @pieces.has(other)
      } else {
        @pieces.get(other) == (old @pieces).get(other)
      }
    }

    invariant discarded.size == at and every index, scrap in discarded {
      scrap.ticket == tickets[index] and scrap.done == (old self).done(scrap.ticket)
    }

    done = @pieces.swap_remove(ticket) else panic("the piece was started")
    discarded.push(Scrap { ticket, done })
  }

  @orders[size] = left
  discarded
}

// The size's started pieces whose numbers are above this one, in the rework list's order.
fn Workshop.started_above(self, size: Str, number: Count) -> List<Ticket> {
  claim result.all_distinct(ticket => ticket)
  claim every ticket: Ticket {
    result.has(ticket) == (@pieces.has(ticket) and ticket.size == size and ticket.number > number)
  }

  ordered = @ordered(size)

  // It's quickest to look each number up, unless there are more of them than there are pieces.
  if ordered - number > @pieces.size {
    found = @pieces.keys().filter(ticket => ticket.size == size and ticket.number > number)
    return found.sorted_by(ticket => @place_in_list(ticket))
  }

  var tickets = List<Ticket>()
  for part, _ in @parts {
    invariant every other: Ticket {
      tickets.has(other)
        == (@pieces.has(other)
          and other.size == size
          and other.number > number
          and not _rest.has(other.part))
    }

    spec before = tickets
    for below in number..ordered {
      invariant every other: Ticket {
        tickets.has(other)
          == (before.has(other)
            or @pieces.has(other)
              and other.part == part
              and other.size == size
              and number < other.number <= below)
      }

      ticket = Ticket { part, size, number: below + 1 }
      if @pieces.has(ticket) { tickets.push(ticket) }
    }
  }

  tickets
}

// Pieces are listed by part, size and number.
pub fn Workshop.place_in_list(self, ticket: Ticket) -> (Int, Int, Int) {
  part = @parts.position(ticket.part) else panic("a started part was approved")
  size = @orders.position(ticket.size) else panic("a started piece was ordered")
  (part, size, ticket.number)
}

// If the piece has trimmings to salvage, names its top step, which has to come off first even if it
// has none itself.
fn Workshop.next_to_salvage(self, ticket: Ticket) -> Text? {
  claim (result is not none) == @has_salvage(ticket)

  steps = @to_undo(ticket)
  if steps.any(step => step.has_trimmings()) { steps.last()?.name } else { none }
}
