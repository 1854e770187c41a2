// The workshop floor: what's ordered, what's approved, and the steps that are on each piece.
// Orders and approvals are here, and the lines that change pieces are in the parts.
part workshop/work, workshop/undo, workshop/discard

import ./approval { Approved, InForce, Sizes }
import ./design { Design, Step }
import ./materials { Amount, Count, Quantity, TooLarge, Totals, quantity_in }
import ./pieces { Batch, Scrap, Ticket }
import ./refusals { Disposal, Reason, Refusal, TooManyCancelled, TooManyDamaged }
import ./revision { Verdict, agree }

// A line that's refused may be left partly recorded, so a refusal has to end the run.
pub type Workshop {
  pub readonly orders: Map<Text, Count>,  // Outfits, by size. One that's all cancelled stays, at 0.
  pub readonly parts: Map<Text, InForce>,  // What's in force for each part ever approved.
  // A piece that hasn't been started is left out.
  pub readonly pieces: Map<Ticket, List<Step>>,
}
  // Each started piece was ordered, and its part has been approved at some time.
  claim every ticket, _ in @pieces {
    @parts.has(ticket.part) and ticket.number <= (@orders.get(ticket.size) else 0)
  }

pub fn Workshop.new() -> Workshop { Workshop { orders: Map(), parts: Map(), pieces: Map() } }

// Other claims are stated with these five, so each has a claim of its own to catch a slip in it.
pub fn Workshop.ordered(self, size: Str) -> Count {
  claim if @orders.has(size) { result == @orders[size] } else { result == 0 }

  @orders.get(size) else 0
}

pub fn Workshop.in_force(self, part: Str, size: Str) -> read Approved? {
  claim if @parts.has(part) { result == @parts[part].for_size(size) } else { result is none }

  (try @parts.get(part)).for_size(size)
}

// It's empty if this size's outfit doesn't have the part.
pub fn Workshop.approved_steps(self, part: Str, size: Str) -> [Step] {
  claim if @in_force(part, size) is some(found) { result == found.steps } else { result.is_empty() }

  if @in_force(part, size) is some(found) { found.steps } else { [] }
}

pub fn Workshop.done(self, ticket: Ticket) -> [Step] {
  claim if @pieces.has(ticket) { result == @pieces[ticket] } else { result.is_empty() }

  @pieces.get(ticket) else []
}

pub fn Workshop.verdict(self, ticket: Ticket) -> Verdict {
  claim result
    == revision.judge(@pieces.get(ticket) else [], @approved_steps(ticket.part, ticket.size))

  revision.judge(@done(ticket), @approved_steps(ticket.part, ticket.size))
}

pub fn Workshop.has_part(self, part: Str, size: Str) -> Bool {
  not @approved_steps(part, size).is_empty()
}

pub fn Workshop.to_undo(self, ticket: Ticket) -> [Step] { @done(ticket)[@verdict(ticket).kept..] }

// One part in one ordered size, once an approval has set or dropped it there.
pub data Lot { part: Str, size: Str, ordered: Count, approved: read Approved }

pub fn Lot.is_dropped(self) -> Bool { @approved.steps.is_empty() }

// They're in the order of the reports. Dropped lots are among them, since they can still have
// pieces.
pub fn Workshop.lots(self) -> List<Lot> {
  var lots = List<Lot>()
  for part, in_force in @parts {
    for size, ordered in @orders {
      if in_force.for_size(size) is some(approved) {
        lots.push(Lot { part, size, ordered, approved })
      }
    }
  }

  lots
}

// Pieces are listed by part, size and number.
pub fn Workshop.place_in_list(self, ticket: Ticket) -> (Int, Int, Int) {
  part = @parts.position(ticket.part) else panic("a started part was approved")
  size = @orders.position(ticket.size) else panic("a started piece was ordered")
  (part, size, ticket.number)
}

pub fn Workshop.order(edit self, size: Str, outfits: Quantity) {
  claim identical(@parts, old @parts) and identical(@pieces, old @pieces)
  claim succeeds == ((old self).ordered(size) + outfits <= Int.max_value())
  claim if succeeds { @ordered(size) == (old self).ordered(size) + outfits }

  claim every other: Text {
    other == size or @orders.get(other) == (old @orders).get(other)
  }

  @orders[size] = @ordered(size).checked_add(outfits) else fail TooLarge {}
}

pub fn Workshop.approve(edit self, approved: Design, sizes: Sizes = :every_size) {
  claim is_approval(old self, self, approved, sizes)

  for card in approved.cards {
    @parts.get_or_insert(card.part, InForce {}).approve(approved.name, card, sizes)
  }
}

// The design's cards are in force for these sizes. What's approved for other parts and other sizes,
// the orders and the pieces are as they were. A diary can't give a part two cards, but the later
// one would count.
pub spec fn is_approval(was: Workshop, now: Workshop, approved: Design, sizes: Sizes) -> Bool {
  identical(now.orders, was.orders) and identical(now.pieces, was.pieces) and every part: Text {
    every size: Text {
      if sizes.covers(size) and approved.cards.last_where(card => card.part == part) is some(card) {
        now.in_force(part, size) is some(found)
          and found.design == approved.name
          and found.steps == card.steps_for(size)
      } else {
        now.in_force(part, size) == was.in_force(part, size)
      }
    }
  }
}

// How much of a material is on all the pieces in the workshop.
pub spec fn Workshop.on_pieces(self, name: Text) -> Int {
  @pieces.values().sum(done => done.sum(step => quantity_in(step.amounts, name)))
}

// How much of that is there as a trimming.
pub spec fn Workshop.sewn_on(self, name: Text) -> Int {
  @pieces.values().sum(done => done.sum(step => step.as_trimming(name)))
}

// The orders, the approvals and every piece outside the batch are as they were.
pub spec fn changes_only(batch: Batch, was: Workshop, now: Workshop) -> Bool {
  identical(now.orders, was.orders) and identical(now.parts, was.parts) and every ticket: Ticket {
    batch.has(ticket) or now.pieces.get(ticket) == was.pieces.get(ticket)
  }
}
