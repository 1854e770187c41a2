// The workshop floor: what's ordered, what's approved, and the steps that are on each piece.
import ./design { Design, Step }
import ./materials { Amount, Quantity, TooLarge, Totals }
import ./revision { Verdict, agree }

// Names one piece. Each part's pieces in a size are numbered from 1 up to that size's order.
pub data Ticket { part: Text, size: Text, number: Quantity }

pub data Batch { part: Text, size: Text, first: Quantity, last: Quantity } where first <= last

fn Batch.ticket(self, number: Quantity) -> Ticket { Ticket { part: @part, size: @size, number } }

pub type Reason = not_ordered | no_card | sent_back | finished | next_step_is(Text)

pub data Refusal { ticket: Ticket, reason: Reason }

pub Refusal is Shown {
  fn text(self) -> Text {
    why = match @reason {
      :not_ordered => "hasn't been ordered"
      :no_card => "isn't a part of the approved design"
      :sent_back => "doesn't match the approved design, so it's on the rework list"
      :finished => "is already finished"
      :next_step_is(name) => "needs {name} next"
    }

    "{@ticket.part} {@ticket.size} {@ticket.number} {why}"
  }
}

// A batch that's refused may be left partly recorded, so a refusal has to end the run.
pub type Workshop {
  pub readonly orders: Map<Text, Quantity>,   // Outfits, by size.
  pub readonly cards: Map<Text, List<Step>>,  // The approved steps, by part.
  // A piece that hasn't been started may be left out.
  pub readonly pieces: Map<Ticket, List<Step>>,
}

pub fn Workshop.new() -> Workshop { Workshop { orders: Map(), cards: Map(), pieces: Map() } }

pub fn Workshop.card(self, part: Str) -> [Step] { @cards.get(part) else [] }
pub fn Workshop.done(self, ticket: Ticket) -> [Step] { @pieces.get(ticket) else [] }

pub fn Workshop.verdict(self, ticket: Ticket) -> Verdict {
  revision.judge(@done(ticket), @card(ticket.part))
}

pub fn Workshop.order(edit self, size: Str, outfits: Quantity) {
  so_far: Int = @orders.get(size) else 0
  @orders[size] = so_far.checked_add(outfits) else fail TooLarge {}
}

pub fn Workshop.approve(edit self, approved: Design) {
  // An approval takes nothing off any piece.
  claim identical(@pieces, old @pieces)

  for card in approved.cards { @cards[card.part] = card.steps }
}

// Records a step on each piece of the batch, and returns the materials that this takes.
pub fn Workshop.work(edit self, batch: Batch, step_name: Str) -> Totals {
  var used = List<Amount>()
  for number in batch.first..=batch.last {
    used.append(@work_on(batch.ticket(number), step_name).amounts)
  }

  materials.total(used)
}

fn Workshop.work_on(edit self, ticket: Ticket, step_name: Str) -> Step {
  claim if succeeds { @done(ticket) == (old self).done(ticket) + [result] }

  // Nothing is sewn on to a piece that doesn't match the approved card.
  claim if succeeds { agree(@done(ticket), @card(ticket.part), @done(ticket).size) }

  step = @next_step(ticket) catch reason { fail Refusal { ticket, reason } }
  if step.name != step_name { fail Refusal { ticket, reason: :next_step_is(step.name) } }
  @pieces.get_or_insert(ticket, []).push(step)
  step
}

fn Workshop.next_step(self, ticket: Ticket) -> Step {
  if ticket.number > (@orders.get(ticket.size) else 0) { fail Reason.not_ordered }
  verdict = @verdict(ticket)
  if verdict.fate is not :carry_on { fail Reason.sent_back }
  card = @card(ticket.part)
  if card.is_empty() { fail Reason.no_card }
  card.get(verdict.kept) else fail Reason.finished
}
