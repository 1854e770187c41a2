// How the diary and the reports name pieces.
import ./design { Step }
import ./materials { Quantity }

// Names one piece. Each part's pieces in a size are numbered from 1 up to that size's order.
pub data Ticket { part: Text, size: Text, number: Quantity }

// A piece that's been thrown away, and the steps that were on it.
pub data Scrap { ticket: Ticket, done: List<Step> }

pub data Batch { part: Text, size: Text, first: Quantity, last: Quantity } where first <= last

pub fn Batch.pieces(self) -> Int { @last - @first + 1 }

pub fn Batch.ticket(self, number: Quantity) -> Ticket {
  Ticket { part: @part, size: @size, number }
}

pub spec fn Batch.has(self, ticket: Ticket) -> Bool {
  ticket.part == @part and ticket.size == @size and @first <= ticket.number <= @last
}
