// Follows the diary the old way, with the whole of tracker/ and a store of its own.
// old_tracker.py answers the port.
import ./design { Card, Step }
import ./diary { Event }
import ./materials { Count, TooLarge, Totals }
import ./season { Discarded }

pub foreign type OldTracker

pub port OldTrackers {
  OldTracker.open() -> OldTracker
  OldTracker.order(edit self, size: Str, outfits: Int)
  OldTracker.cancel(edit self, size: Str, outfits: Int)
  OldTracker.receive(edit self, totals: Totals)
  OldTracker.approve(edit self, card: Card)
  OldTracker.approve_for(edit self, part: Str, size: Str, steps: [Step])
  OldTracker.work(edit self, part: Str, size: Str, step: Str, pieces: Int)
  OldTracker.undo(edit self, part: Str, size: Str, step: Str, pieces: Int)
  OldTracker.discard(edit self, part: Str, size: Str, steps: [Text])

  OldTracker.at_each_stage(self, part: Str, size: Str) readonly -> List<(Text, Count)>
  OldTracker.complete_outfits(self, size: Str) readonly -> Count
  OldTracker.sent_back(self) readonly -> Map<(Text, Text), Count>  // By part and size, unless 0.
  OldTracker.shortages(self) readonly -> Totals fails TooLarge
}

// The old tracker checks nothing, so give it only events that a Season has accepted. It has no
// piece numbers either, so it has to be told which steps were on the pieces that were discarded.
pub fn OldTracker.record(edit self, event: Event, discarded: Discarded) {
  match event {
    :order(size, outfits) => @order(size, outfits)
    :cancel(size, outfits) => @cancel(size, outfits)
    :receive(amounts) => @receive(materials.total(amounts))
    :approve(approved, :every_size) => for card in approved.cards { @approve(card) }
    :approve(approved, :only(sizes)) => for card in approved.cards {
      for size in sizes { @approve_for(card.part, size, card.steps_for(size)) }
    }
    :work(batch, steps) => for step in steps { @work(batch.part, batch.size, step, batch.pieces()) }
    :undo(batch, step, _) => @undo(batch.part, batch.size, step, batch.pieces())
    :discard(_, _) => {}
  }

  for scrap in discarded {
    @discard(scrap.ticket.part, scrap.ticket.size, scrap.done.map(step => step.name))
  }
}
