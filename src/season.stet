// Follows the diary the new way: the workshop decides, and the Python store books the materials.
import ./diary { BadLine, Entry, Event, Week }
import ./late_sizes { NewSizes, has_order_for, is_left_out }
import ./materials { quantity_in }
import ./pieces { Scrap, Ticket }
import ./store { Store, delivered, given_out, taken_back }
import ./workshop { Workshop, changes_only, has_gone_back, is_approval, is_cancellation }

pub type Season { pub readonly floor: Workshop, pub readonly store: Store }

// The pieces that an entry threw away.
pub type Discarded = List<Scrap>

pub fn Season.new() -> Season { Season { floor: Workshop.new(), store: Store.open() } }

pub fn follow(weeks: [Week]) -> Season {
  // No more comes back than went out, and nothing that's come back is still on a piece.
  claim if succeeds {
    every name: Text {
      taken_back(name) + result.floor.on_pieces(name) <= given_out(name)
    }
  }

  var season = Season.new()
  for week in weeks { _ = season.follow_week(week) }

  season
}

// Returns what each of the week's entries threw away.
pub fn Season.follow_week(edit self, week: Week) -> List<Discarded> {
  // No size gets past its first week without a part that all sizes from earlier weeks have, unless
  // an approval drops it.
  claim if succeeds {
    every size: Text {
      every part: Text { not is_left_out(old @floor, @floor, size, part) }
    }
  }

  // No week makes material out of nothing.
  claim if succeeds {
    every name: Text {
      taken_back(name) + @floor.on_pieces(name) <= given_out(name) + (old @floor).on_pieces(name)
    }
  }

  new_sizes = NewSizes.of(week, @floor)
  var discarded = List<Discarded>()
  for at, entry in week.entries {
    invariant every name: Text {
      taken_back(name) + @floor.on_pieces(name) <= given_out(name) + (old @floor).on_pieces(name)
    }

    invariant every size: Text {
      @floor.orders.has(size)
        == ((old @floor.orders).has(size) or has_order_for(week.entries[..at], size))
    }

    discarded.push(@record(entry))
  }

  new_sizes.check(@floor)
  discarded
}

pub fn Season.record(edit self, entry: Entry) -> Discarded {
  @apply(entry.event) catch e { fail BadLine { line: entry.line, message: "{e}" } }
}

fn Season.apply(edit self, event: Event) -> Discarded {
  // --- The orders ---

  // An order adds its outfits to its own size, and a cancellation takes them off.
  claim if succeeds and event is :order(size, outfits) {
    every other: Text {
      @floor.ordered(other)
        == (old @floor).ordered(other) + (if other == size { outfits } else { 0 })
    }
  }

  claim if succeeds and event is :cancel(size, outfits) {
    is_cancellation(old @floor, @floor, size, outfits)
  }

  // A delivery changes no order.
  claim if event is :receive(_) { identical(@floor.orders, old @floor.orders) }

  // A size is among the orders from its first `order` on, even at 0.
  claim if succeeds {
    every size: Text {
      @floor.orders.has(size)
        == ((old @floor.orders).has(size) or event is :order(named, _) and named == size)
    }
  }

  // --- The approvals and the pieces ---

  // An entry changes each part or piece that it names, and no other.
  claim if event is :approve(approved, sizes) {
    succeeds and is_approval(old @floor, @floor, approved, sizes)
  }

  claim if event is :order(_, _) | :receive(_) {
    identical(@floor.pieces, old @floor.pieces) and identical(@floor.parts, old @floor.parts)
  }

  claim if event is :work(batch, _) | :undo(batch, _, _) | :discard(batch, _) {
    changes_only(batch, old @floor, @floor)
  }

  claim if succeeds and event is :work(batch, steps) {
    every ticket: Ticket {
      if batch.has(ticket) {
        step_names(@floor, ticket) == step_names(old @floor, ticket) + steps
      }
    }
  }

  claim if succeeds and event is :undo(batch, _, _) {
    every ticket: Ticket {
      if batch.has(ticket) { has_gone_back(ticket, old @floor, @floor) }
    }
  }

  claim if succeeds and event is :discard(batch, _) {
    every ticket: Ticket {
      if batch.has(ticket) { not @floor.pieces.has(ticket) }
    }
  }

  // Trimmings that are listed to be salvaged stay where they are, until their removal is recorded
  // or a line says that they're lost.
  claim if event is not :undo(_, _, _) | :discard(_, true) {
    every ticket: Ticket {
      if (old @floor).has_salvage(ticket) { @floor.done(ticket) == (old @floor).done(ticket) }
    }
  }

  // --- The store ---

  // A delivery is booked in full, and nothing else is booked as one.
  claim if event is not :receive(_) { Store.receive never called }
  claim if succeeds and event is :receive(amounts) {
    every name: Text { delivered(name) == quantity_in(amounts, name) }
  }

  // The store gives out just what goes on to the pieces.
  claim if event is not :work(_, _) { Store.issue never called }
  claim if succeeds and event is :work(_, _) {
    every name: Text {
      given_out(name) == @floor.on_pieces(name) - (old @floor).on_pieces(name)
    }
  }

  // A recorded removal goes back to the store once, and nothing else ever does.
  claim if succeeds and event is :undo(_, _, _) { Store.put_back.calls.size == 1 }
  claim if event is not :undo(_, _, _) { Store.put_back never called }
  claim before Store.put_back(_, totals) {
    last Workshop.undo returned salvaged and identical(salvaged, totals)
  }

  // The store takes back just the trimmings that came off, less the damage that the entry gives.
  claim if succeeds and event is :undo(_, _, damaged) {
    every name: Text {
      taken_back(name) + quantity_in(damaged, name)
        == (old @floor).sewn_on(name) - @floor.sewn_on(name)
    }
  }

  // No entry makes material out of nothing.
  claim if succeeds {
    every name: Text {
      taken_back(name) + @floor.on_pieces(name) <= given_out(name) + (old @floor).on_pieces(name)
    }
  }

  match event {
    :order(size, outfits) => @floor.order(size, outfits)
    :cancel(size, outfits) => return @floor.cancel(size, outfits)
    :receive(amounts) => @store.receive(materials.total(amounts))
    :approve(approved, sizes) => @floor.approve(approved, sizes)
    :work(batch, steps) => for step in steps { @store.draw(@floor.work(batch, step)) }
    :undo(batch, step, damaged) => @store.put_back(@floor.undo(batch, step, damaged))
    :discard(batch, is_lost) => return @floor.discard(batch, is_lost)
  }

  []
}

spec fn step_names(floor: Workshop, ticket: Ticket) -> [Text] {
  floor.done(ticket).map(step => step.name)
}
