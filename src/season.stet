// Follows the diary the new way: the workshop decides, and the Python store books the materials.
import ./design { Step }
import ./diary { BadLine, Entry, Event, Week }
import ./materials
import ./store { Store, given_out, taken_back }
import ./workshop { Workshop }

pub type Season { pub readonly floor: Workshop, pub readonly store: Store }

// The steps that were on each piece that an entry threw away.
pub type Discarded = List<List<Step>>

pub fn Season.new() -> Season { Season { floor: Workshop.new(), store: Store.open() } }

pub fn follow(weeks: [Week]) -> Season {
  // No more comes back than went out, and nothing that's come back is still on a piece.
  claim if succeeds {
    every name: Text {
      taken_back(name) + result.floor.on_pieces(name) <= given_out(name)
    }
  }

  var season = Season.new()
  for week in weeks {
    invariant every name: Text {
      taken_back(name) + season.floor.on_pieces(name) <= given_out(name)
    }

    for entry in week.entries {
      invariant every name: Text {
        taken_back(name) + season.floor.on_pieces(name) <= given_out(name)
      }

      _ = season.record(entry)
    }
  }

  season
}

pub fn Season.record(edit self, entry: Entry) -> Discarded {
  @apply(entry.event) catch e { fail BadLine { line: entry.line, message: "{e}" } }
}

fn Season.apply(edit self, event: Event) -> Discarded {
  // A recorded removal goes back to the store once, and nothing else ever does.
  claim if succeeds and event is :undo(_, _, _) { Store.put_back.calls.size == 1 }
  claim if event is not :undo(_, _, _) { Store.put_back never called }
  claim before Store.put_back(_, totals) {
    last Workshop.undo returned salvaged and identical(salvaged, totals)
  }

  claim if event is not :receive(_) { Store.receive never called }
  claim if event is :approve(approved) {
    succeeds and workshop.is_approval(old @floor, @floor, approved)
  }

  // The store gives out just what goes on to the pieces.
  claim if event is not :work(_, _) { Store.issue never called }
  claim if succeeds and event is :work(_, _) {
    every name: Text {
      given_out(name) == @floor.on_pieces(name) - (old @floor).on_pieces(name)
    }
  }

  // No entry makes material out of nothing.
  claim if succeeds {
    every name: Text {
      taken_back(name) + @floor.on_pieces(name) <= given_out(name) + (old @floor).on_pieces(name)
    }
  }

  match event {
    :order(size, outfits) => @floor.order(size, outfits)
    :receive(amounts) => @store.receive(materials.total(amounts))
    :approve(approved) => @floor.approve(approved)
    :work(batch, steps) => for step in steps {
      invariant every name: Text {
        given_out(name) == @floor.on_pieces(name) - (old @floor).on_pieces(name)
      }

      @store.draw(@floor.work(batch, step))
    }
    :undo(batch, step, damaged) => @store.put_back(@floor.undo(batch, step, damaged))
    :discard(batch) => return @floor.discard(batch)
  }

  []
}
