// Follows the diary the new way: the workshop decides, and the Python store books the materials.
import ./design { Step }
import ./diary { BadLine, Entry, Event, Week }
import ./materials
import ./store { Store }
import ./workshop { Workshop }

pub type Season { pub readonly floor: Workshop, pub readonly store: Store }

// The steps that were on each piece that an entry threw away.
pub type Discarded = List<List<Step>>

pub fn Season.new() -> Season { Season { floor: Workshop.new(), store: Store.open() } }

pub fn follow(weeks: [Week]) -> Season {
  var season = Season.new()
  for week in weeks {
    for entry in week.entries { _ = season.record(entry) }
  }

  season
}

pub fn Season.record(edit self, entry: Entry) -> Discarded {
  @apply(entry.event) catch e { fail BadLine { line: entry.line, message: "{e}" } }
}

fn Season.apply(edit self, event: Event) -> Discarded {
  // A recorded removal goes back to the store once, and nothing else ever does.
  claim if succeeds and event is :undo(_, _, _) { Store.put_back.calls.size == 1 }
  claim if event is not :undo(_, _, _) { Store.put_back never called }
  claim before Store.put_back(_, totals) {
    last Workshop.undo returned salvaged and identical(salvaged, totals)
  }

  claim if event is not :receive(_) { Store.receive never called }
  claim if event is :approve(approved) {
    succeeds and workshop.is_approval(old @floor, @floor, approved)
  }

  match event {
    :order(size, outfits) => @floor.order(size, outfits)
    :receive(amounts) => @store.receive(materials.total(amounts))
    :approve(approved) => @floor.approve(approved)
    :work(batch, steps) => for step in steps { @store.draw(@floor.work(batch, step)) }
    :undo(batch, step, damaged) => @store.put_back(@floor.undo(batch, step, damaged))
    :discard(batch) => return @floor.discard(batch)
  }

  []
}
