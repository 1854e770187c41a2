// The old tracker's materials store, which the command keeps in use. store.py answers the port.
import ./materials { Count, TooLarge, Totals }

pub foreign type Store

// All that has happened to one material.
pub data Bin { received: Count, issued: Count, salvaged: Count, on_hand: Count }

pub port Stores {
  Store.open() -> Store
  Store.receive(edit self, totals: Totals)
  Store.issue(edit self, totals: Totals)
  Store.put_back(edit self, totals: Totals)
  Store.look_up(self, material: Str) readonly -> Bin fails TooLarge
  Store.shortages(self, needs: Totals) readonly -> Totals
}

// How much of a material a function has told the store to book as delivered, to give out, and to
// take back.
pub spec fn delivered(name: Text) -> Int {
  Store.receive.calls.sum(call => call.args.totals.get(name) else 0)
}

pub spec fn given_out(name: Text) -> Int {
  Store.issue.calls.sum(call => call.args.totals.get(name) else 0)
}

pub spec fn taken_back(name: Text) -> Int {
  Store.put_back.calls.sum(call => call.args.totals.get(name) else 0)
}

pub data NotInStock { material: Text, wanted: Int, on_hand: Int }

pub NotInStock is Shown {
  fn text(self) -> Text {
    "this takes {@wanted} {@material}, but the store has {@on_hand}"
  }
}

// The Python store lets a bin be overdrawn, so the command takes materials only through this.
pub fn Store.draw(edit self, totals: Totals) {
  claim before Store.issue(_, issued) {
    every name, wanted in issued {
      any Store.look_up(_, asked) returned bin { asked == name and wanted <= bin.on_hand }
    }
  }

  // It takes all that was asked for, or nothing.
  claim if succeeds {
    every name: Text { given_out(name) == (totals.get(name) else 0) }
  }

  claim if fails { Store.issue never called }

  // It only refuses if the store has said that it's short, or couldn't say.
  claim succeeds
    or Store.look_up failed _
    or any Store.look_up(_, asked) returned bin { (totals.get(asked) else 0) > bin.on_hand }

  for material, wanted in totals {
    on_hand = @look_up(material).on_hand
    if wanted > on_hand { fail NotInStock { material, wanted, on_hand } }
  }

  @issue(totals)
}
