// The old tracker's materials store, which the command keeps in use. store.py answers the port.
import ./materials { TooLarge, Totals }

pub foreign type Store

pub type Count = Int where it >= 0

// All that has happened to one material.
pub data Bin { received: Count, issued: Count, salvaged: Count, on_hand: Count }

pub port Stores {
  Store.open() -> Store
  Store.receive(edit self, totals: Totals)
  Store.issue(edit self, totals: Totals)
  Store.put_back(edit self, totals: Totals)
  Store.look_up(self, material: Str) readonly -> Bin fails TooLarge
  Store.shortages(self, needs: Totals) readonly -> Totals
}

pub data NotInStock { material: Text, wanted: Int, on_hand: Int }

pub NotInStock is Shown {
  fn text(self) -> Text {
    "this takes {@wanted} {@material}, but the store has {@on_hand}"
  }
}

// The Python store lets a bin be overdrawn, so the command takes materials only through this.
pub fn Store.draw(edit self, totals: Totals) {
  claim before Store.issue(_, issued) {
    every name, wanted in issued {
      any Store.look_up(_, asked) returned bin { asked == name and wanted <= bin.on_hand }
    }
  }

  for material, wanted in totals {
    on_hand = @look_up(material).on_hand
    if wanted > on_hand { fail NotInStock { material, wanted, on_hand } }
  }

  @issue(totals)
}
