// Lays the figures out as tables.
import unicode
import ./materials { Material }
import ./progress
import ./store { Store }
import ./workshop { Workshop }

pub fn stock(catalog: [Material], floor: Workshop, store: Store) -> Text {
  needed = progress.still_needed(floor)
  short = store.shortages(needed)
  to_salvage = progress.still_to_salvage(floor)

  var rows: List<List<Text>> = [
    [
      "Material", "Unit", "Received", "Issued", "Salvaged", "On hand", "Needed", "Short",
      "To salvage",
    ],
  ]
  for Material { name, unit, .. } in catalog {
    bin = store.look_up(name)
    booked = [bin.received, bin.issued, bin.salvaged, bin.on_hand].map(figure => "{figure}")
    ahead =
      [needed.get(name), short.get(name), to_salvage.get(name)].map(figure => "{figure else 0}")
    rows.push([name, unit] + booked + ahead)
  }

  unicode.format_table(rows, [:left, :left] + List.filled(7, unicode.Align.right))
}
