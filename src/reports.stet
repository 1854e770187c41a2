// Lays the figures out as tables.
import unicode
import ./materials { Material }
import ./progress { Job }
import ./store { Store }
import ./workshop { Batch, Workshop }

pub fn stock(catalog: [Material], floor: Workshop, store: Store) -> Text {
  needed = progress.still_needed(floor)
  short = store.shortages(needed)
  to_salvage = progress.still_to_salvage(floor)

  var rows: List<List<Text>> = [
    [
      "Material", "Unit", "Received", "Issued", "Salvaged", "On hand", "Needed", "Short",
      "To salvage",
    ],
  ]
  for Material { name, unit, .. } in catalog {
    bin = store.look_up(name)
    booked = [bin.received, bin.issued, bin.salvaged, bin.on_hand].map(figure => "{figure}")
    ahead =
      [needed.get(name), short.get(name), to_salvage.get(name)].map(figure => "{figure else 0}")
    rows.push([name, unit] + booked + ahead)
  }

  unicode.format_table(rows, [:left, :left] + List.filled(7, unicode.Align.right))
}

pub fn rework(floor: Workshop) -> Text {
  summary = "Started pieces: {progress.pieces_to(floor, :carry_on)} to continue, "
    + "{progress.pieces_to(floor, :rework)} to rework, "
    + "{progress.pieces_to(floor, :give_up)} to give up.\n"

  jobs = progress.rework_list(floor)
  if jobs.is_empty() { return summary }

  header: List<Text> = ["Part", "Size", "Numbers", "Fate", "What to do", "To salvage"]
  summary + "\n" + unicode.format_table([header] + jobs.map(job_row), [])
}

fn job_row(job: Job) -> List<Text> {
  Batch { part, size, first, last } = job.batch
  numbers = if first == last { "{first}" } else { "{first}-{last}" }

  var actions = job.undo.map(step => "undo {step.name}")
  if job.fate is :give_up { actions.push("discard") }
  salvage = materials.total(job.trimmings()).map((name, quantity) => "{quantity} {name}")

  [part, size, numbers, job.fate.name.replace("_", " "), actions.join(", "), salvage.join(", ")]
}
