// Lays the figures out as tables.
import unicode
import ./comparison { Both, Comparison, Row }
import ./design { Step }
import ./materials { Material }
import ./pieces { Batch }
import ./progress { Job }
import ./store { Store }
import ./workshop { Workshop }

pub fn stock(catalog: [Material], floor: Workshop, store: Store) -> Text {
  needed = progress.still_needed(floor)
  short = store.shortages(needed)
  to_salvage = progress.still_to_salvage(floor)

  var rows: List<List<Text>> = [
    [
      "Material", "Unit", "Received", "Issued", "Salvaged", "On hand", "Needed", "Short",
      "To salvage",
    ],
  ]
  for Material { name, unit, .. } in catalog {
    bin = store.look_up(name)
    booked = [bin.received, bin.issued, bin.salvaged, bin.on_hand].map(figure => "{figure}")
    ahead =
      [needed.get(name), short.get(name), to_salvage.get(name)].map(figure => "{figure else 0}")
    rows.push([name, unit] + booked + ahead)
  }

  unicode.format_table(rows, [:left, :left] + List.filled(7, unicode.Align.right))
}

pub fn rework(floor: Workshop) -> Text {
  summary = "Started pieces: {progress.pieces_to(floor, :carry_on)} to continue, "
    + "{progress.pieces_to(floor, :rework)} to rework, "
    + "{progress.pieces_to(floor, :give_up)} to give up.\n"

  jobs = progress.rework_list(floor)
  if jobs.is_empty() { return summary }

  header: List<Text> = ["Part", "Size", "Numbers", "Fate", "What to do", "To salvage"]
  summary + "\n" + unicode.format_table([header] + jobs.map(job_row), [])
}

fn job_row(job: Job) -> List<Text> {
  Batch { part, size, first, last } = job.batch
  numbers = if first == last { "{first}" } else { "{first}-{last}" }

  var actions = job.undo.map(step => "undo {step.name}")
  if job.fate is :give_up { actions.push("discard") }
  salvage = materials.total(job.trimmings()).map((name, quantity) => "{quantity} {name}")

  [part, size, numbers, job.fate.name.replace("_", " "), actions.join(", "), salvage.join(", ")]
}

pub fn cards(catalog: [Material], floor: Workshop) -> Text {
  var rows: List<List<Text>> = [["Part", "Size", "Design", "Finished", "One piece takes"]]
  finished_counts = progress.finished_pieces(floor)
  for lot in floor.lots() {
    if lot.is_dropped() { continue }
    finished = "{finished_counts.get((lot.part, lot.size)) else 0} of {lot.ordered}"
    takes = one_piece_takes(catalog, lot.approved.steps)
    rows.push([lot.part, lot.size, lot.approved.design, finished, takes])
  }

  unicode.format_table(rows, [])
}

fn one_piece_takes(catalog: [Material], steps: [Step]) -> Text {
  totals = materials.total(steps.flat_map(step => step.amounts))
  catalog.filter_map(material => "{try totals.get(material.name)} {material.name}").join(", ")
}

pub fn side_by_side(compared: Comparison) -> Text {
  var title = "Week {compared.week}"
  if not compared.approved.is_empty() { title += ": approved {compared.approved.join(", ")}" }

  header: List<Text> = ["", "", "Old", "New", "Difference"]
  rows = [header]
    + section("Complete outfits", compared.outfits)
    + section("Sent back", compared.sent_back)
    + section("Shortages", compared.shortages)

  "{title}\n{unicode.format_table(rows, [:left, :left, :right, :right, :right])}"
}

fn section(heading: Str, rows: [Row]) -> List<List<Text>> {
  if rows.is_empty() { return [[heading, "none"]] }

  var lines = List<List<Text>>()
  for index, row in rows {
    var cells: List<Text> = [
      if index == 0 { heading } else { "" },
      row.label,
      "{row.by_old}",
      "{row.by_new}",
    ]
    difference = row.by_new - row.by_old
    if difference != 0 {
      cells.push(if difference > 0 { "+{difference}" } else { "{difference}" })
    }

    lines.push(cells)
  }

  lines
}

pub fn stages(both: Both) -> Text {
  var rows: List<List<Text>> = [["Part", "Size", "Pieces at each stage"]]
  for lot in both.season.floor.lots() {
    if lot.is_dropped() { continue }
    counts =
      both.tracker.at_each_stage(lot.part, lot.size).map(((stage, pieces)) => "{pieces} {stage}")
    rows.push([lot.part, lot.size, counts.join(", ")])
  }

  unicode.format_table(rows, [])
}
