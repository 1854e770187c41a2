// Takes both trackers through the same weeks, and sets their answers side by side.
import ./diary { Week }
import ./materials { Material }
import ./old_tracker { OldTracker }
import ./progress { Job }
import ./season { Season }

pub data Row { label: Text, by_old: Int, by_new: Int }

// How things stood at the end of a week. The last two lists leave out rows where both say 0.
pub data Comparison {
  week: Int,
  approved: List<Text>,
  outfits: List<Row>,
  sent_back: List<Row>,
  shortages: List<Row>,
}

pub type Both { pub readonly season: Season, pub readonly tracker: OldTracker }

pub fn Both.new() -> Both { Both { season: Season.new(), tracker: OldTracker.open() } }

pub fn Both.follow(edit self, week: Week) {
  discarded = @season.follow_week(week)
  for at, entry in week.entries { @tracker.record(entry.event, discarded[at]) }
}

pub fn week_by_week(catalog: [Material], weeks: [Week]) -> List<Comparison> {
  var both = Both.new()
  weeks.map(week => {
    both.follow(week)
    Comparison {
      week: week.number,
      approved: week.entries.filter_map(entry => {
        match entry.event {
          :approve(approved, :every_size) => approved.name
          :approve(approved, :only(sizes)) => "{approved.name} for {sizes.join(" ")}"
          else => none
        }
      }),
      outfits: both.outfits(),
      sent_back: both.sent_back().filter(has_a_figure),
      shortages: both.shortages(catalog).filter(has_a_figure),
    }
  })
}

fn has_a_figure(row: Row) -> Bool { row.by_old > 0 or row.by_new > 0 }

fn Both.outfits(self) -> List<Row> {
  progress.complete_outfits(@season.floor).map((size, outfits) => Row {
    label: size,
    by_old: @tracker.complete_outfits(size),
    by_new: outfits,
  })
}

// The old tracker has no piece numbers, so the lists can only be compared by their counts.
fn Both.sent_back(self) -> List<Row> {
  by_old = @tracker.sent_back()
  var by_new: progress.PieceCounts = Map()
  for Job { batch, .. } in progress.rework_list(@season.floor) {
    by_new.get_or_insert((batch.part, batch.size), 0) += batch.pieces()
  }

  @season.floor.lots().map(lot => Row {
    label: "{lot.part} {lot.size}",
    by_old: by_old.get((lot.part, lot.size)) else 0,
    by_new: by_new.get((lot.part, lot.size)) else 0,
  })
}

fn Both.shortages(self, catalog: [Material]) -> List<Row> {
  by_old = @tracker.shortages()
  by_new = @season.store.shortages(progress.still_needed(@season.floor))
  catalog.map(material => Row {
    label: "{material.name} ({material.unit})",
    by_old: by_old.get(material.name) else 0,
    by_new: by_new.get(material.name) else 0,
  })
}
