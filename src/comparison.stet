// Takes both trackers through the same weeks, and sets their answers side by side.
import ./diary { Week }
import ./materials { Material }
import ./old_tracker { OldTracker }
import ./progress
import ./season { Season }

pub data Row { label: Text, by_old: Int, by_new: Int }

// How things stood at the end of a week. The last two lists leave out rows where both say 0.
pub data Comparison {
  week: Int,
  approved: List<Text>,
  outfits: List<Row>,
  sent_back: List<Row>,
  shortages: List<Row>,
}

pub type Both { pub readonly season: Season, pub readonly tracker: OldTracker }

pub fn Both.new() -> Both { Both { season: Season.new(), tracker: OldTracker.open() } }

pub fn Both.follow(edit self, week: Week) {
  discarded = @season.follow_week(week)
  for at, entry in week.entries { @tracker.record(entry.event, discarded[at]) }
}

pub fn week_by_week(catalog: [Material], weeks: [Week]) -> List<Comparison> {
  var both = Both.new()
  weeks.map(week => {
    both.follow(week)
    Comparison {
      week: week.number,
      approved: week.entries.filter_map(entry => {
        match entry.event {
          :approve(approved, :every_size) => approved.name
          :approve(approved, :only(sizes)) => "{approved.name} for {sizes.join(" ")}"
          else => none
        }
      }),
      outfits: both.outfits(),
      sent_back: both.sent_back().filter(has_a_figure),
      shortages: both.shortages(catalog).filter(has_a_figure),
    }
  })
}

fn has_a_figure(row: Row) -> Bool { row.by_old > 0 or row.by_new > 0 }

fn Both.outfits(self) -> List<Row> {
  @season.floor.orders.map((size, _) => Row {
    label: size,
    by_old: @tracker.complete_outfits(size),
    by_new: progress.complete_outfits(@season.floor, size),
  })
}

// The old tracker has no piece numbers, so the lists can only be compared by their counts.
fn Both.sent_back(self) -> List<Row> {
  batches = progress.rework_list(@season.floor).map(job => job.batch)
  var rows = List<Row>()
  for part, _ in @season.floor.cards {
    for size, _ in @season.floor.orders {
      listed = batches.filter(batch => batch.part == part and batch.size == size)
      rows.push(Row {
        label: "{part} {size}",
        by_old: @tracker.sent_back(part, size),
        by_new: listed.sum(batch => batch.pieces()),
      })
    }
  }

  rows
}

fn Both.shortages(self, catalog: [Material]) -> List<Row> {
  by_old = @tracker.shortages()
  by_new = @season.store.shortages(progress.still_needed(@season.floor))
  catalog.map(material => Row {
    label: "{material.name} ({material.unit})",
    by_old: by_old.get(material.name) else 0,
    by_new: by_new.get(material.name) else 0,
  })
}
