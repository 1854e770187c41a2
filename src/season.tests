import random
import ./comparison

// A Season with the same floor and the same stock of these materials. A refusal spoils a Season, so
// a test that has to go on afterward tries the entry on a twin.
pub fn twin_of(original: Season, names: [Text]) -> Season {
  var store = Store.open()
  for name in names {
    on_hand = materials.Quantity.of(original.store.look_up(name).on_hand) else continue
    store.receive(Map.of_pairs([(name, on_hand)]))
  }

  Season { floor: original.floor, store }
}

// What an approval said of one part. With no sizes, it was for all of them.
data Ruling { part: Text, is_dropped: Bool, sizes: List<Text> }

// A diary of just orders, cancellations and approvals, and a plain record of what it has said.
type Wing {
  lines: List<Text> = [
    "design all", "part skirt", "step sew", "part hat", "step sew", "part cape", "step sew",
  ],
  first_lines: Map<Text, Int> = Map(),
  ordered: Map<Text, Int> = Map(),
  rulings: List<Ruling> = [],
}

fn Wing.act(edit self, edit rng: random.Rng) {
  size: Text = ["M", "G", "P", "GG", "XG"][rng.below(5)]
  match rng.below(8) {
    0..=2 => {
      @lines.push("order {size} 1")
      @ordered.increment(size)
      if not @first_lines.has(size) { @first_lines[size] = @lines.size }
    }
    3 => if (@ordered.get(size) else 0) > 0 {
      @lines.push("cancel {size} {@ordered[size]}")
      @ordered[size] = 0
    }
    else => @approve(edit rng)
  }
}

fn Wing.approve(edit self, edit rng: random.Rng) {
  sizes = if rng.below(8) == 0 { [] } else { @ordered.keys().filter(_ => rng.below(4) > 0) }
  var parts: List<Text> = ["skirt", "hat", "cape"]
  rng.shuffle(edit parts)

  name = "d{@lines.size}"
  @lines.push("design {name}")
  for part in parts[..1 + rng.below(2)] {
    is_dropped = rng.below(5) == 0
    @lines += if is_dropped { ["drop {part}"] } else { ["part {part}", "step sew"] }
    @rulings.push(Ruling { part, is_dropped, sizes })
  }

  @lines.push("approve {name}{if sizes.is_empty() { "" } else { " for {sizes.join(" ")}" }}")
}

fn Wing.latest(self, part: Text, size: Text) -> read Ruling? {
  @rulings.last_where(ruling => {
    ruling.part == part and (ruling.sizes.is_empty() or ruling.sizes.has(size))
  })
}

// Each size that's new since `earlier`, with each part that it lacks, in the order of the diary.
fn Wing.gaps(self, earlier: [Text]) -> List<(Text, Text)> {
  var gaps = List<(Text, Text)>()
  for size, _ in @first_lines {
    for Ruling { part, .. } in @rulings {
      having = earlier.count(other => @latest(part, other) is some(last) and not last.is_dropped)
      if 0 < having == earlier.size and not earlier.has(size) and @latest(part, size) is none {
        gaps.push_unique((size, part))
      }
    }
  }

  gaps
}

// Returns what came up, so that the test can tell that its diaries go far enough.
fn check_random_wing(seed: u64) -> Text {
  var rng = random.new(seed), wing = Wing {}
  for week in 1..=6 {
    earlier = wing.ordered.keys()
    wing.lines.push("week {week}")
    for _ in 0..rng.below(7) { wing.act(edit rng) }

    weeks = diary.parse(wing.lines.join("\n")).weeks
    gaps = wing.gaps(earlier)
    if gaps.first() is some((size, part)) {
      line = wing.first_lines[size]
      message = "size {size} has no {part}, which every earlier size has: "
        + "approve or drop it for {size} in week {week}"
      expect follow(weeks) fails BadLine { line, message }
      expect comparison.week_by_week([], weeks) fails BadLine { line, message }

      if wing.ordered[size] == 0 { return "a new size at 0" }
      if earlier.all(other => wing.ordered[other] == 0) { return "earlier sizes at 0" }
      if gaps.any(gap => gap.0 != size) { return "several sizes" }
      return if gaps.size > 1 { "several parts" } else { "one part" }
    }

    expect follow(weeks) succeeds
    expect comparison.week_by_week([], weeks) succeeds
  }

  "accepted"
}

test "a diary is refused just when a new size lacks a part that each earlier size has" {
  set_time_limit(120s)
  seen = Set.of(List.filled_by(300, seed => check_random_wing(u64(seed))))
  expect seen.keys().sorted() == [
    "a new size at 0",
    "accepted",
    "earlier sizes at 0",
    "one part",
    "several parts",
    "several sizes",
  ]
}
