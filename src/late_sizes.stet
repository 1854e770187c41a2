// Refuses a week in which a new size goes without a part that all the earlier sizes have.
import ./diary { BadLine, Entry, Week }
import ./workshop { Workshop }

// The size was first ordered in the week that went from `was` to `now`. There are sizes from
// earlier weeks, and each has the part, but no approval has set or dropped it for this one.
pub spec fn is_left_out(was: Workshop, now: Workshop, size: Text, part: Text) -> Bool {
  now.orders.has(size)
    and not was.orders.has(size)
    and not was.orders.is_empty()
    and (every earlier, _ in was.orders { not now.approved_steps(part, earlier).is_empty() })
    and now.in_force(part, size) is none
}

// The sizes that are first ordered in one week, each with the line of that order. At the end of the
// week, all the other ordered sizes are the earlier ones.
pub type NewSizes { week: Int, pub readonly first_lines: Map<Text, Int> }

// `floor` is as it stands before the week.
pub fn NewSizes.of(week: Week, floor: Workshop) -> NewSizes {
  claim every size: Text {
    result.first_lines.has(size)
      == (has_order_for(week.entries, size) and not floor.orders.has(size))
  }

  var first_lines = Map<Text, Int>()
  for entry in week.entries {
    if entry.event is :order(size, _) and not floor.orders.has(size) and not first_lines.has(size) {
      first_lines[size] = entry.line
    }
  }

  NewSizes { week: week.number, first_lines }
}

pub spec fn has_order_for(entries: [Entry], size: Text) -> Bool {
  any entry in entries { entry.event is :order(named, _) and named == size }
}

// `floor` is as it stands at the end of the week. Of several gaps, the refusal names the size that
// was ordered first, and then the part that was approved first.
pub fn NewSizes.check(self, floor: Workshop) {
  claim if succeeds {
    every size, _ in @first_lines {
      every part: Text { not @is_missing(floor, size, part) }
    }
  }

  // With no earlier sizes, there's nothing to compare the new ones with.
  if floor.orders.all((size, _) => @first_lines.has(size)) { return }

  for size, line in @first_lines {
    for part, in_force in floor.parts {
      is_set_or_dropped = in_force.for_size(size) is not none
      if not is_set_or_dropped
          and floor.orders.all(
            (other, _) => @first_lines.has(other) or floor.has_part(part, other)
          ) {
        message = "size {size} has no {part}, which every earlier size has: "
          + "approve or drop it for {size} in week {@week}"
        fail BadLine { line, message }
      }
    }
  }
}

// This is `is_left_out`, for code that doesn't have the floor as it was.
spec fn NewSizes.is_missing(self, floor: Workshop, size: Text, part: Text) -> Bool {
  (any other, _ in floor.orders { not @first_lines.has(other) })
    and (every other, _ in floor.orders {
      @first_lines.has(other) or not floor.approved_steps(part, other).is_empty()
    })
    and floor.in_force(part, size) is none
}
