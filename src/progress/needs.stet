// The materials that finishing the order would take.
part of progress

// This includes the rework, and a replacement for each piece that's given up.
pub fn still_needed(floor: Workshop) -> Totals {
  usable = count_usable_steps(floor)
  var needed = List<Amount>()
  for lot in floor.lots() {
    for (step, pieces) in steps_left(floor, usable, lot.part, lot.size) {
      needed.append(materials.times(step.amounts, pieces))
    }
  }

  materials.total(needed)
}

// Each approved step, and how many of the ordered pieces still need it.
fn steps_left(floor: Workshop, usable: UsableCounts, part: Str, size: Str) -> List<(Step, Int)> {
  proved require are_usable_counts(usable, floor)

  claim result.size == floor.approved_steps(part, size).size
  claim every at, left in result {
    left.0 == floor.approved_steps(part, size)[at]
      and left.1
        == floor.ordered(size) - floor.pieces.entry_list()
          .count(piece => has_usable_step(floor, piece.key, part, size, at))
  }

  (steps, ordered) = (floor.approved_steps(part, size), floor.ordered(size))
  List.filled_by(steps.size, at => (steps[at], ordered - (usable.get((part, size, at)) else 0)))
}

// For a part, a size and a place among their approved steps, how many pieces have that step and
// won't need it again.
type UsableCounts = Map<(Text, Text, Int), Int>

fn count_usable_steps(floor: Workshop) -> UsableCounts {
  claim are_usable_counts(result, floor)

  var usable: UsableCounts = Map()
  for ticket, _ in floor.pieces {
    invariant every part: Text {
      every size: Text {
        every at: Size {
          (usable.get((part, size, at)) else 0) == floor.pieces.entry_list().count(
            piece => not _rest.has(piece.key) and has_usable_step(floor, piece.key, part, size, at)
          )
        }
      }
    }

    spec before = usable
    for at in 0..usable_steps(floor, ticket) {
      invariant every key: (Text, Text, Int) {
        (usable.get(key) else 0)
          == (before.get(key) else 0)
            + Int(key.0 == ticket.part and key.1 == ticket.size and 0 <= key.2 < at)
      }

      usable.increment((ticket.part, ticket.size, at))
    }
  }

  usable
}

spec fn are_usable_counts(usable: UsableCounts, floor: Workshop) -> Bool {
  every part: Text {
    every size: Text {
      every at: Size {
        (usable.get((part, size, at)) else 0) == floor.pieces.entry_list()
          .count(piece => has_usable_step(floor, piece.key, part, size, at))
      }
    }
  }
}

// The piece is of this part and size, has the approved step at this place, and won't need it again.
spec fn has_usable_step(floor: Workshop, ticket: Ticket, part: Str, size: Str, at: Int) -> Bool {
  verdict = floor.verdict(ticket)
  ticket.part == part and ticket.size == size and verdict.fate is not :give_up and at < verdict.kept
}

// A piece that's given up has none, whatever stays on it, since its replacement needs every step.
fn usable_steps(floor: Workshop, ticket: Ticket) -> Int {
  verdict = floor.verdict(ticket)
  if verdict.fate is :give_up { 0 } else { verdict.kept }
}
