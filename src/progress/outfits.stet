// Finished pieces and complete outfits.
part of progress

// The complete outfits of each ordered size. Any finished pieces of one size go together, whatever
// their numbers.
pub fn complete_outfits(floor: Workshop) -> Map<Text, Int> {
  claim every size: Text { result.has(size) == floor.orders.has(size) }
  claim every size, outfits in result { is_complete(floor, size, outfits) }

  finished = finished_pieces(floor)
  var complete = Map<Text, Int>()
  for size, _ in floor.orders {
    parts = floor.parts.keys().filter(part => floor.has_part(part, size))
    complete[size] = parts.map(part => finished.get((part, size)) else 0).min() else 0
  }

  complete
}

spec fn is_complete(floor: Workshop, size: Text, outfits: Int) -> Bool {
  // Each outfit has a piece of its own for every part.
  (every part, _ in floor.parts {
    floor.approved_steps(part, size).is_empty() or outfits <= matching_pieces(floor, part, size)
  })
    // No outfit is missed, and there are none without a design.
    and if floor.parts.all((part, _) => floor.approved_steps(part, size).is_empty()) {
      outfits == 0
    } else {
      any part, _ in floor.parts {
        not floor.approved_steps(part, size).is_empty()
          and outfits == matching_pieces(floor, part, size)
      }
    }
}

pub fn finished_pieces(floor: Workshop) -> PieceCounts {
  claim every part: Text {
    every size: Text {
      (result.get((part, size)) else 0) == matching_pieces(floor, part, size)
    }
  }

  var finished: PieceCounts = Map()
  for ticket, done in floor.pieces {
    invariant every part: Text {
      every size: Text {
        (finished.get((part, size)) else 0) == floor.pieces.entry_list().count(piece => {
          not _rest.has(piece.key)
            and piece.key.part == part
            and piece.key.size == size
            and piece.value == floor.approved_steps(part, size)
        })
      }
    }

    if done == floor.approved_steps(ticket.part, ticket.size) {
      finished.increment((ticket.part, ticket.size))
    }
  }

  finished
}

spec fn matching_pieces(floor: Workshop, part: Str, size: Str) -> Int {
  floor.pieces.entry_list().count(piece => {
    piece.key.part == part
      and piece.key.size == size
      and piece.value == floor.approved_steps(part, size)
  })
}
