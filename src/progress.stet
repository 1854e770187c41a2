// Where the workshop stands: what's complete, what's sent back, and what finishing would take.
import ./approval { Sizes }
import ./design { Design, Step }
import ./materials { Amount, TooLarge, Totals }
import ./pieces { Batch, Ticket }
import ./revision { Fate, agree }
import ./workshop { Workshop, is_approval }

// A figure for each part and size, which is 0 if it's left out. These are counted in one pass over
// the pieces, since a parade has thousands of parts and sizes.
pub type PieceCounts = Map<(Text, Text), Int>

// The complete outfits of each ordered size. Any finished pieces of one size go together, whatever
// their numbers.
pub fn complete_outfits(floor: Workshop) -> Map<Text, Int> {
  claim every size: Text { result.has(size) == floor.orders.has(size) }
  claim every size, outfits in result { is_complete(floor, size, outfits) }

  finished = finished_pieces(floor)
  var complete = Map<Text, Int>()
  for size, _ in floor.orders {
    parts = floor.parts.keys().filter(part => floor.has_part(part, size))
    complete[size] = parts.map(part => finished.get((part, size)) else 0).min() else 0
  }

  complete
}

spec fn is_complete(floor: Workshop, size: Text, outfits: Int) -> Bool {
  // Each outfit has a piece of its own for every part.
  (every part, _ in floor.parts {
    floor.approved_steps(part, size).is_empty() or outfits <= matching_pieces(floor, part, size)
  })
    // No outfit is missed, and there are none without a design.
    and if floor.parts.all((part, _) => floor.approved_steps(part, size).is_empty()) {
      outfits == 0
    } else {
      any part, _ in floor.parts {
        not floor.approved_steps(part, size).is_empty()
          and outfits == matching_pieces(floor, part, size)
      }
    }
}

pub fn finished_pieces(floor: Workshop) -> PieceCounts {
  claim every part: Text {
    every size: Text {
      (result.get((part, size)) else 0) == matching_pieces(floor, part, size)
    }
  }

  var finished: PieceCounts = Map()
  for ticket, done in floor.pieces {
    invariant every part: Text {
      every size: Text {
        (finished.get((part, size)) else 0) == floor.pieces.entry_list().count(piece => {
          not _rest.has(piece.key)
            and piece.key.part == part
            and piece.key.size == size
            and piece.value == floor.approved_steps(part, size)
        })
      }
    }

    if done == floor.approved_steps(ticket.part, ticket.size) {
      finished.increment((ticket.part, ticket.size))
    }
  }

  finished
}

spec fn matching_pieces(floor: Workshop, part: Str, size: Str) -> Int {
  floor.pieces.entry_list().count(piece => {
    piece.key.part == part
      and piece.key.size == size
      and piece.value == floor.approved_steps(part, size)
  })
}

// A line of the rework list. `undo` is in the order that the steps come off.
pub data Job { batch: Batch, fate: Fate, undo: List<Step> }

pub fn Job.trimmings(self) -> List<Amount> {
  materials.times(@undo.flat_map(step => step.trimmings()), @batch.pieces())
}

// Consecutive pieces that need the same work share a job.
pub fn rework_list(floor: Workshop) -> List<Job> {
  // Each piece that doesn't match the approved design is listed once, and no other piece is.
  claim every ticket: Ticket {
    times_listed(result, ticket) == Int(not matches_design(floor, ticket))
  }

  claim every job in result { follows_verdicts(job, floor) }
  claim never panics

  var tickets = floor.pieces.keys().filter(ticket => floor.verdict(ticket).fate is not :carry_on)
  tickets.sort_by(ticket => floor.place_in_list(ticket))

  prove tickets.all_distinct(ticket => ticket)
  prove every ticket: Ticket { tickets.count_of(ticket) <= 1 }
  prove every ticket in tickets { not matches_design(floor, ticket) }
  prove every ticket: Ticket { tickets.has(ticket) or matches_design(floor, ticket) }
  prove every ticket: Ticket {
    tickets.count_of(ticket) == Int(not matches_design(floor, ticket))
  }

  var jobs = List<Job>()
  for at, ticket in tickets {
    invariant every other: Ticket { times_listed(jobs, other) == tickets[..at].count_of(other) }
    invariant every job in jobs { follows_verdicts(job, floor) }

    fate = floor.verdict(ticket).fate
    undo = floor.to_undo(ticket).reversed()
    if edit jobs.last() is some(job)
        and comes_right_after(ticket, job.batch)
        and job.fate == fate
        and job.undo == undo {
      job.batch.last = ticket.number
    } else {
      Ticket { part, size, number } = ticket
      jobs.push(Job { batch: Batch { part, size, first: number, last: number }, fate, undo })
    }
  }

  jobs
}

fn comes_right_after(ticket: Ticket, batch: Batch) -> Bool {
  ticket.part == batch.part and ticket.size == batch.size and ticket.number - 1 == batch.last
}

spec fn times_listed(jobs: [Job], ticket: Ticket) -> Int {
  jobs.count(job => job.batch.has(ticket))
}

// All of the piece's steps are the first approved ones.
spec fn matches_design(floor: Workshop, ticket: Ticket) -> Bool {
  agree(floor.done(ticket), floor.approved_steps(ticket.part, ticket.size), floor.done(ticket).size)
}

// For each of its pieces, the job has the verdict's fate, and the steps that the verdict doesn't
// keep.
spec fn follows_verdicts(job: Job, floor: Workshop) -> Bool {
  every ticket: Ticket {
    if job.batch.has(ticket) {
      job.fate == floor.verdict(ticket).fate
        and job.undo == floor.done(ticket)[floor.verdict(ticket).kept..].reversed()
    }
  }
}

// An approval never puts a piece on the list if the piece hasn't reached the changed step, or if
// the design leaves its part alone.
pub proof fn revision_spares(
  was: Workshop,
  now: Workshop,
  approved: Design,
  sizes: Sizes,
  ticket: Ticket,
) {
  require is_approval(was, now, approved, sizes)
  require every card in approved.cards {
    card.part != ticket.part
      or agree(
        card.steps_for(ticket.size),
        was.approved_steps(ticket.part, ticket.size),
        was.done(ticket).size,
      )
  }

  claim times_listed(rework_list(now), ticket) == times_listed(rework_list(was), ticket)
}

// An approval for some sizes changes no other size's steps, rework, needs or complete outfits.
pub proof fn other_sizes_are_spared(
  was: Workshop,
  now: Workshop,
  approved: Design,
  named: List<Text>,
  size: Text,
) {
  require is_approval(was, now, approved, :only(named))
  require not named.has(size)

  claim every part: Text {
    now.approved_steps(part, size) == was.approved_steps(part, size)
  }

  claim every ticket: Ticket {
    if ticket.size == size {
      now.verdict(ticket) == was.verdict(ticket)
        and times_listed(rework_list(now), ticket) == times_listed(rework_list(was), ticket)
    }
  }

  claim if was.orders.has(size) {
    every part: Text {
      steps_left(now, count_usable_steps(now), part, size)
        == steps_left(was, count_usable_steps(was), part, size)
    }
  }

  claim complete_outfits(now).get(size) == complete_outfits(was).get(size)

  prove every part: Text {
    now.approved_steps(part, size) == was.approved_steps(part, size)
  }

  prove every part: Text {
    matching_pieces(now, part, size) == matching_pieces(was, part, size)
  }

  prove every part, _ in now.parts {
    now.approved_steps(part, size).is_empty() or was.parts.has(part)
  }

  prove every part, _ in was.parts {
    was.approved_steps(part, size).is_empty() or now.parts.has(part)
  }
}

// A revision that leaves a size's steps and amounts as they were adds none of its pieces to the
// list, whatever it does to the other sizes.
pub proof fn same_steps_are_spared(
  was: Workshop,
  now: Workshop,
  approved: Design,
  sizes: Sizes,
  ticket: Ticket,
) {
  require is_approval(was, now, approved, sizes)
  require every card in approved.cards {
    card.part != ticket.part
      or card.steps_for(ticket.size) == was.approved_steps(ticket.part, ticket.size)
  }

  claim times_listed(rework_list(now), ticket) == times_listed(rework_list(was), ticket)
}

// The pieces that a discard has to spare are just those whose line in the list shows a salvage.
pub proof fn salvage_is_listed(floor: Workshop, ticket: Ticket) {
  claim floor.has_salvage(ticket) == any job in rework_list(floor) {
    job.batch.has(ticket) and any step in job.undo { step.has_trimmings() }
  }
}

// The trimmings that the rework list would free, if none were damaged.
pub fn still_to_salvage(floor: Workshop) -> Totals {
  materials.total(rework_list(floor).flat_map(job => job.trimmings()))
}

// The materials that it would take to finish the order, with its rework and its replacements.
pub fn still_needed(floor: Workshop) -> Totals {
  usable = count_usable_steps(floor)
  var needed = List<Amount>()
  for part, _ in floor.parts {
    for size, _ in floor.orders {
      for (step, pieces) in steps_left(floor, usable, part, size) {
        needed.append(materials.times(step.amounts, pieces))
      }
    }
  }

  materials.total(needed)
}

// Each approved step, and how many of the ordered pieces still need it.
fn steps_left(floor: Workshop, usable: UsableCounts, part: Str, size: Str) -> List<(Step, Int)> {
  require floor.orders.has(size)
  proved require are_usable_counts(usable, floor)

  claim result.size == floor.approved_steps(part, size).size
  claim every at, left in result {
    left.0 == floor.approved_steps(part, size)[at]
      and left.1
        == floor.orders[size] - floor.pieces.entry_list()
          .count(piece => has_usable_step(floor, piece.key, part, size, at))
  }

  (steps, ordered) = (floor.approved_steps(part, size), floor.orders[size])
  List.filled_by(steps.size, at => (steps[at], ordered - (usable.get((part, size, at)) else 0)))
}

// For a part, a size and a place among their approved steps, how many pieces have that step and
// won't need it again.
type UsableCounts = Map<(Text, Text, Int), Int>

fn count_usable_steps(floor: Workshop) -> UsableCounts {
  claim are_usable_counts(result, floor)

  var usable: UsableCounts = Map()
  for ticket, _ in floor.pieces {
    invariant every part: Text {
      every size: Text {
        every at: Size {
          (usable.get((part, size, at)) else 0) == floor.pieces.entry_list().count(
            piece => not _rest.has(piece.key) and has_usable_step(floor, piece.key, part, size, at)
          )
        }
      }
    }

    spec before = usable
    for at in 0..usable_steps(floor, ticket) {
      invariant every key: (Text, Text, Int) {
        (usable.get(key) else 0)
          == (before.get(key) else 0)
            + Int(key.0 == ticket.part and key.1 == ticket.size and 0 <= key.2 < at)
      }

      usable.increment((ticket.part, ticket.size, at))
    }
  }

  usable
}

spec fn are_usable_counts(usable: UsableCounts, floor: Workshop) -> Bool {
  every part: Text {
    every size: Text {
      every at: Size {
        (usable.get((part, size, at)) else 0) == floor.pieces.entry_list()
          .count(piece => has_usable_step(floor, piece.key, part, size, at))
      }
    }
  }
}

// The piece is of this part and size, has the approved step at this place, and won't need it again.
spec fn has_usable_step(floor: Workshop, ticket: Ticket, part: Str, size: Str, at: Int) -> Bool {
  verdict = floor.verdict(ticket)
  ticket.part == part and ticket.size == size and verdict.fate is not :give_up and at < verdict.kept
}

// A piece that's given up has none, whatever stays on it, since its replacement needs every step.
fn usable_steps(floor: Workshop, ticket: Ticket) -> Int {
  verdict = floor.verdict(ticket)
  if verdict.fate is :give_up { 0 } else { verdict.kept }
}

// Counts the started pieces that have this fate.
pub fn pieces_to(floor: Workshop, fate: Fate) -> Int {
  floor.pieces.count((ticket, done) => not done.is_empty() and floor.verdict(ticket).fate == fate)
}
