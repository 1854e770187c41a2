// The rework list, and the trimmings that it would free.
part of progress

// A line of the rework list. `undo` is in the order that the steps come off.
pub data Job { batch: Batch, fate: Fate, undo: List<Step> }

pub fn Job.trimmings(self) -> List<Amount> {
  materials.times(@undo.flat_map(step => step.trimmings()), @batch.pieces())
}

// Consecutive pieces that need the same work share a job.
pub fn rework_list(floor: Workshop) -> List<Job> {
  // Each piece that doesn't match the approved design is listed once, and no other piece is.
  claim every ticket: Ticket {
    times_listed(result, ticket) == Int(not matches_design(floor, ticket))
  }

  claim every job in result { follows_verdicts(job, floor) }
  claim never panics

  var tickets = floor.pieces.keys().filter(ticket => floor.verdict(ticket).fate is not :carry_on)
  tickets.sort_by(ticket => floor.place_in_list(ticket))

  prove tickets.all_distinct(ticket => ticket)
  prove every ticket: Ticket { tickets.count_of(ticket) <= 1 }
  prove every ticket in tickets { not matches_design(floor, ticket) }
  prove every ticket: Ticket { tickets.has(ticket) or matches_design(floor, ticket) }
  prove every ticket: Ticket {
    tickets.count_of(ticket) == Int(not matches_design(floor, ticket))
  }

  var jobs = List<Job>()
  for at, ticket in tickets {
    invariant every other: Ticket { times_listed(jobs, other) == tickets[..at].count_of(other) }
    invariant every job in jobs { follows_verdicts(job, floor) }

    fate = floor.verdict(ticket).fate
    undo = floor.to_undo(ticket).reversed()
    if edit jobs.last() is some(job)
        and comes_right_after(ticket, job.batch)
        and job.fate == fate
        and job.undo == undo {
      job.batch.last = ticket.number
    } else {
      Ticket { part, size, number } = ticket
      jobs.push(Job { batch: Batch { part, size, first: number, last: number }, fate, undo })
    }
  }

  jobs
}

fn comes_right_after(ticket: Ticket, batch: Batch) -> Bool {
  ticket.part == batch.part and ticket.size == batch.size and ticket.number - 1 == batch.last
}

spec fn times_listed(jobs: [Job], ticket: Ticket) -> Int {
  jobs.count(job => job.batch.has(ticket))
}

// All of the piece's steps are the first approved ones.
spec fn matches_design(floor: Workshop, ticket: Ticket) -> Bool {
  agree(floor.done(ticket), floor.approved_steps(ticket.part, ticket.size), floor.done(ticket).size)
}

// For each of its pieces, the job has the verdict's fate, and the steps that the verdict doesn't
// keep.
spec fn follows_verdicts(job: Job, floor: Workshop) -> Bool {
  every ticket: Ticket {
    if job.batch.has(ticket) {
      job.fate == floor.verdict(ticket).fate
        and job.undo == floor.done(ticket)[floor.verdict(ticket).kept..].reversed()
    }
  }
}

// The pieces that a discard has to spare are just those whose line in the list shows a salvage.
pub proof fn salvage_is_listed(floor: Workshop, ticket: Ticket) {
  claim floor.has_salvage(ticket) == any job in rework_list(floor) {
    job.batch.has(ticket) and any step in job.undo { step.has_trimmings() }
  }
}

// The trimmings that the rework list would free, if none were damaged.
pub fn still_to_salvage(floor: Workshop) -> Totals {
  materials.total(rework_list(floor).flat_map(job => job.trimmings()))
}

// Counts the started pieces that have this fate.
pub fn pieces_to(floor: Workshop, fate: Fate) -> Int {
  floor.pieces.count((ticket, done) => not done.is_empty() and floor.verdict(ticket).fate == fate)
}
