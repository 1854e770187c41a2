// Decides what the approved steps mean for one piece.
//
// A verdict is never stored. It's worked out from the steps that are on the piece, so revisions
// that overlap, or that the designer takes back, need no handling of their own.
import ./design { Step }

pub type Fate =
  | carry_on  // All that's on the piece is approved.
  | rework    // It can be taken back to where it matches the approved steps.
  | give_up   // It can't be used, so it gives up the trimmings that can be reached.

// The piece's first `kept` steps stay, and the rest are to be undone, last first.
pub data Verdict { fate: Fate, kept: Size }

// `done` is the steps on the piece. `approved` is empty if the part has been dropped.
pub fn judge(done: [Step], approved: [Step]) -> Verdict {
  claim result.kept <= done.size

  // A piece is left alone just when all of its steps are the first approved ones.
  claim (result.fate is :carry_on) == agree(done, approved, done.size)
  claim if result.fate is :carry_on { result.kept == done.size }

  // Nobody is told to undo a permanent step.
  claim can_undo_to(done, result.kept)

  // Rework goes back to the first changed step, and no further.
  claim if result.fate is :rework {
    approved.size > 0
      and agree(done, approved, result.kept)
      and not agree(done, approved, result.kept + 1)
  }

  // No piece is given up while its part is wanted and some amount of undoing would save it.
  claim if result.fate is :give_up and approved.size > 0 {
    every kept in 0..=done.size {
      not (can_undo_to(done, kept) and agree(done, approved, kept))
    }
  }

  // One that's given up loses each trimming that can be reached, and the undoing stops there.
  claim if result.fate is :give_up {
    every at in 0..result.kept { not (can_undo_to(done, at) and done[at].has_trimmings()) }
  }

  claim if result.fate is :give_up and result.kept < done.size { done[result.kept].has_trimmings() }

  matching = done.common_prefix(approved).size
  if matching == done.size { return Verdict { fate: :carry_on, kept: done.size } }

  sealed = if done.find_last_where(step => step.is_permanent) is some(at) { at + 1 } else { 0 }
  if sealed <= matching and not approved.is_empty() {
    return Verdict { fate: :rework, kept: matching }
  }

  var kept = sealed
  while kept < done.size and not done[kept].has_trimmings() { kept += 1 }
  Verdict { fate: :give_up, kept }
}

// Both have at least `count` steps, and those are the same.
pub spec fn agree(a: [Step], b: [Step], count: Int) -> Bool {
  count <= a.size and count <= b.size and every at in 0..count { a[at] == b[at] }
}

spec fn can_undo_to(done: [Step], kept: Int) -> Bool {
  every at in 0..done.size { at < kept or not done[at].is_permanent }
}

// A revision makes no difference to a piece that hasn't reached the changed step, even if an
// earlier revision has sent that piece back.
pub proof fn later_steps_make_no_difference(done: [Step], approved: [Step], revised: [Step]) {
  require agree(approved, revised, done.size)

  claim judge(done, revised) == judge(done, approved)
}
