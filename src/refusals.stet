// Why the workshop refuses a line, and the words that say so.
import ./materials { Count }
import ./pieces { Ticket }

pub type Reason =
  | not_ordered
  | not_in_design
  | sent_back
  | finished
  | next_step_is(Text)
  | nothing_to_undo
  | top_step_is(Text)
  | not_started
  | salvage_first(next_step: Text, Disposal)

// The lines that throw pieces away, and how each can say that the trimmings really went too.
pub table Disposal | if_lost: Str {
  discard          | "end this line with lost if they went with it"
  cancel           | "discard it as lost, before its number is cancelled"
}

pub data Refusal { ticket: Ticket, reason: Reason }

pub Refusal is Shown {
  fn text(self) -> Text {
    why = match @reason {
      :not_ordered => "hasn't been ordered"
      :not_in_design => "isn't a part of the approved design"
      :sent_back => "doesn't match the approved design, so it's on the rework list"
      :finished => "is already finished"
      :next_step_is(name) => "needs {name} next"
      :nothing_to_undo => "has nothing to undo"
      :top_step_is(name) => "needs {name} undone next"
      :not_started => "hasn't been started"
      :salvage_first(name, disposal) =>
        "has trimmings to salvage: undo {name} next, or {disposal.if_lost}"
    }

    "{@ticket.part} {@ticket.size} {@ticket.number} {why}"
  }
}

pub data TooManyDamaged { material: Text, removed: Int }

pub TooManyDamaged is Shown {
  fn text(self) -> Text {
    "more {@material} is damaged than the {@removed} that could be salvaged"
  }
}

pub data TooManyCancelled { size: Text, ordered: Count }

pub TooManyCancelled is Shown {
  fn text(self) -> Text {
    "this cancels more than the {@ordered} on order in size {@size}"
  }
}
