// A design has a card for each part of the outfit, and a card lists that part's steps in order.
import ./materials { Amount, quantity_in }

// Any difference between two steps makes one a change to the other.
pub data Step {
  name: Text,
  pattern: Text = "",          // The designer's words for how it's done, such as "waves".
  is_permanent: Bool = false,  // Cutting and gluing can't be undone, and seal the steps beneath.
  amounts: List<Amount> = [],  // What one piece takes.
}

// How much of a material this step puts on as a trimming. Claims use this in place of
// `trimmings`, so that a slip there can't change what's claimed.
pub spec fn Step.as_trimming(self, name: Text) -> Int {
  claim 0 <= result <= quantity_in(@amounts, name)

  @amounts.sum(amount => {
    if amount.material.is_trimming and amount.material.name == name { amount.quantity } else { 0 }
  })
}

pub fn Step.trimmings(self) -> List<Amount> {
  claim every name: Text { quantity_in(result, name) == @as_trimming(name) }

  @amounts.filter(amount => amount.material.is_trimming)
}

pub fn Step.has_trimmings(self) -> Bool {
  claim result == any amount in @amounts { amount.material.is_trimming }

  @amounts.any(amount => amount.material.is_trimming)
}

// A card with no steps drops its part from the outfit.
pub data Card {
  part: Text,
  steps: List<Step>,
  by_size: Map<Text, List<Step>> = Map(),  // All the steps of each size that has its own amounts.
}

pub fn Card.steps_for(self, size: Str) -> [Step] {
  claim if @by_size.has(size) { result == @by_size[size] } else { result == @steps }

  @by_size.get(size) else @steps
}

// A revision is a design too, with cards for just the parts that it changes.
pub data Design { name: Text, cards: List<Card> }
