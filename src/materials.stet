// Materials, and amounts of them in each one's own unit.

pub type Quantity = Int where it > 0
pub type Count = Int where it >= 0

pub data Material {
  name: Text,
  unit: Text,
  is_trimming: Bool,  // Only a trimming can be taken off a piece and used again.
}

pub data Amount { material: Material, quantity: Quantity }

// Quantities by their material's name. A material that's left out has none.
pub type Totals = Map<Text, Quantity>

pub data TooLarge {}

pub TooLarge is Shown {
  fn text(self) -> LogLine { "a total is too large to count" }
}

pub spec fn quantity_in(amounts: [Amount], name: Text) -> Int {
  amounts.sum(amount => if amount.material.name == name { amount.quantity } else { 0 })
}

pub fn total(amounts: [Amount]) -> Totals {
  claim fails == any name: Text { quantity_in(amounts, name) > Int.max_value() }
  claim if succeeds {
    every name: Text { (result.get(name) else 0) == quantity_in(amounts, name) }
  }

  var totals: Totals = Map()
  for amount in amounts {
    so_far: Int = totals.get(amount.material.name) else 0
    totals[amount.material.name] = so_far.checked_add(amount.quantity) else fail TooLarge {}
  }

  totals
}

pub fn times(amounts: [Amount], pieces: Int) -> List<Amount> {
  require pieces >= 0

  if pieces == 0 { return [] }
  amounts.map(amount => {
    Amount { ..amount, quantity: amount.quantity.checked_mul(pieces) else fail TooLarge {} }
  })
}
