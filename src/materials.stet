// Materials, and amounts of them in each one's own unit.

pub type Quantity = Int where it > 0

pub data Material {
  name: Text,
  unit: Text,
  is_trimming: Bool,  // Only a trimming can be taken off a piece and used again.
}

pub data Amount { material: Material, quantity: Quantity }
