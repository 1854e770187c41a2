// A Season with the same floor and the same stock of these materials. A refusal spoils a Season, so
// a test that has to go on afterward tries the entry on a twin.
pub fn twin_of(original: Season, names: [Text]) -> Season {
  var store = Store.open()
  for name in names {
    on_hand = materials.Quantity.of(original.store.look_up(name).on_hand) else continue
    store.receive(Map.of_pairs([(name, on_hand)]))
  }

  Season { floor: original.floor, store }
}
