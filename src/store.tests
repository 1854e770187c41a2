// These call the real Python store.

fn plumes(quantity: materials.Quantity) -> Totals { Map.of_pairs([("plume", quantity)]) }

test "a bin shows what came in, went out and came back" {
  var store = Store.open()
  store.receive(plumes(10))
  store.draw(plumes(10))
  store.put_back(plumes(4))
  expect store.look_up("plume") == Bin { received: 10, issued: 10, salvaged: 4, on_hand: 4 }
  expect store.look_up("paetê") == Bin { received: 0, issued: 0, salvaged: 0, on_hand: 0 }
}

test "a draw that's short of one material takes none" {
  var store = Store.open()
  store.receive(plumes(10))
  expect store.draw(Map.of_pairs([("plume", 3), ("satin", 1)])) fails NotInStock {
    material: "satin",
    wanted: 1,
    on_hand: 0,
  }

  expect store.look_up("plume").on_hand == 10
}

test "a shortage is the need beyond the stock" {
  var store = Store.open()
  store.receive(plumes(10))
  expect store.shortages(plumes(10)).is_empty()
  expect store.shortages(plumes(11)) == plumes(1)
}

test "a figure that outgrows an Int is a failure" {
  var store = Store.open()
  store.receive(plumes(Int.max_value()))
  expect store.look_up("plume").on_hand == Int.max_value()
  store.receive(plumes(1))
  expect store.look_up("plume") fails TooLarge {}
}
