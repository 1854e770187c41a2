import ./samples { cut, design_of, halfway, skirts, white_plumes, zigzag }

test "work takes each piece's materials" {
  var floor = halfway()
  expect floor.work(skirts(5, 6), "plumes") == Map.of_pairs([("white", 12)])
}

test "work has to be the next step of an ordered piece" {
  var floor = halfway()
  expect floor.work(skirts(7, 7), "plumes") fails Refusal { reason: :next_step_is("sew"), .. }
  expect floor.work(skirts(4, 4), "plumes") fails Refusal { reason: :finished, .. }
  expect floor.work(skirts(11, 11), "cut") fails Refusal { reason: :not_ordered, .. }
  expect floor.work(Batch { ..skirts(1, 1), part: "hat" }, "cut") fails Refusal {
    reason: :no_card,
    ..,
  }
}

test "a revision stops the pieces that it sends back, and no others" {
  var floor = halfway()
  floor.approve(design_of("skirt", [cut, zigzag, white_plumes]))
  expect floor.work(skirts(5, 5), "plumes") fails Refusal { reason: :sent_back, .. }
  expect floor.work(skirts(7, 8), "sew").is_empty()
}

test "orders add up" {
  var floor = halfway()
  floor.order("M", 5)
  expect floor.orders["M"] == 15
  expect floor.order("M", Int.max_value()) fails TooLarge {}
}
