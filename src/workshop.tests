import ./samples {
  cut, design_of, g_skirts, gold_plumes, halfway, scrap_of, sew, short_cut, skirts, stones,
  trimming, varnish, white_plumes, zigzag,
}

test "work takes each piece's materials" {
  var floor = halfway()
  expect floor.work(skirts(5, 6), "plumes") == Map.of_pairs([("white", 12)])
}

test "work has to be the next step of an ordered piece" {
  var floor = halfway()
  expect floor.work(skirts(7, 7), "plumes") fails Refusal { reason: :next_step_is("sew"), .. }
  expect floor.work(skirts(4, 4), "plumes") fails Refusal { reason: :finished, .. }
  expect floor.work(skirts(11, 11), "cut") fails Refusal { reason: :not_ordered, .. }
  expect floor.work(Batch { ..skirts(1, 1), part: "hat" }, "cut") fails Refusal {
    reason: :not_in_design,
    ..,
  }
}

test "a revision stops the pieces that it sends back, and no others" {
  var floor = halfway()
  floor.approve(design_of("skirt", [cut, zigzag, white_plumes]))
  expect floor.work(skirts(5, 5), "plumes") fails Refusal { reason: :sent_back, .. }
  expect floor.work(skirts(7, 8), "sew").is_empty()
}

test "orders add up" {
  var floor = halfway()
  floor.order("M", 5)
  expect floor.orders["M"] == 15
  expect floor.order("M", Int.max_value()) fails TooLarge {}
}

fn changed_to_gold() -> Workshop {
  var floor = halfway()
  floor.approve(design_of("skirt", [cut, sew, gold_plumes]))
  floor
}

test "a removal that's written twice is refused, even after the piece is reworked" {
  var floor = changed_to_gold()
  expect floor.undo(skirts(1, 4), "plumes", []) == Map.of_pairs([("white", 24)])
  expect floor.undo(skirts(1, 4), "plumes", []) fails Refusal { reason: :nothing_to_undo, .. }
  expect floor.work(skirts(1, 4), "plumes") == Map.of_pairs([("gold", 24)])
  expect floor.undo(skirts(1, 4), "plumes", []) fails Refusal { reason: :nothing_to_undo, .. }
}

fn salvage_with(damaged: [Amount]) -> Totals {
  var floor = changed_to_gold()
  floor.undo(skirts(1, 2), "plumes", damaged)
}

test "damaged trimmings aren't salvaged" {
  expect salvage_with([trimming("white", 5)]) == Map.of_pairs([("white", 7)])
  expect salvage_with([trimming("white", 12)]).is_empty()
  expect salvage_with([trimming("white", 7), trimming("white", 6)]) fails TooManyDamaged {
    material: "white",
    removed: 12,
  }

  expect salvage_with([trimming("gold", 1)]) fails TooManyDamaged { material: "gold", removed: 0 }
}

test "steps come off last first, and only their trimmings are salvaged" {
  var floor = halfway()
  floor.approve(design_of("skirt", [cut, sew, white_plumes, stones]))
  _ = floor.work(skirts(1, 1), "stones")
  floor.approve(design_of("skirt", [short_cut]))
  expect floor.undo(skirts(1, 1), "plumes", []) fails Refusal { reason: :top_step_is("stones"), .. }
  expect floor.undo(skirts(1, 1), "stones", []) == Map.of_pairs([("stone", 20)])
}

test "a discarded piece's number is free for a new one" {
  var floor = halfway()
  expect floor.discard(skirts(6, 7), is_lost: false)
    == [scrap_of("skirt", 6, [cut, sew]), scrap_of("skirt", 7, [cut])]
  expect floor.discard(skirts(7, 7), is_lost: false) fails Refusal { reason: :not_started, .. }
  expect floor.work(skirts(6, 7), "cut") == Map.of_pairs([("satin", 200)])
}

test "a refused discard names the first piece with something to salvage, and its top step" {
  var floor = halfway()
  floor.approve(design_of("skirt", [cut, sew, white_plumes, Step { name: "hem" }]))
  _ = floor.work(skirts(2, 3), "hem")
  floor.approve(design_of("skirt", [each(cut, short_cut), sew, gold_plumes]))
  _ = floor.undo(skirts(1, 1), "plumes", [])
  expect floor.discard(skirts(1, 8), is_lost: false) fails Refusal {
    ticket: Ticket { part: "skirt", size: "M", number: 2 },
    reason: :salvage_first("hem", :discard),
  }
}

test "a discard is refused at its lowest number that's unstarted or has something to salvage" {
  var floor = changed_to_gold()
  _ = floor.discard(skirts(2, 2), is_lost: true)
  expect floor.discard(skirts(1, 3), is_lost: false) fails Refusal {
    reason: :salvage_first(_, _),
    ..,
  }

  expect floor.discard(skirts(2, 3), is_lost: false) fails Refusal { reason: :not_started, .. }
}

test "trimmings that aren't listed to be salvaged don't stop a discard" {
  var floor = halfway()
  top = each(Step { name: "hem" }, varnish)
  floor.approve(design_of("skirt", [cut, sew, white_plumes, top]))
  _ = floor.work(skirts(1, 1), top.name)

  // The hem is sent back and the plumes stay, or the varnish seals them on a piece that's given up.
  floor.approve(design_of("skirt", [cut, sew, white_plumes]))
  expect floor.verdict(skirts(1, 1).ticket(1)).fate is not :carry_on
  expect floor.discard(skirts(1, 8), is_lost: false).size == 8
}

test "a piece that was nothing but trimmings can be discarded once they're off" {
  var floor = Workshop.new()
  floor.order("M", 1)
  floor.approve(design_of("skirt", [white_plumes]))
  _ = floor.work(skirts(1, 1), "plumes")
  floor.approve(design_of("skirt", []))
  _ = floor.undo(skirts(1, 1), "plumes", [])
  expect floor.discard(skirts(1, 1), is_lost: false).size == 1
}

test "a batch can end at the largest number" {
  var floor = Workshop.new()
  floor.order("M", Int.max_value())
  floor.approve(design_of("skirt", [white_plumes]))
  last_two = skirts(Int.max_value() - 1, Int.max_value())
  expect floor.work(last_two, "plumes") == Map.of_pairs([("white", 12)])
  floor.approve(design_of("skirt", [gold_plumes]))
  expect floor.undo(last_two, "plumes", []) == Map.of_pairs([("white", 12)])
  expect floor.discard(last_two, is_lost: false).size == 2
}

fn hats(first: Quantity, last: Quantity) -> Batch { Batch { ..skirts(first, last), part: "hat" } }

test "a cancellation discards each part's highest numbers, in just its own size" {
  var floor = halfway()
  floor.order("G", 10)
  floor.approve(design_of("hat", [sew]))
  _ = floor.work(g_skirts(7, 10), "cut")
  _ = floor.work(hats(9, 10), "sew")
  _ = floor.work(hats(7, 8), "sew")
  floor.approve(design_of("hat", if each(false, true) { [sew] } else { [] }))  // It may be dropped.

  // With 100 more, it goes through the pieces and not the numbers.
  more = each(1, 100)
  floor.order("M", more)
  expect floor.cancel("M", more + 3) == [
    scrap_of("skirt", 8, [cut]),
    scrap_of("hat", 8, [sew]),
    scrap_of("hat", 9, [sew]),
    scrap_of("hat", 10, [sew]),
  ]
  expect floor.orders == Map.of_pairs([("M", 7), ("G", 10)])
  expect floor.pieces.size == 7 + 1 + 4
}

test "a cancelled number can't be worked on until it's ordered again, and then starts afresh" {
  var floor = halfway()
  _ = floor.cancel("M", 5)
  expect floor.work(skirts(6, 6), each("cut", "plumes")) fails Refusal { reason: :not_ordered, .. }
  floor.order("M", 1)
  expect floor.work(skirts(6, 6), "cut") == Map.of_pairs([("satin", 100)])
}

test "a size can be cancelled down to 0 and no further, and keeps its place" {
  var floor = halfway()
  floor.order("G", 1)
  expect floor.cancel("M", 11) fails TooManyCancelled { size: "M", ordered: 10 }
  expect floor.cancel("M", 10).size == 8
  expect floor.cancel("M", 1) fails TooManyCancelled { size: "M", ordered: 0 }
  expect floor.cancel("P", 1) fails TooManyCancelled { size: "P", ordered: 0 }
  expect floor.orders.keys() == ["M", "G"] and floor.orders["M"] == 0
}

test "a cancellation is refused while one of its pieces has trimmings to salvage" {
  var floor = changed_to_gold()
  _ = floor.discard(skirts(1, 1), is_lost: true)
  expect floor.cancel("M", 6).size == 4
  expect floor.cancel("M", 2) fails Refusal {
    ticket: Ticket { part: "skirt", size: "M", number: 3 },
    reason: :salvage_first("plumes", :cancel),
  }
}

test "a cancellation takes a piece whose steps have all been undone" {
  var floor = Workshop.new()
  floor.order("M", 1)
  floor.approve(design_of("skirt", [white_plumes]))
  _ = floor.work(skirts(1, 1), "plumes")
  floor.approve(design_of("skirt", [gold_plumes]))
  _ = floor.undo(skirts(1, 1), "plumes", [])
  expect floor.cancel("M", 1) == [scrap_of("skirt", 1, [])] and floor.pieces.is_empty()
}

test "the largest order can be cancelled" {
  var floor = halfway()
  floor.order("M", Int.max_value() - 10)
  _ = floor.work(skirts(Int.max_value() - 1, Int.max_value()), "cut")
  expect floor.cancel("M", 1) == [scrap_of("skirt", Int.max_value(), [cut])]
  expect floor.cancel("M", Int.max_value() - 8)
    == [scrap_of("skirt", 8, [cut]), scrap_of("skirt", Int.max_value() - 1, [cut])]
}
