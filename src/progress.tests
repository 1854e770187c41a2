import ./refusals { Refusal }
import ./samples {
  cut, design_of, g_skirts, with_own_g, gold_plumes, halfway, sew, short_cut, skirts, stones,
  white_plumes, zigzag,
}

fn revised_to(steps: [Step]) -> Workshop {
  var floor = halfway()
  floor.approve(design_of("skirt", steps))
  floor
}

test "an outfit needs every part in its own size" {
  var floor = halfway()
  expect complete_outfits(floor)["M"] == 4

  floor.order("G", 10)
  floor.approve(design_of("hat", [cut]))
  _ = floor.work(Batch { part: "hat", size: "G", first: 1, last: 10 }, "cut")
  expect complete_outfits(floor)["M"] == 0 and complete_outfits(floor)["G"] == 0

  _ = floor.work(Batch { part: "hat", size: "M", first: 8, last: 10 }, "cut")
  expect complete_outfits(floor)["M"] == 3

  floor.approve(design_of("hat", []))
  expect complete_outfits(floor)["M"] == 4
}

test "an outfit of an earlier design counts again only if that design comes back" {
  var floor = revised_to([cut, sew, gold_plumes])
  expect complete_outfits(floor)["M"] == 0

  _ = floor.undo(skirts(1, 1), "plumes", [])
  floor.approve(design_of("skirt", [cut, sew, white_plumes]))
  expect complete_outfits(floor)["M"] == 3
  expect rework_list(floor).is_empty()
}

test "a new last step sends nothing back, but leaves nothing complete" {
  floor = revised_to([cut, sew, white_plumes, stones])
  expect rework_list(floor).is_empty() and complete_outfits(floor)["M"] == 0
}

test "the rework list groups consecutive pieces that need the same work" {
  var floor = revised_to([cut, zigzag, white_plumes])
  _ = floor.discard(skirts(2, 2), is_lost: true)
  expect rework_list(floor) == [
    Job { batch: skirts(1, 1), fate: :rework, undo: [white_plumes, sew] },
    Job { batch: skirts(3, 4), fate: :rework, undo: [white_plumes, sew] },
    Job { batch: skirts(5, 6), fate: :rework, undo: [sew] },
  ]
  expect still_to_salvage(floor) == Map.of_pairs([("white", 18)])
}

test "needs cover new work, rework and replacements" {
  expect still_needed(halfway()) == Map.of_pairs([("satin", 200), ("white", 36)])
  expect still_needed(revised_to([cut, zigzag, white_plumes]))
    == Map.of_pairs([("satin", 200), ("white", 60)])
  expect still_needed(revised_to([short_cut])) == Map.of_pairs([("satin", 800)])
}

test "a need that's too large to count is a failure" {
  var floor = halfway()
  floor.order("G", Int.max_value())
  expect still_needed(floor) fails TooLarge {}
}

test "work, needs and verdicts go by each size's own amounts" {
  var floor = halfway()
  floor.approve(with_own_g([cut, sew, white_plumes], [short_cut, sew, gold_plumes]))
  floor.order("G", 2)
  expect floor.work(g_skirts(1, 1), "cut") == Map.of_pairs([("satin", 80)])
  expect still_needed(floor) == Map.of_pairs([("satin", 280), ("white", 36), ("gold", 12)])
  expect rework_list(floor).is_empty()

  floor.approve(design_of("skirt", [cut, sew, white_plumes]))
  expect rework_list(floor) == [Job { batch: g_skirts(1, 1), fate: :give_up, undo: [] }]
  expect complete_outfits(floor)["M"] == 4
}

test "for each size, the latest approval that covers it counts" {
  var floor = halfway()
  floor.order("G", 2)
  floor.approve(with_own_g([sew], [short_cut]), :only(["G"]))
  expect floor.approved_steps("skirt", "G") == [short_cut]
  expect floor.approved_steps("skirt", each("M", "GG")) == [cut, sew, white_plumes]

  floor.approve(design_of("hat", [sew]))
  floor.approve(with_own_g([zigzag], [sew]), :only(["M"]))
  expect floor.approved_steps("skirt", "G") == [short_cut]
    and floor.approved_steps("skirt", "M") == [zigzag]

  floor.approve(design_of("skirt", [cut]))
  expect floor.approved_steps("skirt", each("M", "G", "GG")) == [cut]
}

test "a part that's new for one size is no part of another's outfit" {
  var floor = halfway()
  floor.order("G", 2)
  floor.approve(design_of("hat", [gold_plumes]), :only(["G"]))
  expect complete_outfits(floor)["M"] == 4 and still_needed(floor)["gold"] == 12
  expect floor.work(Batch { ..g_skirts(1, 1), part: "hat" }, "plumes") succeeds
  expect floor.work(Batch { ..skirts(1, 1), part: "hat" }, "plumes") fails Refusal {
    reason: :not_in_design,
    ..,
  }
}

test "a part that's dropped for one size is given up in just that size" {
  var floor = halfway()
  floor.order("G", 2)
  _ = floor.work(g_skirts(1, 2), "cut")
  floor.approve(design_of("skirt", []), :only(["G"]))
  expect rework_list(floor) == [Job { batch: g_skirts(1, 2), fate: :give_up, undo: [] }]
  expect complete_outfits(floor)["M"] == 4 and complete_outfits(floor)["G"] == 0
  expect still_needed(floor) == still_needed(halfway())
}
