// These pin down what the real Python tracker does, faults included.
import ./design { Step }
import ./samples {
  cut, design_of, g_skirts, gold_plumes, satin, scrap_of, sew, short_cut, with_own_g, skirts,
  stones, trimming, white_plumes,
}

// Ten skirts are ordered. Two are finished, three more have their stones, and three more are cut.
fn tracker_of_ten_skirts() -> OldTracker {
  var tracker = OldTracker.open()
  events: List<Event> = [
    :order("M", 10),
    :receive([satin(1050), trimming("stone", 100), trimming("white", 60)]),
    :approve(Frozen.of(design_of("skirt", [cut, stones, white_plumes])), :every_size),
    :work(skirts(1, 2), ["cut", "stones", "plumes"]),
    :work(skirts(3, 5), ["cut", "stones"]),
    :work(skirts(6, 8), ["cut"]),
  ]
  for event in events { tracker.record(event, []) }
  tracker
}

fn OldTracker.revise(edit self, steps: [Step]) {
  @record(:approve(Frozen.of(design_of("skirt", steps)), :every_size), [])
}

fn OldTracker.skirts_sent_back(self) -> Int { @sent_back().get(("skirt", "M")) else 0 }

test "it counts the pieces at each stage, the outfits and the shortages" {
  tracker = tracker_of_ten_skirts()
  expect tracker.at_each_stage("skirt", "M") == [("cut", 3), ("stones", 3), ("plumes", 2)]
  expect tracker.complete_outfits("M") == 2
  expect tracker.shortages() == Map.of_pairs([("stone", 100)])
}

test "removals and discards come off its counts" {
  var tracker = tracker_of_ten_skirts()
  tracker.record(:undo(skirts(1, 1), "plumes", []), [])
  tracker.record(:discard(skirts(5, 6), false), [
    scrap_of("skirt", 5, [cut, stones]),
    scrap_of("skirt", 6, [cut]),
  ])
  expect tracker.at_each_stage("skirt", "M") == [("cut", 2), ("stones", 3), ("plumes", 1)]
}

test "a cancellation lowers its order, and its pieces come off like any discards" {
  var tracker = tracker_of_ten_skirts()
  tracker.revise([cut, stones, white_plumes])
  tracker.record(:cancel("M", 4), [scrap_of("skirt", 7, [cut]), scrap_of("skirt", 8, [cut])])
  expect tracker.at_each_stage("skirt", "M") == [("cut", 1), ("stones", 3), ("plumes", 2)]
  expect tracker.skirts_sent_back() == 6 - 2
  expect tracker.shortages()["satin"] == 4 * 105 - 225
}

test "a revision sends back all that's half made, and still counts the finished outfits" {
  var tracker = tracker_of_ten_skirts()
  tracker.revise([cut, stones, gold_plumes])
  expect tracker.skirts_sent_back() == 6 and tracker.complete_outfits("M") == 2

  tracker.record(:work(skirts(3, 4), ["plumes"]), [])
  expect tracker.skirts_sent_back() == 4
}

test "each revision books the same trimmings in, before any has come off" {
  var tracker = tracker_of_ten_skirts()
  tracker.revise([cut, stones, gold_plumes])
  expect tracker.shortages()["stone"] == 160 - 60
  tracker.revise([cut, sew, stones, gold_plumes])
  expect tracker.shortages()["stone"] == 160 - 120
}

test "it budgets each size's own amounts, and a change to one size sends back the others too" {
  var tracker = tracker_of_ten_skirts()
  tracker.approve(
    with_own_g([cut, stones, white_plumes], [short_cut, stones, gold_plumes]).cards[0]
  )
  expect tracker.skirts_sent_back() == 6

  tracker.record(:order("G", 2), [])
  tracker.record(:work(g_skirts(1, 1), ["cut"]), [])
  expect tracker.shortages()["gold"] == 12
  expect tracker.shortages()["satin"] == 8 * 105 + 2 * 85 - 225
}

test "an approval by size reaches only those sizes, until a plain one replaces it" {
  var tracker = tracker_of_ten_skirts()
  tracker.record(:order("G", 2), [])
  tracker.record(:approve(Frozen.of(with_own_g([sew], [short_cut])), :only(["G"])), [])
  tracker.record(:approve(Frozen.of(design_of("hat", [sew])), :only(["G"])), [])
  expect tracker.at_each_stage("skirt", "G") == [("cut", 0)]
  expect tracker.skirts_sent_back() == 0 and tracker.complete_outfits("M") == 2
  expect tracker.shortages()["stone"] == 100

  tracker.record(:order("GG", 1), [])
  expect tracker.at_each_stage("skirt", "GG") == [("cut", 0), ("stones", 0), ("plumes", 0)]

  tracker.revise([sew])
  expect tracker.at_each_stage("skirt", "G") == [("sew", 0)]
}

test "it goes by the steps' names, when one is renamed, added, removed or moved" {
  (names, stages, complete, sent_back_next) = each(
    ("cut stones plumes", "3 cut, 3 stones, 2 plumes", 2, 6),
    ("cut stones feathers", "3 cut, 5 stones, 0 feathers", 0, 8),
    ("cut beads plumes", "6 cut, 0 beads, 2 plumes", 2, 6),
    ("shape stones plumes", "0 shape, 3 stones, 2 plumes", 2, 6),
    ("cut stones plumes hem", "3 cut, 3 stones, 2 plumes, 0 hem", 0, 8),
    ("cut sew stones plumes", "3 cut, 0 sew, 3 stones, 2 plumes", 2, 6),
    ("cut stones", "3 cut, 5 stones", 5, 3),
    ("cut plumes", "6 cut, 2 plumes", 2, 6),
    ("stones plumes", "3 stones, 2 plumes", 2, 6),
    ("cut plumes stones", "3 cut, 0 plumes, 5 stones", 5, 3),
    ("stones cut plumes", "0 stones, 6 cut, 2 plumes", 2, 6),
  )
  var tracker = tracker_of_ten_skirts()
  tracker.revise(names.words().map(name => Step { name }))
  counts = tracker.at_each_stage("skirt", "M").map(((stage, pieces)) => "{pieces} {stage}")
  expect counts.join(", ") == stages
  expect tracker.complete_outfits("M") == complete and tracker.skirts_sent_back() == 6

  tracker.revise([cut, stones, white_plumes])
  expect tracker.complete_outfits("M") == 2 and tracker.skirts_sent_back() == sent_back_next
}
