// Writes random diaries, and checks the command's answers against a plain model of the workshop.
// The old tracker follows them too. It has to agree until the first revision, and always has to
// give the figures that README.md describes.
import random
import ./diary { BadLine, Entry, Event }
import ./reports
import ./revision { Fate }

// The model's steps are letters, and its cards and pieces are strings of them.
table Letter | step: Str | pattern: Str | satin: Int | white: Int | gold: Int | is_permanent: Bool {
  c          | "cut"     | ""           | 3          | 0          | 0         | true
  k          | "cut"     | ""           | 2          | 0          | 0         | true
  s          | "sew"     | ""           | 1          | 0          | 0         | false
  z          | "sew"     | "zig zag"    | 1          | 0          | 0         | false
  h          | "hem"     | ""           | 0          | 0          | 0         | false
  e          | "hem"     | ""           | 1          | 0          | 1         | false
  v          | "varnish" | ""           | 0          | 1          | 0         | true
  t          | "stones"  | ""           | 0          | 0          | 1         | false
  p          | "stones"  | ""           | 0          | 0          | 1         | true
  w          | "plumes"  | ""           | 0          | 2          | 0         | false
  g          | "plumes"  | ""           | 0          | 0          | 2         | false
  b          | "braid"   | "waves"      | 1          | 2          | 1         | false
  r          | "braid"   | "waves"      | 2          | 0          | 0         | false
  f          | "braid"   | "feathers"   | 1          | 2          | 1         | false
}

fn Letter.takes(self) -> List<(Text, Int)> {
  all: List<(Text, Int)> = [("satin", @satin), ("white", @white), ("gold", @gold)]
  all.filter(((_, quantity)) => quantity > 0)
}

const cards: List<Text> = [
  "csw", "csg", "cs", "cswt", "cwst", "ksw", "ctvw", "cstvg", "sw", "tw", "", "czw", "cswh", "pw",
  "cbh", "cfh", "bw",
]

const parts: List<Text> = ["skirt", "hat"]
const sizes: List<Text> = ["M", "G", "P"]
const stocked: List<Text> = ["satin", "white", "gold"]

fn letter_at(steps: Str, at: Int) -> Letter {
  Letter.from_name(steps[at..at + 1]) else panic("a card has only Letters")
}

fn letters_of(steps: Str) -> List<Letter> { List.filled_by(steps.size, at => letter_at(steps, at)) }

// One part of an approved design, with its card written out for each size.
data Approval { design: Text, part: Text, only: List<Text>?, by_size: Map<Text, Text> }

type Model {
  ordered: Map<Text, Int> = Map.of_pairs([("M", 3), ("G", 3)]),
  approvals: List<Approval> = [],
  pieces: Map<(Text, Text, Int), Text> = Map(),
  stock: Map<Text, Int> = Map.of(stocked, name => (name, 0)),
}

fn Model.latest(self, part: Text, size: Text) -> read Approval? {
  @approvals.last_where(approval => approval.part == part and (approval.only else sizes).has(size))
}

fn Model.card(self, part: Text, size: Text) -> Text {
  if @latest(part, size) is some(approval) { approval.by_size[size] } else { "" }
}

fn Model.finished(self, part: Text, size: Text) -> Int {
  @pieces.count((key, piece) => key.0 == part and key.1 == size and piece == @card(part, size))
}

fn Model.piece(self, part: Text, size: Text, number: Int) -> Text {
  @pieces.get((part, size, number)) else ""
}

// Unpicks a step at a time, as a person would. Returns whether the piece can be used, and the steps
// that are worth taking off.
fn unpick(piece: Str, card: Str) -> (Bool, List<Letter>) {
  var off = List<Letter>()
  for left in reverse 0..=piece.size {
    if card.starts_with(piece[..left]) and (card != "" or piece == "") { return (true, off) }
    if left == 0 or letter_at(piece, left - 1).is_permanent { break }
    off.push(letter_at(piece, left - 1))
  }

  while off.last() is some(step) and step.white + step.gold == 0 { _ = off.pop() }
  (false, off)
}

data Slip { part: Text, size: Text, first: Int, last: Int }

fn Model.work(edit self, slip: Slip, steps: [Text]) -> Bool {
  if slip.last > @ordered[slip.size] { return false }
  card = @card(slip.part, slip.size)
  for number in slip.first..=slip.last {
    for step in steps {
      piece = @piece(slip.part, slip.size, number)
      if piece == card or not card.starts_with(piece) { return false }
      next = letter_at(card, piece.size)
      if next.step != step { return false }
      for (name, quantity) in next.takes() { @stock[name] -= quantity }
      @pieces[(slip.part, slip.size, number)] = piece + next.name
    }
  }

  @stock.all((_, on_hand) => on_hand >= 0)
}

fn Model.undo(edit self, slip: Slip, step: Str, damaged_white: Int) -> Bool {
  white_before = @stock["white"]
  for number in slip.first..=slip.last {
    piece = @piece(slip.part, slip.size, number)
    top = unpick(piece, @card(slip.part, slip.size)).1.first() else return false
    if top.step != step { return false }
    @stock["white"] += top.white
    @stock["gold"] += top.gold
    @pieces[(slip.part, slip.size, number)] = piece[..piece.size - 1]
  }

  @stock["white"] -= damaged_white
  @stock["white"] >= white_before
}

fn Model.discard(edit self, slip: Slip, is_lost: Bool) -> Bool {
  for number in slip.first..=slip.last {
    off = unpick(@piece(slip.part, slip.size, number), @card(slip.part, slip.size)).1
    if not is_lost and off.sum(letter => letter.white + letter.gold) > 0 { return false }
    if @pieces.swap_remove((slip.part, slip.size, number)) is none { return false }
  }

  true
}

// It's as if each started piece with one of the highest numbers had a plain discard of its own.
fn Model.cancel(edit self, size: Text, outfits: Int) -> Bool {
  if outfits > (@ordered.get(size) else 0) { return false }
  for _ in 0..outfits {
    number = @ordered[size]
    for part in parts {
      slip = Slip { part, size, first: number, last: number }
      if @pieces.has((part, size, number)) and not @discard(slip, is_lost: false) { return false }
    }

    @ordered[size] -= 1
  }

  true
}

// Now and then it runs past the order.
fn Model.random_slip(self, edit rng: random.Rng) -> Slip {
  size = @ordered.keys()[rng.below(@ordered.size)]
  highest = max(@ordered[size] + Int(rng.below(8) == 0), 1)
  first = 1 + rng.below(highest)
  Slip { part: parts[rng.below(2)], size, first, last: first + rng.below(highest - first + 1) }
}

// An action is chosen in proportion to its odds.
table Action | odds: Size {
  approve    | 3
  order      | 2
  cancel     | 1
  discard    | 2
  receive    | 6
  undo       | 10
  work       | 19
}

const action_pool: List<Action> = Action.all.flat_map(action => List.filled(action.odds, action))

// Returns the lines of a random entry, and whether it can have happened.
fn Model.act(edit self, edit rng: random.Rng) -> (Text, Bool) {
  slip = @random_slip(edit rng)
  batch = "{slip.part} {slip.size} {slip.first}-{slip.last}"
  (piece, card) = (@piece(slip.part, slip.size, slip.first), @card(slip.part, slip.size))

  match action_pool[rng.below(action_pool.size)] {
    :approve => {
      revised = if rng.below(3) == 0 { parts } else { [slip.part] }
      chosen: List<(Text, Text)> = revised.map(part => (part, cards[rng.below(cards.size)]))
      named = @ordered.keys().filter(size => size == slip.size or rng.below(3) == 0)
      only: List<Text>? = if rng.below(3) == 0 { named } else { none }
      (@approve(chosen, only, edit rng), true)
    }
    :order => {
      (size, outfits) = (sizes[rng.below(sizes.size)], 1 + rng.below(2))
      @ordered.get_or_insert(size, 0) += outfits
      ("order {size} {outfits}", true)
    }
    :cancel => {
      (size, outfits) = (sizes[rng.below(sizes.size)], 1 + rng.below(3))
      ("cancel {size} {outfits}", @cancel(size, outfits))
    }
    :discard => {
      is_lost = rng.below(2) == 0
      ("discard {batch}{if is_lost { " lost" } else { "" }}", @discard(slip, is_lost))
    }
    :receive => {
      name = stocked[rng.below(stocked.size)]
      @stock[name] += 12
      ("receive 12 {name}", true)
    }
    :undo if piece != "" => {
      step = letter_at(piece, piece.size - 1).step
      if rng.below(4) > 0 { return ("undo {batch} {step}", @undo(slip, step, 0)) }
      ("undo {batch} {step} damaged 3 white", @undo(slip, step, 3))
    }
    // A piece with nothing on it to undo is worked on instead.
    :undo | :work => {
      steps: List<Text> = List.filled_by([1, 1, 2, 3][rng.below(4)], ahead => {
        at = piece.size + ahead
        if at < card.size { letter_at(card, at).step } else { "plumes" }
      })

      ("work {batch} {steps.join(" ")}", @work(slip, steps))
    }
  }
}

// Approves a design with these cards, and returns its lines. Some of its steps get amounts by size.
fn Model.approve(
  edit self,
  revised: [(Text, Text)],
  only: List<Text>?,
  edit rng: random.Rng,
) -> Text {
  design = "d{@approvals.size}"
  var text = "design {design}\n"
  for (part, card) in revised {
    text += "{if card == "" { "drop" } else { "part" }} {part}\n"
    var by_size: Map<Text, Text> = Map.of(sizes, size => (size, ""))
    for at in 0..card.size {
      letter = letter_at(card, at)
      text += "{letter.title()}{letter.amounts(edit rng)}\n"
      variants =
        Letter.all.filter(other => other.title() == letter.title() and not other.takes().is_empty())
      for size in sizes {
        var own = letter
        if rng.below(4) == 0 {
          own = variants[rng.below(variants.size)]
          text += "for {size}{own.amounts(edit rng)}\n"
        }

        by_size[size] += own.name
      }
    }

    @approvals.push(Approval { design, part, only, by_size })
  }

  text + "approve {design}" + if only is some(named) { " for {named.join(" ")}" } else { "" }
}

fn Letter.title(self) -> Text {
  "{if @is_permanent { "permanent " } else { "" }}step {@step} {@pattern}"
}

// A step's materials are listed in any order, which mustn't count as a change.
fn Letter.amounts(self, edit rng: random.Rng) -> Text {
  var amounts = @takes().map(((name, quantity)) => "{quantity} {name}")
  rng.shuffle(edit amounts)
  if amounts.is_empty() { "" } else { ": {amounts.join(", ")}" }
}

// Each entry is read alone after these lines. The draft names the parts, so that one can be
// dropped, and the first week names the sizes, so that an approval can.
const heading = "material satin u\ntrimming white u\ntrimming gold u\n"
  + "design draft\npart skirt\nstep sew\npart hat\nstep sew\n"
  + "week 1\norder M 1\norder G 1\norder P 1\nweek 2\n"

fn followed(entries: [Entry]) -> Both {
  var both = Both.new()
  both.follow(Week { number: 1, entries })
  both
}

fn expect_same(model: Model, both: Both) {
  var sent_back = List<Text>(), needed = Map.of(stocked, name => (name, 0))
  var to_salvage = copy needed, fates = List<Fate>()
  for part in parts {
    for size, ordered in model.ordered {
      card = model.card(part, size)
      for number in 1..=ordered {
        piece = model.piece(part, size, number)
        (is_usable, off) = unpick(piece, card)
        if not is_usable or not off.is_empty() {
          sent_back.push("{part} {size} {number} {is_usable} {off.map(letter => letter.step)}")
        }

        if piece != "" {
          fates.push(
            if not is_usable { :give_up } else if off.is_empty() { :carry_on } else { :rework }
          )
        }

        to_salvage["white"] += off.sum(letter => letter.white)
        to_salvage["gold"] += off.sum(letter => letter.gold)
        for at in (if is_usable { piece.size - off.size } else { 0 })..card.size {
          for (name, quantity) in letter_at(card, at).takes() { needed[name] += quantity }
        }
      }
    }
  }

  var listed = List<Text>()
  for job in progress.rework_list(both.season.floor) {
    for number in job.batch.first..=job.batch.last {
      undo = job.undo.map(step => step.name)
      listed.push("{job.batch.part} {job.batch.size} {number} {job.fate is :rework} {undo}")
    }
  }

  expect listed == sent_back
  for fate in Fate.all {
    expect progress.pieces_to(both.season.floor, fate) == fates.count(each => each == fate)
  }

  for row in both.outfits() {
    wanted = parts.filter(part => model.card(part, row.label) != "")
    expect row.by_new == (wanted.map(part => model.finished(part, row.label)).min() else 0)
  }

  shortages =
    both.shortages(stocked.map(name => Material { name, unit: "u", is_trimming: name != "satin" }))
  salvage = progress.still_to_salvage(both.season.floor)
  for index, name in stocked {
    expect (salvage.get(name) else 0) == to_salvage[name]
    expect both.season.store.look_up(name).on_hand == model.stock[name]
    expect shortages[index].by_new == max(needed[name] - model.stock[name], 0)
  }
}

fn expect_same_cards(model: Model, both: Both, catalog: [Material]) {
  var rows = List<Text>()
  for part in parts {
    for size, ordered in model.ordered {
      card = model.card(part, size)
      letters = letters_of(card)
      expect both.tracker.at_each_stage(part, size).map(stage => stage.0)
        == letters.map(letter => "{letter.step}")
      if model.latest(part, size) is some(approval) and card != "" {
        takes = letters.flat_map(letter => letter.takes())
        totals = stocked.filter_map(name => {
          total = takes.filter(taken => taken.0 == name).sum(taken => taken.1)
          if total > 0 { " {total} {name}" } else { none }
        })

        finished = "{model.finished(part, size)} of {ordered}"
        rows.push("{part} {size} {approval.design} {finished}{totals.join(",")}")
      }
    }
  }

  printed = reports.cards(catalog, both.season.floor)
  expect printed.lines()[1..].map(line => line.words().list().join(" ")) == rows
}

// The old tracker's tally for a step: the pieces that have one of that name, from any design.
fn Model.tally(self, part: Text, size: Text, step: Str) -> Int {
  @pieces.count((key, piece) => {
    key.0 == part and key.1 == size and letters_of(piece).any(letter => letter.step == step)
  })
}

// The largest tally of the card's steps from this place on.
fn Model.reached(self, part: Text, size: Text, at: Int) -> Int {
  letters_of(@card(part, size))[at..].map(letter => @tally(part, size, letter.step)).max() else 0
}

// The tally of the card's last step.
fn Model.taken_as_finished(self, part: Text, size: Text) -> Int {
  @reached(part, size, max(@card(part, size).size - 1, 0))
}

// What the old tracker remembers, besides its tallies.
type OldBooks {
  sent_back: Map<(Text, Text), Int> = Map(),
  stock: Map<Text, Int> = Map.of(stocked, name => (name, 0)),
}

fn OldBooks.follow(edit self, event: Event, was: Model, now: Model) {
  if event is :receive(_) | :work(_, _) {
    for name in stocked { @stock[name] += now.stock[name] - was.stock[name] }
  }

  for part in parts {
    for size, _ in was.ordered {
      finished = was.taken_as_finished(part, size)
      edit count = @sent_back.get_or_insert((part, size), 0)
      if now.latest(part, size) != was.latest(part, size) {
        count =
          (Letter.all.map(letter => was.tally(part, size, letter.step)).max() else 0) - finished
        for at, letter in letters_of(was.card(part, size)) {
          @stock["white"] += letter.white * (was.reached(part, size, at) - finished)
          @stock["gold"] += letter.gold * (was.reached(part, size, at) - finished)
        }
      } else {
        newly_finished = max(now.taken_as_finished(part, size) - finished, 0)
        gone =
          was.pieces.count((key, _) => (key.0, key.1) == (part, size) and not now.pieces.has(key))
        count = max(count - newly_finished - gone, 0)
      }
    }
  }
}

fn expect_old_figures(model: Model, books: OldBooks, both: Both, catalog: [Material]) {
  var sent_back = List<Text>(), needed = Map.of(stocked, name => (name, 0))
  for part in parts {
    for size, ordered in model.ordered {
      count = books.sent_back.get((part, size)) else 0
      if count > 0 { sent_back.push("{part} {size} {count}") }

      stages = both.tracker.at_each_stage(part, size)
      for at, letter in letters_of(model.card(part, size)) {
        reached = model.reached(part, size, at)
        expect stages[at].1 == reached - model.reached(part, size, at + 1)
        done = max(reached - count, model.taken_as_finished(part, size))
        for (name, quantity) in letter.takes() { needed[name] += quantity * (ordered - done) }
      }
    }
  }

  expect both.sent_back().filter(row => row.by_old > 0).map(row => "{row.label} {row.by_old}")
    == sent_back
  expect both.tracker.sent_back().size == sent_back.size
  expect both.shortages(catalog).map(row => row.by_old)
    == stocked.map(name => max(needed[name] - books.stock[name], 0))
  for row in both.outfits() {
    wanted = parts.filter(part => model.card(part, row.label) != "")
    expect row.by_old == (wanted.map(part => model.taken_as_finished(part, row.label)).min() else 0)
  }
}

fn kind_of(event: Event) -> Str {
  match event {
    :order(size, _) => if size == "P" { "order a new size" } else { "order more" }
    :cancel(_, _) => "cancel"
    :receive(_) => "receive"
    :approve(_, :only(named)) => if named.size > 1 {
      "approve for several sizes"
    } else {
      "approve for a size"
    }
    :approve(approved, :every_size) => if approved.cards.size > 1 {
      "approve two parts"
    } else {
      "approve"
    }
    :work(_, steps) => if steps.size > 1 { "work several steps" } else { "work" }
    :undo(_, _, [_, ..]) => "damage"
    :undo(_, step, _) => if step == "braid" { "undo several materials" } else { "undo" }
    :discard(_, true) => "discard as lost"
    :discard(batch, false) => if batch.pieces() > 1 { "discard several" } else { "discard" }
  }
}

// Returns what came up on the way, so that the test can tell that its diaries go far enough.
fn check_random_diary(seed: u64) -> Set<Text> {
  var rng = random.new(seed), model = Model {}
  first_design = model.approve([("skirt", "csw"), ("hat", "csw")], none, edit rng)
  book = diary.parse(heading + "order M 3\norder G 3\n" + first_design)
  var entries = book.weeks[1].entries, both = followed(entries)
  var seen = Set<Text>(), is_revised = false, books = OldBooks {}
  for _ in 0..200 {
    var after = model
    (lines, is_possible) = after.act(edit rng)
    added = copy diary.parse(heading + lines).weeks[1].entries
    var twin = season.twin_of(both.season, stocked)
    if not is_possible {
      expect twin.record(added[0]) fails BadLine { .. }
      if added[0].event is :cancel(size, outfits) and outfits <= (model.ordered.get(size) else 0) {
        seen.add("cancel refused for salvage")
      }

      continue
    }

    expect twin.record(added[0]) succeeds

    if added[0].event is :approve(_, _) and not is_revised {
      is_revised = true
      so_far = week_by_week(book.materials.values(), [Week { number: 1, entries }])[0]
      for row in so_far.outfits + so_far.sent_back + so_far.shortages {
        expect row.by_old == row.by_new
      }
    }

    if added[0].event is :cancel(size, _) {
      if after.pieces.size < model.pieces.size { seen.add("cancel started pieces") }
      if after.ordered[size] == 0 { seen.add("cancel to 0") }
    }

    books.follow(added[0].event, model, after)
    model = after
    entries.extend(added)
    both.follow(Week { number: 1, entries: added })
    expect_same(model, both)
    expect_same_cards(model, both, book.materials.values())
    expect_old_figures(model, books, both, book.materials.values())
    expect both.tracker.sent_back().all(((_, size), count) => count <= model.ordered[size])

    seen.add(kind_of(added[0].event))
    if both.outfits().any(row => row.by_new > 0) { seen.add("outfit") }
    for job in progress.rework_list(both.season.floor) { seen.add(job.fate.name) }
  }

  seen
}

test "random diaries give the model's refusals, rework, outfits, cards, stock and shortages" {
  set_time_limit(240s)
  var seen = Set<Text>()
  for seed in 0..40 { seen.add_all(check_random_diary(u64(seed))) }
  expect seen.keys().sorted() == [
    "approve",
    "approve for a size",
    "approve for several sizes",
    "approve two parts",
    "cancel",
    "cancel refused for salvage",
    "cancel started pieces",
    "cancel to 0",
    "damage",
    "discard",
    "discard as lost",
    "discard several",
    "give_up",
    "order a new size",
    "order more",
    "outfit",
    "receive",
    "rework",
    "undo",
    "undo several materials",
    "work",
    "work several steps",
  ]
}
