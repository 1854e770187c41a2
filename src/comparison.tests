// Writes random diaries, and checks the command's answers against a plain model of the workshop.
// The old tracker follows them too, and has to agree until the first revision.
import random
import ./diary { BadLine, Entry }

// The model's steps are letters, and its cards and pieces are strings of them.
table Letter | step: Str | material: Str | takes: Int | is_permanent: Bool {
  c          | "cut"     | "satin"       | 3          | true
  k          | "cut"     | "satin"       | 2          | true
  s          | "sew"     | "satin"       | 1          | false
  v          | "varnish" | "white"       | 1          | true
  t          | "stones"  | "gold"        | 1          | false
  w          | "plumes"  | "white"       | 2          | false
  g          | "plumes"  | "gold"        | 2          | false
}

const cards: List<Text> = [
  "csw", "csg", "cs", "cswt", "cwst", "ksw", "ctvw", "cstvg", "sw", "tw", "",
]

const parts: List<Text> = ["skirt", "hat"]
const sizes: List<Text> = ["M", "G"]
const stocked: List<Text> = ["satin", "white", "gold"]
const ordered = 3

fn letter_at(steps: Str, at: Int) -> Letter {
  Letter.from_name(steps[at..at + 1]) else panic("a card has only Letters")
}

type Model {
  approved: Map<Text, Text> = Map.of(parts, part => (part, "csw")),
  pieces: Map<(Text, Text, Int), Text> = Map(),
  stock: Map<Text, Int> = Map.of(stocked, name => (name, 0)),
}

fn Model.piece(self, part: Text, size: Text, number: Int) -> Text {
  @pieces.get((part, size, number)) else ""
}

// Unpicks a step at a time, as a person would. Returns whether the piece can be used, and the steps
// that are worth taking off.
fn unpick(piece: Str, card: Str) -> (Bool, List<Letter>) {
  var off = List<Letter>()
  for left in reverse 0..=piece.size {
    if card.starts_with(piece[..left]) and (card != "" or piece == "") { return (true, off) }
    if left == 0 or letter_at(piece, left - 1).is_permanent { break }
    off.push(letter_at(piece, left - 1))
  }

  while off.last() is some(step) and step.material == "satin" { _ = off.pop() }
  (false, off)
}

data Slip { part: Text, size: Text, first: Int, last: Int }

fn Model.work(edit self, slip: Slip, step: Str) -> Bool {
  card = @approved[slip.part]
  for number in slip.first..=slip.last {
    piece = @piece(slip.part, slip.size, number)
    if piece == card or not card.starts_with(piece) { return false }
    next = letter_at(card, piece.size)
    if next.step != step or @stock[next.material] < next.takes { return false }
    @stock[next.material] -= next.takes
    @pieces[(slip.part, slip.size, number)] = piece + next.name
  }

  true
}

fn Model.undo(edit self, slip: Slip, step: Str, damaged_white: Int) -> Bool {
  white_before = @stock["white"]
  for number in slip.first..=slip.last {
    piece = @piece(slip.part, slip.size, number)
    top = unpick(piece, @approved[slip.part]).1.first() else return false
    if top.step != step { return false }
    if top.material != "satin" { @stock[top.material] += top.takes }
    @pieces[(slip.part, slip.size, number)] = piece[..piece.size - 1]
  }

  @stock["white"] -= damaged_white
  @stock["white"] >= white_before
}

// Returns a random line, and whether it can have happened.
fn Model.act(edit self, edit rng: random.Rng) -> (Text, Bool) {
  (part, size) = (parts[rng.below(2)], sizes[rng.below(2)])
  first = 1 + rng.below(ordered)
  slip = Slip { part, size, first, last: first + rng.below(ordered - first + 1) }
  batch = "{part} {size} {first}-{slip.last}"
  (piece, card) = (@piece(part, size, first), @approved[part])

  match rng.below(20) {
    0 => {
      index = rng.below(cards.size)
      @approved[part] = cards[index]
      ("approve {part}{index}", true)
    }
    1 => ("discard {part} {size} {first}", @pieces.swap_remove((part, size, first)) is not none)
    2..=4 => {
      name = stocked[rng.below(stocked.size)]
      @stock[name] += 12
      ("receive 12 {name}", true)
    }
    5..=9 if piece != "" => {
      step = letter_at(piece, piece.size - 1).step
      if rng.below(4) > 0 { return ("undo {batch} {step}", @undo(slip, step, 0)) }
      ("undo {batch} {step} damaged 3 white", @undo(slip, step, 3))
    }
    else => {
      step = if piece.size < card.size { letter_at(card, piece.size).step } else { "plumes" }
      ("work {batch} {step}", @work(slip, step))
    }
  }
}

fn opening_lines() -> Text {
  var text = "material satin u\ntrimming white u\ntrimming gold u\n"
  for part in parts {
    for index, card in cards {
      text += "design {part}{index}\n{if card == "" { "drop" } else { "part" }} {part}\n"
      for at in 0..card.size {
        letter = letter_at(card, at)
        if letter.is_permanent { text += "permanent " }
        text += "step {letter.step}: {letter.takes} {letter.material}\n"
      }
    }
  }

  text + "week 1\norder M {ordered}\norder G {ordered}\napprove skirt0\napprove hat0\n"
}

fn followed(entries: [Entry]) -> Both {
  var both = Both.new()
  both.follow(Week { number: 1, entries })
  both
}

fn expect_same(model: Model, both: Both) {
  var sent_back = List<Text>(), needed = Map.of(stocked, name => (name, 0))
  for part, card in model.approved {
    for size in sizes {
      for number in 1..=ordered {
        piece = model.piece(part, size, number)
        (is_usable, off) = unpick(piece, card)
        if not is_usable or not off.is_empty() {
          sent_back.push("{part} {size} {number} {is_usable} {off.map(letter => letter.step)}")
        }

        for at in (if is_usable { piece.size - off.size } else { 0 })..card.size {
          needed[letter_at(card, at).material] += letter_at(card, at).takes
        }
      }
    }
  }

  var listed = List<Text>()
  for job in progress.rework_list(both.season.floor) {
    for number in job.batch.first..=job.batch.last {
      undo = job.undo.map(step => step.name)
      listed.push("{job.batch.part} {job.batch.size} {number} {job.fate is :rework} {undo}")
    }
  }

  expect listed == sent_back

  for row in both.outfits() {
    finished = model.approved.map((part, card) => {
      model.pieces.count((key, piece) => key.0 == part and key.1 == row.label and piece == card)
    })

    wanted = [0, 1].filter(index => model.approved[parts[index]] != "")
    expect row.by_new == (wanted.map(index => finished[index]).min() else 0)
  }

  shortages =
    both.shortages(stocked.map(name => Material { name, unit: "u", is_trimming: name != "satin" }))
  for index, name in stocked {
    expect both.season.store.look_up(name).on_hand == model.stock[name]
    expect shortages[index].by_new == max(needed[name] - model.stock[name], 0)
  }
}

// Returns what came up on the way, so that the test can tell that its diaries go far enough.
fn check_random_diary(seed: u64) -> Set<Text> {
  opening = opening_lines()
  book = diary.parse(opening)
  var rng = random.new(seed), model = Model {}, entries = book.weeks[0].entries
  var both = followed(entries), seen = Set<Text>()
  for _ in 0..200 {
    var after = model
    (line, is_possible) = after.act(edit rng)
    added = copy diary.parse(opening + line).weeks[0].entries.last_items(1)
    if not is_possible {
      expect season.follow([Week { number: 1, entries: entries + added }]) fails BadLine { .. }
      continue
    }

    keyword = line.cut(' ').0
    if keyword == "approve" and not seen.has(keyword) {
      so_far = week_by_week(book.materials.values(), [Week { number: 1, entries }])[0]
      for row in so_far.outfits + so_far.sent_back + so_far.shortages {
        expect row.by_old == row.by_new
      }
    }

    model = after
    entries.extend(added)
    both.follow(Week { number: 1, entries: added })
    expect_same(model, both)
    expect both.sent_back().all(row => row.by_old <= ordered)

    seen.add(keyword)
    if line.contains("damaged") { seen.add("damage") }
    if both.outfits().any(row => row.by_new > 0) { seen.add("outfit") }
    for job in progress.rework_list(both.season.floor) { seen.add(job.fate.name) }
  }

  seen
}

test "random diaries give the model's refusals, rework, outfits, stock and shortages" {
  set_time_limit(120s)
  var seen = Set<Text>()
  for seed in 0..40 { seen.add_all(check_random_diary(u64(seed))) }
  expect seen.keys().sorted()
    == ["approve", "damage", "discard", "give_up", "outfit", "receive", "rework", "undo", "work"]
}
