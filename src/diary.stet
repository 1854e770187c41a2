// Reads the workshop's diary, which both trackers follow. README.md describes its lines.
import unicode
import ./approval { Sizes }
import ./design { Card, Design, Step }
import ./materials { Amount, Material, Quantity }
import ./pieces { Batch }

pub type Event =
  | order(size: Text, outfits: Quantity)
  | cancel(size: Text, outfits: Quantity)
  | receive(List<Amount>)
  | approve(Frozen<Design>, Sizes)  // Shared, since each size may have an approval of its own.
  | work(Batch, steps: List<Text>)
  | undo(Batch, step: Text, damaged: List<Amount>)
  | discard(Batch, is_lost: Bool)  // A lost piece really went with all that was on it.

pub data Entry { line: Int, event: Event }
pub data Week { number: Quantity, entries: List<Entry> = [] }

pub data Diary {
  materials: Map<Text, Material> = Map(),
  designs: Map<Text, Frozen<Design>> = Map(),
  weeks: List<Week> = [],
}

// A line that can't be read, or that records something that can't have happened.
pub data BadLine { line: Int, message: Text }

pub BadLine is Shown {
  fn text(self) -> Text { "line {@line}: {@message}" }
}

data Mistake { message: Text }

pub fn parse(text: Str) -> Diary {
  var reader = Reader {}
  normalized = normalize(text).replace("\r\n", "\n")
  for index, line in unicode.split_where(normalized, ends_line) {
    (body, comment) = line.cut('#')
    words = unicode.words(body.replace(",", " , ").replace(":", " : "))
    keyword = words.first() else continue
    if not can_be_in_design(keyword) { reader.end_design() }
    if keyword is "part" | "drop" { reader.end_part() }
    reader.line = index + 1
    {
      if comment is some(after) { check_comment(words, body, after) }
      reader.read_line(words)
    } catch e {
      fail BadLine { line: reader.line, message: e.message }
    }
  }

  reader.end_design()
  reader.diary
}

// A name has to be the same however its accents were typed, and whatever invisible characters were
// pasted with it. Marks that can reorder a line are kept, so that the line is refused.
pub fn normalize(text: Str) -> Text {
  var visible = ""
  for c in text.chars {
    if c.is_unsafe_to_print() or not unicode.is_default_ignorable(c) { visible.push_char(c) }
  }

  unicode.nfc(visible)
}

// Editors have several ways to end a line, and a comment mustn't run on past any of them.
fn ends_line(c: Char) -> Bool { c is '\n'..='\r' | '\u{85}' | '\u{2028}' | '\u{2029}' }

fn can_be_in_design(keyword: Str) -> Bool {
  keyword is "part" | "drop" | "step" | "permanent" | "for" | "material" | "trimming"
}

// Refuses a line whose first # may not be meant to begin a comment. It could be in a pattern, as in
// "step dye color # 12: 5 ink", or a name, as in "approve glitter #2". `words` are those before it.
fn check_comment(words: [Str], before: Str, after: Str) {
  if words is ["step" | "permanent", ..] and not words.has(":") {
    fail Mistake {
      message: "a step can't have a # unless its colon comes first, "
        + "but a comment can go on its own line",
    }
  }

  neighbors = [before.chars.last(), after.chars.first()]
  if neighbors.any(neighbor => neighbor is some(c) and not c.is_space()) {
    fail Mistake {
      message: "a name can't have a # in it, and a comment needs a space on each side of its #",
    }
  }
}

// The names that have been given so far, each under a key that ignores its case.
type Names { by_key: Map<Text, Text> = Map() }

fn Names.add(edit self, name: Str) {
  earlier = @by_key.get_or_insert(unicode.name_key(name), name)
  if earlier != name {
    fail Mistake {
      message: "{name} differs from the earlier {earlier} only in upper and lower case",
    }
  }
}

fn Names.has(self, name: Str) -> Bool { @by_key.get(unicode.name_key(name)) == name }

// A design as its lines give it, while they're being read.
type WrittenDesign { name: Text, cards: List<WrittenCard> = [] }

// A `part` or `drop` line, and the steps below it.
type WrittenCard { part: Text, line: Int, is_dropped: Bool, steps: List<WrittenStep> = [] }

// A `step` line, and the amounts that the `for` lines below it give each size.
type WrittenStep { step: Step, own_amounts: Map<Text, List<Amount>> = Map() }

// A size with its own amounts for any step gets a copy of all the steps, with those amounts in it.
fn WrittenCard.to_card(self) -> Card {
  steps = @steps.map(written => written.step)
  var by_size = Map<Text, List<Step>>()
  for at, written in @steps {
    for size, amounts in written.own_amounts {
      by_size.get_or_insert_by(size, () => steps)[at].amounts = amounts
    }
  }

  Card { part: @part, steps, by_size }
}

type Reader {
  diary: Diary = Diary {},
  line: Int = 0,
  design: WrittenDesign? = none,     // The one whose lines are being read.
  parts: Names = Names {},           // From the `part` lines of every design, approved or not.
  sizes: Names = Names {},           // From the `order` and `for` lines.
  ordered_sizes: Set<Text> = Set(),  // From just the `order` lines.
}

fn Reader.latest_card(self) -> edit WrittenCard? { (try @design).cards.last() }

fn Reader.read_line(edit self, words: [Str]) {
  if words.any(word => word.chars.any(c => c.is_unsafe_to_print())) {
    fail Mistake { message: "there's a control character in this line" }
  }

  match words {
    ["material", name, unit] => @declare(Material { name, unit, is_trimming: false })
    ["trimming", name, unit] => @declare(Material { name, unit, is_trimming: true })
    ["design", name] => @begin_design(name)
    ["part", name] => {
      @add_card(name, is_dropped: false)
      @parts.add(name)
    }
    ["drop", name] => {
      @add_card(name, is_dropped: true)
      if not @parts.has(name) {
        fail Mistake { message: "no part named {name} comes before this" }
      }
    }
    ["step", _, ..] => @add_step(words[1..], is_permanent: false)
    ["permanent", "step", _, ..] => @add_step(words[2..], is_permanent: true)
    ["for", ..] if words.find(":") is some(colon) =>
      @set_own_amounts(size_names(words[1..colon]), @amounts(words[colon + 1..]))
    ["week", number] => @begin_week(quantity(number))
    ["order", size, outfits] => {
      @record(:order(size, quantity(outfits)))
      @sizes.add(size)
      @ordered_sizes.add(size)
    }
    ["cancel", size, outfits] => @record(:cancel(size, quantity(outfits)))
    ["receive", _, ..] => @record(:receive(@amounts(words[1..])))
    ["approve", name] => @record(:approve(@design_named(name), :every_size))
    ["approve", name, "for", ..] =>
      @record(:approve(@design_named(name), @approved_sizes(words[3..])))
    ["work", part, size, numbers, _, ..] =>
      @record(:work(batch(part, size, numbers), words[4..].map(step => "{step}")))
    ["undo", part, size, numbers, step] => @record(:undo(batch(part, size, numbers), step, []))
    ["undo", part, size, numbers, step, "damaged", ..] =>
      @record(:undo(batch(part, size, numbers), step, @amounts(words[6..])))
    ["discard", part, size, numbers] => @record(:discard(batch(part, size, numbers), false))
    ["discard", part, size, numbers, "lost"] => @record(:discard(batch(part, size, numbers), true))
    else => fail Mistake { message: "expected {form_of(words[0])}" }
  }
}

table form_of(keyword: Str) -> Str {
  "material"            => "material NAME UNIT"
  "trimming"            => "trimming NAME UNIT"
  "design"              => "design NAME"
  "part"                => "part NAME"
  "drop"                => "drop PART"
  "step" or "permanent" => "[permanent] step NAME [PATTERN...] [: AMOUNTS]"
  "for"                 => "for SIZE...: AMOUNTS"
  "week"                => "week NUMBER"
  "order"               => "order SIZE OUTFITS"
  "cancel"              => "cancel SIZE OUTFITS"
  "receive"             => "receive AMOUNTS"
  "approve"             => "approve DESIGN [for SIZE...]"
  "work"                => "work PART SIZE NUMBERS STEP..."
  "undo"                => "undo PART SIZE NUMBERS STEP [damaged AMOUNTS]"
  "discard"             => "discard PART SIZE NUMBERS [lost]"
  else                  => "a line that starts with a keyword, such as week, receive, work or undo"
}

fn Reader.declare(edit self, take material: Material) {
  if @diary.materials.has(material.name) {
    fail Mistake { message: "there's already a material named {material.name}" }
  }

  @diary.materials[material.name] = material
}

fn Reader.begin_design(edit self, name: Str) {
  if @diary.designs.has(name) {
    fail Mistake { message: "there's already a design named {name}" }
  }

  @design = WrittenDesign { name }
}

fn Reader.add_card(edit self, part: Str, is_dropped: Bool) {
  edit design = @design else fail Mistake { message: "this has to be in a design" }
  if design.cards.any(card => card.part == part) {
    fail Mistake { message: "this design already has {part}" }
  }

  design.cards.push(WrittenCard { part, line: @line, is_dropped })
}

fn Reader.add_step(edit self, words: [Str], is_permanent: Bool) {
  colon = words.find(":")
  title = words[..colon else words.size]
  name = title.first() else fail Mistake { message: "a step needs a name" }
  pattern = title[1..]
  if colon is none and @first_amount_in(pattern) is some(amount) {
    fail Mistake { message: "the colon is missing before {amount}" }
  }

  amounts = if colon is some(at) { @amounts(words[at + 1..]) } else { [] }

  edit card = @latest_card() else fail Mistake { message: "a step has to be in a part" }
  if card.is_dropped {
    fail Mistake { message: "{card.part} is dropped, so it can't have steps" }
  }

  if card.steps.any(written => written.step.name == name) {
    fail Mistake { message: "{card.part} already has a step named {name}" }
  }

  step = Step { name, pattern: pattern.join(" "), is_permanent, amounts }
  card.steps.push(WrittenStep { step })
}

// In these sizes, the latest step takes these amounts in place of all of its own.
fn Reader.set_own_amounts(edit self, sizes: [Text], amounts: [Amount]) {
  no_step = Mistake { message: "this has to follow a step of its part" }
  edit card = @latest_card() else fail no_step
  edit latest = card.steps.last() else fail no_step
  for size in sizes {
    @sizes.add(size)
    if latest.own_amounts.has(size) {
      fail Mistake { message: "{latest.step.name} already has amounts for {size}" }
    }

    latest.own_amounts[size] = amounts
  }
}

// Finds words that look like an amount, even one that `amounts` would refuse, such as 0 satin.
fn Reader.first_amount_in(self, words: [Str]) -> Text? {
  for at in 1..words.size {
    (number, name) = (words[at - 1], words[at])
    if is_whole_number(number) and @diary.materials.has(name) { return "{number} {name}" }
  }

  none
}

// A card with no steps drops its part, which mustn't happen because its steps were forgotten.
fn Reader.end_part(self) {
  if @latest_card() is some(card) and card.steps.is_empty() and not card.is_dropped {
    fail BadLine { line: card.line, message: "this part has no steps" }
  }
}

fn Reader.end_design(edit self) {
  @end_part()
  written = @design.take() else return
  cards = written.cards.map(card => card.to_card())
  @diary.designs[written.name] = Frozen.of(Design { name: written.name, cards })
}

fn Reader.design_named(self, name: Str) -> Frozen<Design> {
  @diary.designs.get(name) else fail Mistake { message: "no design named {name} comes before this" }
}

fn Reader.approved_sizes(self, words: [Str]) -> Sizes {
  names = size_names(words)
  approval.checked_sizes(names, size => @ordered_sizes.has(size)) catch e {
    fail Mistake { message: "{e}" }
  }
}

fn Reader.begin_week(edit self, number: Quantity) {
  if @diary.weeks.last() is some(previous) and number <= previous.number {
    fail Mistake { message: "week {number} can't follow week {previous.number}" }
  }

  @diary.weeks.push(Week { number })
}

fn Reader.record(edit self, take event: Event) {
  edit week = @diary.weeks.last() else fail Mistake { message: "this has to be in a week" }
  week.entries.push(Entry { line: @line, event })
}

// They're sorted, so that listing a step's materials in another order isn't a change to it.
fn Reader.amounts(self, words: [Str]) -> List<Amount> {
  var amounts = List<Amount>()
  for item in words.split_where(word => word == ",") {
    [number, name] = item
      else fail Mistake { message: "expected whole amounts, as in 120 satin, 6 plume" }
    material = @diary.materials.get(name)
      else fail Mistake { message: "no material named {name} comes before this" }
    if amounts.any(amount => amount.material.name == name) {
      fail Mistake { message: "{name} is listed twice" }
    }

    amounts.push(Amount { material, quantity: quantity(number) })
  }

  amounts.sorted_by(amount => amount.material.name[..])
}

fn size_names(words: [Str]) -> List<Text> {
  if words.is_empty() { fail Mistake { message: "expected a size after for" } }
  if words.has(",") {
    fail Mistake { message: "sizes are separated by spaces, and not commas" }
  }

  words.map(size => "{size}")
}

fn batch(part: Str, size: Str, numbers: Str) -> Batch {
  (from, to) = numbers.cut('-')
  first = quantity(from)
  last = quantity(to else from)
  if first > last { fail Mistake { message: "{numbers} runs backward" } }
  Batch { part, size, first, last }
}

fn quantity(word: Str) -> Quantity {
  if word.to_int() is some(number) and number > 0 { return number }
  fail Mistake { message: "\"{word}\" isn't a whole number from 1 to {Int.max_value()}" }
}

fn is_whole_number(word: Str) -> Bool {
  digits = word.trim_prefix("+")
  not digits.is_empty() and digits.bytes.all(byte => byte.is_digit())
}
