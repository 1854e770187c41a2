import unicode
import ./samples { cut, satin, short_cut, skirts, stones, trimming, zigzag }

const every_line = """
  material satin cm  # The cloth.
  trimming stone each

  design caped
    part cape
      step sew
  design first
    part skirt
      permanent step cut: 100 satin
      step sew zigzag
      step stones: 20 stone,5 satin
    drop cape
  week 2
  order M 10
  receive 40 stone
  approve first
  work skirt M 1-3 cut sew
  undo skirt M 2 sew
  undo skirt M 1 stones damaged 4 stone
  discard skirt M 3
  discard skirt M 1-2 lost
  cancel M 3
  """

test "each kind of line is read" {
  first = Design {
    name: "first",
    cards: [Card { part: "skirt", steps: [cut, zigzag, stones] }, Card { part: "cape", steps: [] }],
  }

  week = parse(every_line).weeks[0]
  expect week.number == 2 and week.entries[0].line == 14
  expect week.entries.map(entry => entry.event) == [
    :order("M", 10),
    :receive([trimming("stone", 40)]),
    :approve(Frozen.of(first), :every_size),
    :work(skirts(1, 3), ["cut", "sew"]),
    :undo(skirts(2, 2), "sew", []),
    :undo(skirts(1, 1), "stones", [trimming("stone", 4)]),
    :discard(skirts(3, 3), false),
    :discard(skirts(1, 2), true),
    :cancel("M", 3),
  ]
}

test "a diary from another editor reads the same" {
  expect parse("\u{feff}" + every_line.replace("\n", "\r\n")) == parse(every_line)
  expect parse("trimming paete\u{302} un").materials.has("paetê")
}

// All that Unicode says has to end a line.
table LineEnd         | text: Str {
  lf                  | "\n"
  cr_lf               | "\r\n"
  cr                  | "\r"
  vertical_tab        | "\u{b}"
  form_feed           | "\u{c}"
  next_line           | "\u{85}"
  line_separator      | "\u{2028}"
  paragraph_separator | "\u{2029}"
}

test "a diary reads the same however its lines end, with or without comments" (
  first: (LineEnd, Bool),
  others: List<(LineEnd, Bool)>,
) {
  endings = [first] + others
  var text = ""
  for index, line in every_line.lines() {
    (ending, has_comment) = endings[index % endings.size]
    can_have_comment = line.has(':') or not line.contains("step")
    text += " {line}{if has_comment and can_have_comment { " # A note." } else { "" }}{ending.text}"
  }

  expect parse(text) == parse(every_line)
}

fn chars_with(property: Str) -> List<Char> {
  bounds = unicode.property_ranges(property) else panic("Unicode has this property")
  var chars = List<Char>()
  for range in bounds.chunks(2) {
    for code in range[0]..=range[1] { chars.push(Char.of(u32(code)) else panic("it's assigned")) }
  }

  chars
}

test "any of Unicode's spaces reads as a space" {
  for space in chars_with("White_Space") {
    if LineEnd.all.any(ending => ending.text == "{space}") { continue }
    text = every_line.replace(" ", "{space}").replace(":", "{space}:").replace("\n", "{space}\n")
    expect parse(text) == parse(every_line)
  }
}

test "a character that can't be seen makes no difference, unless it could reorder the line" {
  diary = every_line.replace("zigzag", "gode\u{302}")
  expected = parse(diary)
  direction_marks = chars_with("Bidi_Control")
  for unseen in chars_with("Default_Ignorable_Code_Point") {
    var text = ""
    for c in diary.chars { text += "{unseen}{c}" }
    if direction_marks.has(unseen) {
      expect parse(text) fails BadLine { line: 1, .. }
    } else {
      expect parse(text) == expected
    }
  }
}

fn step_in(line: Str) -> Step {
  book = parse("material satin cm\ntrimming stone each\ndesign a\npart skirt\n{line}")
  book.designs["a"].cards[0].steps[0]
}

test "whatever sign a step's words have, the step is read whole or refused" {
  start = each("step stones", "permanent step stones")
  for code in 0x21..=0x7e {
    sign = Char(u8(code))
    for word in ["{sign}12", "no{sign}12", "no{sign}"] {
      expect step_in("{start}: 20 stone {word}, 5 satin") fails BadLine { line: 5, .. }

      line = "{start} color {word}: 20 stone, 5 satin"
      if sign is '#' | ':' {
        expect step_in(line) fails BadLine { line: 5, .. }
      } else {
        expect step_in(line).pattern.replace(" ", "") == "color{word}"
        expect step_in(line).amounts == stones.amounts
      }
    }
  }
}

const no_colon_first =
  "a step can't have a # unless its colon comes first, but a comment can go on its own line"

test "a step that loses its colon is refused, and never read without its materials" {
  title = "{each("step", "permanent step")} trim{each("", " waves", " 2 rows", " satin", " a,b")}"
  first = "{each("1", "150", "007", "+5", "{Int.max_value()}")} {each("satin", "stone")}"
  amounts = first + each("", ", 3 bead", ",3 bead", " # As before: no change.")
  message = if amounts.has('#') { no_colon_first } else { "the colon is missing before {first}" }
  expect not step_in("trimming bead each\n{title}: {amounts}").amounts.is_empty()
  expect step_in("trimming bead each\n{title} {amounts}") fails BadLine { line: 6, message }
}

test "a pattern is refused just when it has no colon, and a whole number and then a material" {
  numbers = ["2", "0", "99999999999999999999"]
  declared = ["satin", "stone"]
  words = numbers[..] + declared[..] + ["rows", "Satin", "bead", "1.5", "-2", "2x", "+", ","]
  (a, b, c) = (each(words), each(words), each(words))
  pattern = "{a} {b} {c}"
  for name in ["trim", "2"] {
    expect step_in("step {name} {pattern}: 100 satin")
      == Step { name, pattern, amounts: cut.amounts }

    // The bead is declared too late to count.
    lines = "step {name} {pattern}\ntrimming bead each"
    if numbers.has(a) and declared.has(b) or numbers.has(b) and declared.has(c) {
      expect step_in(lines) fails BadLine { line: 5, .. }
    } else {
      expect step_in(lines) == Step { name, pattern }
    }
  }
}

test "a step can have a comment only after its colon, and any line's # needs its spaces" {
  comment = each(" #", " # was #12: 5 satin", "\t#\u{a0}note")
  expect step_in("permanent step cut: 100 satin{comment}") == cut
  expect step_in("step sew zigzag{comment}") fails BadLine { line: 5, message: no_colon_first }
  expect step_in("#step cut\nstep sew zigzag") == zigzag
  expect parse("week 1{comment}\norder M 10{comment}") == parse("week 1\norder M 10")
  expect parse("week 1#first") fails BadLine { line: 1, .. }
  expect parse("week 1\norder M 10 #rush") fails BadLine { line: 2, .. }
}

// What a diary reads as, or why it's refused.
type Reading = accepted(Diary) | refused(BadLine)

fn reading_of(lines: [Str]) -> Reading {
  :accepted(parse(lines.join("\n")) catch e { return :refused(e) })
}

test "wherever a # falls after a keyword, its line is refused unless it's plainly a comment" {
  by_size = "design b\npart hat\nstep cut: 9 satin\nfor M G: 1 satin\napprove b for M"
  whole = "{every_line.replace("# The cloth.", "")}\n{by_size}"
  lines = whole.lines()
  mark = each("#", " #", "# ", " # ", "\t#\u{a0}", " ## ")
  for index, line in lines {
    for at in 0..=line.size {
      before = line[..at]
      keyword = before.words().first()
      if keyword is not none and keyword != line.words().first() { continue }

      marked = "{before}{mark}{line[at..]}"
      reading = reading_of(lines[..index] + [marked[..]] + lines[index + 1..])
      is_in_title = keyword is some("step" | "permanent") and not before.has(':')
      if keyword is none or unicode.words(marked).has("#") and not is_in_title {
        expect reading == reading_of(lines[..index] + [before] + lines[index + 1..])
      } else {
        expect reading is :refused(bad) and bad.line == index + 1 and bad.message.has('#')
      }
    }
  }
}

test "a material can be declared anywhere before its first use" {
  declaration = "{each("material", "trimming")} bead each"
  lines = every_line.lines() + ["receive 3 bead"]
  at_top = parse("{declaration}\n{lines.join("\n")}")
  for at in 0..lines.size {
    moved = parse((lines[..at] + [declaration[..]] + lines[at..]).join("\n"))
    expect moved.materials == at_top.materials and moved.designs == at_top.designs
    expect moved.weeks[0].entries.map(entry => entry.event)
      == at_top.weeks[0].entries.map(entry => entry.event)
  }
}

// Here a semicolon ends a line.
fn mistake_in(lines: Str) -> Text {
  _ = parse(lines.replace(";", "\n")) catch e { return "{e.line}: {e.message}" }
  "none"
}

test "a mistake in a design names its line" {
  expect mistake_in("design a; design a") == "2: there's already a design named a"
  expect mistake_in("design a; part hat; part cape; step sew") == "2: this part has no steps"
  expect mistake_in("design a; part hat") == "2: this part has no steps"
  dropped = "design a; part hat; step x; design b; drop hat"
  expect mistake_in("{dropped}; drop hat") == "6: this design already has hat"
  expect mistake_in("{dropped}; step sew") == "6: hat is dropped, so it can't have steps"
  expect mistake_in("design a; part hat; step x; step x") == "4: hat already has a step named x"
  expect mistake_in("design a; part hat; step x; week 1; step y") == "5: a step has to be in a part"
  expect mistake_in("design a; part hat; step : 1 x") == "3: a step needs a name"
  expect mistake_in("design a; step x") == "2: a step has to be in a part"
  expect mistake_in("part hat") == "1: this has to be in a design"
}

test "a mistake in a week names its line" {
  expect mistake_in("order M 1") == "1: this has to be in a week"
  expect mistake_in("week 2; week 2") == "2: week 2 can't follow week 2"
  expect mistake_in("week 1; approve a") == "2: no design named a comes before this"
  expect mistake_in("week 1; discard hat M 3-2") == "2: 3-2 runs backward"
  expect mistake_in("week 1; discard hat M 1 {each("Lost", "lots", "lost 2")}")
    == "2: expected discard PART SIZE NUMBERS [lost]"
  expect mistake_in("week 1; work hat M 1") == "2: expected work PART SIZE NUMBERS STEP..."
  expect mistake_in("week 1; order M {each("0", "-1", "1.5", "9223372036854775808")}")
    .contains("isn't a whole number")
}

test "a mistake in a cancel line names its line" {
  expect mistake_in("cancel M 1") == "1: this has to be in a week"
  expect mistake_in("week 1; cancel {each("", "M", "3", "M 1 lost", "M G 1", "M: 1")}")
    == "2: expected cancel SIZE OUTFITS"
  expect mistake_in("week 1; cancel M {each("0", "-1", "1.5", "1-3", "9223372036854775808")}")
    .contains("isn't a whole number")
}

test "a mistake in materials names its line" {
  expect mistake_in("material x m; trimming x m") == "2: there's already a material named x"
  expect mistake_in("week 1; receive 1 x") == "2: no material named x comes before this"
  expect mistake_in("material x m; week 1; receive 1 x, 2 x") == "3: x is listed twice"
  expect mistake_in("material x m; week 1; receive 1,5 x").starts_with("3: expected whole amounts")
}

test "a damaged diary is read or refused, without a panic" (
  position: u16,
  inserted: Text,
  is_cut: Bool,
) {
  at = Int(position) % every_line.size
  text = "{every_line[..at]}{inserted}{if is_cut { "" } else { every_line[at + 1..] }}"
  var with_lf = text.replace("\r\n", "\n")
  for ending in LineEnd.all {
    if ending is not :cr_lf { with_lf = with_lf.replace(ending.text, "\n") }
  }

  _ = parse(text) catch e { expect 1 <= e.line <= with_lf.lines().size }
}

// Diaries whose lines 2 and 5 both name a part, or both name a size.
fn naming_twice(first: Str, second: Str) -> List<Text> {
  [
    "design a\npart {first}\nstep sew\ndesign b\npart {second}\nstep sew",
    "week 1\norder {first} 1\norder other 1\nweek 2\norder {second} 1",
  ]
}

test "no letter in Unicode makes a new part or size by its case" {
  for pair in unicode.case_pairs().chunks(2) {
    names = pair.map(code => unicode.nfc("x{Char.of(u32(code)) else panic("it's assigned")}"))
    if names[0] == names[1] { continue }
    for text in naming_twice(names[0], names[1]) {
      expect parse(text) fails BadLine { line: 5, .. }
    }
  }
}

// Spellings of one word differ only in case.
table Spelling | typed: Str     | shown: Str | word: Str {
  lower        | "único"        | "único"    | "único"
  capital      | "Único"        | "Único"    | "único"
  split_accent | "U\u{301}nico" | "Único"    | "único"
  upper        | "ÚNICO"        | "ÚNICO"    | "único"
  no_accent    | "unico"        | "unico"    | "unico"
  other_accent | "Ùnico"        | "Ùnico"    | "ùnico"
  small_m      | "m"            | "m"        | "m"
  large_m      | "M"            | "M"        | "m"
}

type Naming = part | order

test "a diary is refused just at the first line that changes the case of a part or a size" (
  names: List<(Naming, Spelling)>,
) {
  var text = "week 1\n"
  for at, (naming, name) in names {
    text += match naming {
      :part => "design d{at}\npart {name.typed}\nstep sew\n"
      :order => "\norder {name.typed} 1\n\n"
    }
  }

  for at, (naming, name) in names {
    for (earlier_naming, earlier) in names[..at] {
      if earlier_naming == naming and earlier.word == name.word and earlier.shown != name.shown {
        expect mistake_in(text)
          == "{3 * at + 3}: {name.shown} differs from the earlier "
            + "{earlier.shown} only in upper and lower case"
        return
      }
    }
  }

  expect parse(text) succeeds
}

test "only parts and sizes are kept from differing just in case" {
  expect mistake_in("design a; part hat; step x; part Hat; step x").starts_with("4: Hat differs")
  expect mistake_in("material x m; material X m; design a; design A; part x; step x; step X")
    == "none"
}

type Mention = part | drop | order | material | design

test "a drop is accepted just when a part line above it has exactly that name" (
  mentions: List<(Mention, Spelling)>,
  dropped: Spelling,
  position: u8,
) {
  // Each takes three lines. A word keeps one spelling, so that the diary has no other mistake.
  var blocks = List<Text>(), parts = List<Text>(), names = Map<Text, Text>(), used = Set<Text>()
  drop_at = Int(position) % (mentions.size + 1)
  for at, (mention, spelling) in mentions {
    name = names.get_or_insert(spelling.word, spelling.shown)
    is_first = used.add("{mention} {name}")
    blocks.push(match mention {
      :part => "design d{at}\npart {name}\nstep sew\n"
      :drop if used.has("part {name}") => "design d{at}\ndrop {name}\n\n"
      :order => "order {name} 1\n\n\n"
      :material if is_first => "material {name} cm\n\n\n"
      :design if is_first => "design {name}\n\n\n"
      else => "\n\n\n"
    })

    if mention is :part and at < drop_at { parts.push(name) }
  }

  blocks.insert(drop_at, "design bare\ndrop {dropped.typed}\n")
  expect mistake_in("week 1\n" + blocks.join(""))
    == if parts.has(dropped.shown) {
      "none"
    } else {
      "{3 * drop_at + 3}: no part named {dropped.shown} comes before this"
    }
}

// Its own lines begin at line 5.
fn skirt_card(lines: Str) -> Text {
  "material satin cm; trimming stone each; design a; part skirt; {lines}".replace(";", "\n")
}

test "a for line replaces all of the nearest step's amounts, in its own sizes" {
  lines =
    "permanent step cut: 100 satin; for P PP: 80 satin; step sew zigzag; for G: 1 satin # seam"
      + "; step stones: 5 satin, 20 stone; trimming bead each; ; for G: 2 bead"
      + "; for P:20 stone,5 satin; step hem"
  card = parse(skirt_card(lines)).designs["a"].cards[0]
  hem = Step { name: "hem" }
  expect card.steps_for("M") == [cut, zigzag, stones, hem]
  expect card.steps_for(each("P", "PP")) == [short_cut, zigzag, stones, hem]
  expect card.steps_for("G") == [
    cut,
    Step { ..zigzag, amounts: [satin(1)] },
    Step { ..stones, amounts: [trimming("bead", 2)] },
    hem,
  ]
}

test "a for line needs a step above it in its own part" {
  above = each(
    "",
    "step cut; part hat;",
    "step cut; design b;",
    "step cut; design b; drop skirt;",
    "step cut; week 1;",
  )
  expect mistake_in(skirt_card("{above} for G: 1 satin; step sew"))
    == "{5 + above.count(";")}: this has to follow a step of its part"
}

test "a mistake in a for line names its line" {
  (line, message) = each(
    ("for", "expected for SIZE...: AMOUNTS"),
    ("for G 1 satin", "expected for SIZE...: AMOUNTS"),
    ("for: 1 satin", "expected a size after for"),
    ("for G, GG: 1 satin", "sizes are separated by spaces, and not commas"),
    ("for G:", "expected whole amounts, as in 120 satin, 6 plume"),
    ("for G: 1 silk", "no material named silk comes before this"),
    ("for G M G: 1 satin", "cut already has amounts for G"),
    ("for G P: 2 satin", "cut already has amounts for P"),
    ("for G g: 1 satin", "g differs from the earlier G only in upper and lower case"),
  )
  expect mistake_in(skirt_card("step cut; for P: 2 satin; {line}")) == "7: {message}"
}

test "for lines and order lines can't differ in a size's case, whichever comes first" {
  lines = each(
    "step cut; for G: 1 satin; week 1; ; ; ; order g 1",
    "step cut; week 1; order G 1; design b; part hat; step cut; for g: 1 satin",
  )
  expect mistake_in(skirt_card(lines))
    == "11: g differs from the earlier G only in upper and lower case"
}

test "an approval by size names sizes that are ordered above it, once each" {
  above = "step cut; for GG: 1 satin; week 1; order P 1; week 2; order G 1"
  entries = parse(skirt_card("{above}; approve a for G P")).weeks[1].entries
  expect entries[1].event is :approve(_, sizes) and sizes == :only(["G", "P"])

  (line, message) = each(
    ("approve a G", "expected approve DESIGN [for SIZE...]"),
    ("approve b for G", "no design named b comes before this"),
    ("approve a for", "expected a size after for"),
    ("approve a for G,P", "sizes are separated by spaces, and not commas"),
    ("approve a for G P G", "size G is listed twice"),
    ("approve a for G GG", "size GG hasn't been ordered"),
    ("approve a for g", "size g hasn't been ordered"),
  )
  expect mistake_in(skirt_card("{above}; {line}; order GG 1")) == "11: {message}"
}
