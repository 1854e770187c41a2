// These run the real main, and the real Python, on a simulated machine.
import server/scenarios { CommandResult, run_command, start_command, write_file }

// A test's own lines begin at line 35.
const three_weeks = """
  material satin cm
  trimming white each
  trimming gold each

  design first
    part skirt
      permanent step cut: 100 satin
      step plumes: 6 white
      step hem
  design golden
    part skirt
      permanent step cut: 100 satin
      step plumes: 6 gold
      step hem
  design short
    part skirt
      permanent step cut: 80 satin

  week 1
  order M 10
  receive 900 satin, 40 white
  approve first
  work skirt M 1-8 cut
  work skirt M 1-5 plumes
  work skirt M 1-2 hem

  week 2
  approve golden

  week 3
  receive 12 gold
  undo skirt M 1-2 hem
  undo skirt M 1-5 plumes damaged 4 white
  work skirt M 1 plumes hem

  """

fn run(arguments: Str, text: Str) -> CommandResult {
  var outcome = CommandResult {}
  scenarios.run(main, autostart: false, () => {
    write_file("diary", text)
    outcome = run_command(arguments)
  })

  outcome
}

// A test that calls one of these two runs once for each of its commands.
fn each_command() -> Str { each("rework", "stock", "cards", "compare", "stages") }

fn each_what_if_command() -> Str { each("rework", "stock", "cards") }

fn refusal(message: Str) -> CommandResult {
  CommandResult { exit_code: 1, stderr: "costumes: {message}\n" }
}

// Every command has to refuse this diary.
fn expect_refusal(text: Str, message: Str, options: Str = "") {
  expect run("{each_command()} diary {options}", text) == refusal(message)
}

test "an approval leaves the trimmings out of stock" with scenarios {
  expect run("stock diary --week 2", three_weeks) == CommandResult {
    stdout: """
      Material  Unit  Received  Issued  Salvaged  On hand  Needed  Short  To salvage
      satin     cm         900     800         0      100     200    100           0
      white     each        40      30         0       10       0      0          30
      gold      each         0       0         0        0      60     60           0

      """,
  }
}

test "a recorded removal returns the sound trimmings to stock" with scenarios {
  expect run("stock diary", three_weeks) == CommandResult {
    stdout: """
      Material  Unit  Received  Issued  Salvaged  On hand  Needed  Short  To salvage
      satin     cm         900     800         0      100     200    100           0
      white     each        40      30        26       36       0      0           0
      gold      each        12       6         0        6      54     48           0

      """,
  }
}

test "a line that can't have happened stops the report" with scenarios {
  (line, message) = each(
    ("undo skirt M 1-5 plumes", "skirt M 1 has nothing to undo"),
    ("work skirt M 2-3 plumes", "this takes 12 gold, but the store has 6"),
    ("work skirt M 9-11 cut", "skirt M 11 hasn't been ordered"),
    ("work skirt m 9 cut", "skirt m 9 hasn't been ordered"),
    ("work Skirt M 9 cut", "Skirt M 9 isn't a part of the approved design"),
    ("work skirt M 9 Cut", "skirt M 9 needs cut next"),
    ("discard skirt M 1-{Int.max_value()}", "skirt M 9 hasn't been started"),
    ("order M", "expected order SIZE OUTFITS"),
  )
  expect_refusal(three_weeks + line, "line 35: {message}")
}

test "work that takes too much to count stops the report" with scenarios {
  vast = "design vast\npart cape\nstep cut: {Int.max_value()} satin\napprove vast\n"
  expect_refusal(
    three_weeks + vast + "work cape M 1-2 cut",
    "line 39: a total is too large to count",
  )
}

test "a missing diary or a wrong option exits with 2" with scenarios {
  expect run(each("stock missing", "stock diary --week 0"), three_weeks).exit_code == 2
}

test "lost output exits with 3" with scenarios {
  scenarios.run(main, autostart: false, () => {
    write_file("diary", three_weeks)
    command = start_command("stock diary")
    command.close_output()
    expect command.wait_for_exit(5s) == 3
    expect command.stderr().starts_with("costumes: the output is incomplete: ")
  })
}

test "the weeks after --week are read, but aren't followed" with scenarios {
  command = each_command()
  impossible = "week 4\nundo skirt M 1-5 plumes"
  expect run("{command} diary --week 3", three_weeks + impossible)
    == CommandResult { stdout: run("{command} diary", three_weeks).stdout }
  expect run("{command} diary --week 4", three_weeks + impossible)
    == refusal("line 36: skirt M 1 has nothing to undo")
  expect run("{command} diary --week 3", three_weeks + "week 4\norder M")
    == refusal("line 36: expected order SIZE OUTFITS")
}

test "the rework list leaves out the pieces that haven't reached the change" with scenarios {
  expect run("rework diary --week 1", three_weeks).stdout
    == "Started pieces: 8 to continue, 0 to rework, 0 to give up.\n"
  expect run("rework diary --week 2", three_weeks).stdout == """
    Started pieces: 3 to continue, 5 to rework, 0 to give up.

    Part   Size  Numbers  Fate    What to do             To salvage
    skirt  M     1-2      rework  undo hem, undo plumes  12 white
    skirt  M     3-5      rework  undo plumes            18 white

    """
}

test "a revision that only makes a step permanent sends back the pieces that have it"
    with scenarios {
  glued_hem = """
    design glued
      part skirt
        permanent step cut: 100 satin
        step plumes: 6 gold
        permanent step hem
    approve glued
    """
  expect run("rework diary", three_weeks + glued_hem).stdout == """
    Started pieces: 7 to continue, 1 to rework, 0 to give up.

    Part   Size  Numbers  Fate    What to do  To salvage
    skirt  M     1        rework  undo hem

    """
}

test "a draft can be tried before it's approved" with scenarios {
  expect run("rework diary --if-approved short", three_weeks).stdout == """
    Started pieces: 0 to continue, 0 to rework, 8 to give up.

    Part   Size  Numbers  Fate     What to do                      To salvage
    skirt  M     1        give up  undo hem, undo plumes, discard  6 gold
    skirt  M     2-8      give up  discard

    """
  expect run("stock diary --if-approved short", three_weeks).stdout.lines()[1].words().list()
    == ["satin", "cm", "900", "800", "0", "100", "800", "700", "0"]
  expect run("rework diary --if-approved long", three_weeks)
    == refusal("the diary has no design named long")
}

test "the trackers agree until the design changes" with scenarios {
  expect run("compare diary --week 2", three_weeks).stdout == """
    Week 1: approved first
                                    Old  New  Difference
    Complete outfits  M               2    2
    Sent back         none
    Shortages         satin (cm)    100  100
                      white (each)   20   20

    Week 2: approved golden
                                   Old  New  Difference
    Complete outfits  M              2    0          -2
    Sent back         skirt M        6    5          -1
    Shortages         satin (cm)   700  100        -600
                      gold (each)   48   60         +12

    """
}

test "the old tracker's stage counts are shown" with scenarios {
  expect run("stages diary --week 1", three_weeks).stdout == """
    Part   Size  Pieces at each stage
    skirt  M     3 cut, 3 plumes, 2 hem

    """
}

test "a dropped part has no stage counts" with scenarios {
  expect run("stages diary", three_weeks + "design bare\ndrop skirt\napprove bare")
    == CommandResult { stdout: "Part  Size  Pieces at each stage\n" }
}

test "a comment doesn't hide the line after it, however its own line ends" with scenarios {
  line_break = each("\r", "\u{2028}")
  expect run("rework diary", three_weeks + "# Agreed at rehearsal.{line_break}approve short").stdout
    .starts_with("Started pieces: 0 to continue, 0 to rework, 8 to give up.")
}

test "a character that can't be seen doesn't give pieces up" with scenarios {
  unseen = each("\u{a0}", "\u{200b}")
  pasted = """
    design pasted
      part skirt
        permanent step cut {unseen}: 100 satin
        step plumes: 6 gold
        step hem
    approve pasted
    """
  expect run("rework diary", three_weeks + pasted)
    == CommandResult { stdout: "Started pieces: 8 to continue, 0 to rework, 0 to give up.\n" }
}

test "a design can be tried by its name, typed as in the diary or as it looks" with scenarios {
  draft = "design pae\u{ad}te\u{302}\ndrop skirt"
  expect run(
    "rework diary --if-approved {each("pae\u{ad}te\u{302}", "paetê")}",
    three_weeks + draft,
  ).stdout.starts_with("Started pieces: 0 to continue, 0 to rework, 8 to give up.")
}

const no_colon_first =
  "a step can't have a # unless its colon comes first, but a comment can go on its own line"

test "a color's number isn't taken for a comment" with scenarios {
  dyed = "design dyed\npart cape\nstep dye color #12: 5 satin\napprove dyed"
  expect_refusal(three_weeks + dyed, "line 37: {no_colon_first}")
}

test "a revision can declare its new material just above the step that takes it" with scenarios {
  beaded = "design beaded\npart cape\ntrimming bead each\nstep beads: 3 bead\napprove beaded"
  outcome = run("stock diary", three_weeks + beaded)
  expect outcome.stderr == ""
  expect outcome.stdout.lines()[4].words().list()
    == ["bead", "each", "0", "0", "0", "0", "30", "30", "0"]
}

// Ten skirts are cut, and five have plumes. A test's own lines begin at line 15.
const ten_skirts = """
  material cetim cm
  trimming pluma un
  design a
  part saia
  permanent step corte: 150 cetim
  step plumas: 8 pluma
  part capa
  permanent step corte: 50 cetim
  week 1
  order M 10
  receive 2000 cetim, 40 pluma
  approve a
  work saia M 1-10 corte
  work saia M 1-5 plumas

  """

test "a forgotten colon is refused, even in a draft or after --week" with scenarios {
  revision = """
    design b
    part saia
    permanent step corte 150 cetim
    step plumas: 10 pluma
    week 2
    """
  expect_refusal(
    ten_skirts + revision + each("\napprove b", ""),
    "line 17: the colon is missing before 150 cetim",
    each("", "--week 1"),
  )
}

test "other patterns can have numbers and materials, and a part can be dropped again"
    with scenarios {
  revisions = """
    design b
    part capa
    permanent step corte: 50 cetim
    step franzir 2 fileiras
    step passar cetim 2
    step friso 2 cetim: 10 cetim
    design c
    drop saia
    design d
    drop saia
    week 2
    approve b
    """
  expect run("stock diary", ten_skirts + revisions) == CommandResult {
    stdout: """
      Material  Unit  Received  Issued  Salvaged  On hand  Needed  Short  To salvage
      cetim     cm        2000    1500         0      500     600    100           0
      pluma     un          40      40         0        0      40     40           0

      """,
  }
}

test "a stray capital in a part is refused" with scenarios {
  revision = """
    design b
    part Saia
    permanent step corte: 150 cetim
    step plumas: 10 pluma
    week 2
    """
  expect_refusal(
    ten_skirts + revision + each("\napprove b", ""),
    "line 16: Saia differs from the earlier saia only in upper and lower case",
  )
}

test "a stray capital in a size is refused, even if it's accented or after --week" with scenarios {
  expect_refusal(
    ten_skirts + "order único 2\nweek 2\norder M 1\norder Único 5",
    "line 18: Único differs from the earlier único only in upper and lower case",
    each("", "--week 1"),
  )
}

test "a drop that drops nothing is refused, even in a draft or after --week" with scenarios {
  expect_refusal(ten_skirts + "design b\ndrop cpa", "line 16: no part named cpa comes before this")
  expect_refusal(
    ten_skirts + "week 2\ndesign b\ndrop Capa\napprove b",
    "line 17: no part named Capa comes before this",
    "--week 1",
  )
}

// From line 21 on, all ten skirts are given up, and the first five have 40 plumes to salvage.
const wider_cut = """
  design b
  part saia
  permanent step corte: 160 cetim
  step plumas: 8 pluma
  week 2
  approve b

  """

test "a discard, lost or not, returns nothing to stock" with scenarios {
  discards = """
    undo saia M 1-3 plumas damaged 2 pluma
    discard saia M 1-3
    discard saia M 4 lost
    discard saia M 6-8
    discard saia M 9-10 lost
    """
  expect run("stock diary", ten_skirts + wider_cut + discards) == CommandResult {
    stdout: """
      Material  Unit  Received  Issued  Salvaged  On hand  Needed  Short  To salvage
      cetim     cm        2000    1500         0      500    2100   1600           0
      pluma     un          40      40        22       22      80     58           8

      """,
  }
}

test "a botched piece can be discarded with the word lost or without it" with scenarios {
  command = "{each_command()} diary"
  plain = run(command, ten_skirts + "discard saia M 4-7")
  expect plain.exit_code == 0 and plain != run(command, ten_skirts)
  expect run(command, ten_skirts + "discard saia M 4-7 lost") == plain
}

const undo_or_lose =
  "has trimmings to salvage: undo plumas next, or end this line with lost if they went with it"

test "a forgotten removal is refused, on a piece that's given up" with scenarios {
  expect_refusal(
    ten_skirts + wider_cut + "undo saia M 1-3 plumas\ndiscard saia M 1-10",
    "line 22: saia M 4 {undo_or_lose}",
  )
}

test "a forgotten removal is refused, on a piece that's to be reworked" with scenarios {
  more_plumes = """
    discard saia M 5
    design b
    part saia
    permanent step corte: 150 cetim
    step plumas: 10 pluma
    week 2
    approve b
    discard saia M 4
    """
  expect_refusal(ten_skirts + more_plumes, "line 22: saia M 4 {undo_or_lose}")
}

test "lost pieces leave both trackers, with all that's on them" with scenarios {
  text = ten_skirts + wider_cut + "discard saia M 1-10 lost"
  expect run("stages diary", text).stdout.lines()[1] == "saia  M     0 corte, 0 plumas"
  expect run("stock diary", text).stdout.lines()[2].words().list()
    == ["pluma", "un", "40", "40", "0", "0", "80", "80", "0"]
}

test "a forgotten removal counts only in the weeks that are followed" with scenarios {
  command = "{each_command()} diary"
  forgotten = ten_skirts + wider_cut + "week 3\ndiscard saia M 1-10"
  expect run("{command} --week 2", forgotten)
    == CommandResult { stdout: run(command, ten_skirts + wider_cut).stdout }
  expect run("{command} --week 3", forgotten) == refusal("line 22: saia M 1 {undo_or_lose}")
}

// Skirts and capes are under way in three sizes. A test's own lines begin at line 27.
const three_sizes = """
  material cetim cm
  material forro cm
  trimming pluma un
  design a
  part saia
  permanent step corte: 150 cetim, 10 forro
  for P: 130 cetim
  for G GG: 180 cetim, 20 forro
  step plumas: 8 pluma
  for G: 10 pluma
  part capa
  permanent step corte: 50 cetim
  week 1
  order P 2
  order M 4
  order G 3
  receive 1800 cetim, 100 forro, 60 pluma
  approve a
  work saia P 1-2 corte
  work saia M 1-4 corte
  work saia G 1-3 corte
  work saia P 1 plumas
  work saia M 1-2 plumas
  work saia G 1-2 plumas
  work capa M 1-4 corte
  work capa G 1 corte

  """

// Only G's plumes change. The amounts for P and M are the same, but written another way.
const more_plumes_on_g = """
  design b
  part saia
  permanent step corte: 130 cetim
  for M: 10 forro, 150 cetim
  for G: 180 cetim, 20 forro
  step plumas: 12 pluma
  for P M: 8 pluma

  """

test "a change to one size's figure sends back no other size" with scenarios {
  expect run("rework diary", three_sizes + more_plumes_on_g + "week 2\napprove b")
    == CommandResult {
      stdout: """
        Started pieces: 12 to continue, 2 to rework, 0 to give up.

        Part  Size  Numbers  Fate    What to do   To salvage
        saia  G     1-2      rework  undo plumas  20 pluma

        """,
    }
}

// It takes lines 27 to 30.
const fitting = """
  design prova
  part saia
  permanent step corte: 190 cetim
  step plumas: 10 pluma

  """

test "a stray capital in a draft's for line is refused" with scenarios {
  expect_refusal(
    three_sizes + fitting + "for gg: 12 pluma",
    "line 31: gg differs from the earlier GG only in upper and lower case",
  )
}

test "a fitting's salvage and needs go by each piece's own amounts" with scenarios {
  week = """
    week 2
    approve prova for G
    undo saia G 1 plumas damaged 3 pluma
    discard saia G 1
    """
  expect run("stock diary", three_sizes + fitting + week) == CommandResult {
    stdout: """
      Material  Unit  Received  Issued  Salvaged  On hand  Needed  Short  To salvage
      cetim     cm        1800    1650         0      150     770    620           0
      forro     cm         100     100         0        0       0      0           0
      pluma     un          60      44         7       23      54     31          10

      """,
  }
}

test "an approval for a size that's only ordered below it is refused, even after --week"
    with scenarios {
  expect_refusal(
    three_sizes + fitting + "week 2\napprove prova for GG\norder GG 1",
    "line 32: size GG hasn't been ordered",
    "--week 1",
  )
}

const sash_for_cape = """
  design leve
  drop capa
  part faixa
  step nó

  """

test "a size has stage counts for just its own parts" with scenarios {
  week = "week 2\napprove leve for G P\nwork faixa G 1-2 nó"
  expect run("stages diary", three_sizes + sash_for_cape + week) == CommandResult {
    stdout: """
      Part   Size  Pieces at each stage
      saia   P     1 corte, 1 plumas
      saia   M     2 corte, 2 plumas
      saia   G     1 corte, 2 plumas
      capa   M     4 corte
      faixa  P     0 nó
      faixa  G     2 nó

      """,
  }
}

test "both trackers follow approvals by size" with scenarios {
  week = "week 2\napprove prova for G\napprove leve for P\nwork faixa P 1-2 nó"
  expect run("compare diary", three_sizes + fitting + sash_for_cape + week) == CommandResult {
    stdout: """
      Week 1: approved a
                                    Old  New  Difference
      Complete outfits  P             0    0
                        M             2    2
                        G             1    1
      Sent back         none
      Shortages         cetim (cm)   50   50
                        pluma (un)   18   18

      Week 2: approved prova for G, leve for P
                                    Old  New  Difference
      Complete outfits  P             1    1
                        M             2    2
                        G             1    0          -1
      Sent back         saia G        1    3          +2
      Shortages         cetim (cm)  140  520        +380
                        pluma (un)   18   38         +20

      """,
  }
}

test "a week's title gives the sizes as they were written" with scenarios {
  week = "week 2\napprove prova for M G P\napprove a"
  expect run("compare diary", three_sizes + fitting + week).stdout
    .lines()
    .has("Week 2: approved prova for M G P, a")
}

test "--for answers as if that approval had just been written" with scenarios {
  command = "{each_what_if_command()} diary"
  sizes = each("G", "G,P")
  written = run(command, three_sizes + fitting + "approve prova for {sizes.replace(",", " ")}")
  expect written.exit_code == 0 and written != run(command, three_sizes + fitting + "approve prova")
  expect run("{command} --if-approved prova --for {sizes}", three_sizes + fitting) == written
}

test "--for exits with 1 for a size that's repeated, or isn't ordered in the weeks followed"
    with scenarios {
  (sizes, message) = each(
    ("G,P,G", "size G is listed twice"),
    ("g", "size g hasn't been ordered"),
    ("G,GG --week 1", "size GG hasn't been ordered"),
  )
  expect run(
    "rework diary --if-approved prova --for {sizes}",
    three_sizes + fitting + "week 2\norder GG 1",
  ) == refusal(message)
}

test "--for exits with 2 for an empty name, or without --if-approved" with scenarios {
  (options, message) = each(
    (
      "--if-approved prova --for={each("", ",", "G,", ",G", "G,,P", "G,\u{ad}")}",
      "--for: has an empty name",
    ),
    ("--for G", "--for needs --if-approved"),
  )
  expect run("stock diary {options}", three_sizes + fitting)
    == CommandResult { exit_code: 2, stderr: "costumes: {message} (see --help)\n" }
}

test "--for finds a size however its accents were typed" with scenarios {
  expect run(
    "rework diary --if-approved prova --for u\u{301}nico",
    three_sizes + fitting + "order único 1",
  ) == CommandResult { stdout: "Started pieces: 14 to continue, 0 to rework, 0 to give up.\n" }
}

test "cards shows what a draft would put in force for some sizes" with scenarios {
  expect run("cards diary --if-approved prova --for G,P", three_sizes + fitting) == CommandResult {
    stdout: """
      Part  Size  Design  Finished  One piece takes
      saia  P     prova   0 of 2    190 cetim, 10 pluma
      saia  M     a       2 of 4    150 cetim, 10 forro, 8 pluma
      saia  G     prova   0 of 3    190 cetim, 10 pluma
      capa  P     a       0 of 2    50 cetim
      capa  M     a       4 of 4    50 cetim
      capa  G     a       1 of 3    50 cetim

      """,
  }
}

test "cards goes by the latest approval for each part and size" with scenarios {
  week = """
    week 2
    approve prova for G
    approve leve for P
    approve b
    approve prova for M
    order GG 1
    work faixa P 1-2 nó
    """
  expect run("cards diary", three_sizes + fitting + sash_for_cape + more_plumes_on_g + week)
    == CommandResult {
      stdout: """
        Part   Size  Design  Finished  One piece takes
        saia   P     b       1 of 2    130 cetim, 8 pluma
        saia   M     prova   0 of 4    190 cetim, 10 pluma
        saia   G     b       0 of 3    180 cetim, 20 forro, 12 pluma
        saia   GG    b       0 of 1    130 cetim, 12 pluma
        capa   M     a       4 of 4    50 cetim
        capa   G     a       1 of 3    50 cetim
        capa   GG    a       0 of 1    50 cetim
        faixa  P     leve    2 of 2

        """,
    }
}

test "cards prints just its header until there's an order and an approval" with scenarios {
  (first, second) = each(("order M 1", "approve a"), ("approve a", "order M 1"))
  text = "design a\npart hat\nstep sew\nweek 1\n{first}\nweek 2\n{second}"
  expect run("cards diary --week 1", text)
    == CommandResult { stdout: "Part  Size  Design  Finished  One piece takes\n" }
}

test "cards adds up the steps, in the order that the materials were declared" with scenarios {
  cape = "design caped\npart cape\nstep trim: 1 gold, 2 white\nstep line: 3 gold, 4 satin\n"
  expect run("cards diary --if-approved caped", three_weeks + cape).stdout.lines()[2]
    == "cape   M     caped   0 of 10   4 satin, 2 white, 4 gold"
  expect run(
    "cards diary --if-approved caped",
    three_weeks + cape + "step hem: {Int.max_value()} gold",
  ) == refusal("a total is too large to count")
}

// Five outfits in M and two in G are under way. A test's own lines begin at line 22, in week 2.
const seven_dancers = """
  material cetim cm
  trimming pluma un
  design a
  part saia
  permanent step corte: 150 cetim
  for G: 180 cetim
  step plumas: 8 pluma
  part capa
  permanent step corte: 50 cetim
  step barra
  week 1
  order M 5
  order G 2
  receive 1000 cetim, 40 pluma
  approve a
  work saia M 1-4 corte
  work saia M 1-4 plumas
  work capa M 1-2 corte barra
  work capa M 4-5 corte
  work saia G 1 corte
  week 2

  """

test "a cancellation lowers the needs, and what its pieces took stays issued" with scenarios {
  expect run("stock diary", seven_dancers + "cancel M 2") == CommandResult {
    stdout: """
      Material  Unit  Received  Issued  Salvaged  On hand  Needed  Short  To salvage
      cetim     cm        1000     980         0       20     330    310           0
      pluma     un          40      32         0        8      16      8           0

      """,
  }
}

test "both trackers follow a cancellation, from its own week on" with scenarios {
  expect run("compare diary", seven_dancers + "cancel M 2") == CommandResult {
    stdout: """
      Week 1: approved a
                                    Old  New  Difference
      Complete outfits  M             2    2
                        G             0    0
      Sent back         none
      Shortages         cetim (cm)  460  460
                        pluma (un)   16   16

      Week 2
                                    Old  New  Difference
      Complete outfits  M             2    2
                        G             0    0
      Sent back         none
      Shortages         cetim (cm)  310  310
                        pluma (un)    8    8

      """,
  }
}

test "a size that's all cancelled keeps its place, and can be approved for" with scenarios {
  week = "cancel M 2\norder M 1\nreceive 50 cetim\nwork capa M 4 corte barra\ncancel G 2\n"
  (options, approval) = each(("--if-approved a --for G", ""), ("", "approve a for G"))
  expect run("cards diary {options}", seven_dancers + week + approval) == CommandResult {
    stdout: """
      Part  Size  Design  Finished  One piece takes
      saia  M     a       3 of 4    150 cetim, 8 pluma
      saia  G     a       0 of 0    180 cetim, 8 pluma
      capa  M     a       3 of 4    50 cetim
      capa  G     a       0 of 0    50 cetim

      """,
  }
}

test "a later order gives cancelled numbers out again, unstarted" with scenarios {
  week = "cancel M 2\norder M 1\nreceive 150 cetim\nwork saia M 4 corte"
  expect run("stages diary", seven_dancers + week) == CommandResult {
    stdout: """
      Part  Size  Pieces at each stage
      saia  M     1 corte, 3 plumas
      saia  G     1 corte, 0 plumas
      capa  M     0 corte, 2 barra
      capa  G     0 corte, 0 barra

      """,
  }
}

test "a cancelled piece with nothing to salvage leaves the rework list" with scenarios {
  week = "design b\npart capa\npermanent step corte: 60 cetim\nstep barra\napprove b\ncancel M 1"
  expect run("rework diary", seven_dancers + week) == CommandResult {
    stdout: """
      Started pieces: 5 to continue, 0 to rework, 3 to give up.

      Part  Size  Numbers  Fate     What to do  To salvage
      capa  M     1-2      give up  discard
      capa  M     4        give up  discard

      """,
  }
}

test "cancelling too many, or work on a cancelled number, is refused in the weeks followed"
    with scenarios {
  command = "{each_command()} diary"
  (week, message) = each(
    ("cancel M 2\nreceive 50 cetim\nwork capa M 4 corte", "line 24: capa M 4 hasn't been ordered"),
    ("cancel M 2\ncancel M 4", "line 23: this cancels more than the 3 on order in size M"),
    ("cancel P 1\norder P 1", "line 22: this cancels more than the 0 on order in size P"),
    ("cancel m 1", "line 22: this cancels more than the 0 on order in size m"),
  )
  expect run(command, seven_dancers + week) == refusal(message)
  expect run("{command} --week 1", seven_dancers + week)
    == CommandResult { stdout: run("{command} --week 1", seven_dancers).stdout }
}

test "a malformed cancel line is refused, even after --week" with scenarios {
  expect_refusal(
    seven_dancers + "cancel M 0",
    "line 22: \"0\" isn't a whole number from 1 to {Int.max_value()}",
    "--week 1",
  )
}

test "a cancellation can't throw away trimmings that are listed to be salvaged" with scenarios {
  expect_refusal(
    ten_skirts + wider_cut + "cancel M 7",
    "line 21: saia M 4 has trimmings to salvage: undo plumas next, or discard it as lost, "
      + "before its number is cancelled",
  )
}

test "a cancellation is accepted once its pieces' trimmings are off, or lost" with scenarios {
  week = "undo saia M 4 plumas\ndiscard saia M 5 lost\ncancel M 7"
  expect run("stock diary", ten_skirts + wider_cut + week) == CommandResult {
    stdout: """
      Material  Unit  Received  Issued  Salvaged  On hand  Needed  Short  To salvage
      cetim     cm        2000    1500         0      500     630    130           0
      pluma     un          40      40         8        8      24     16          24

      """,
  }
}

// Five outfits in M and two in G are ordered. A test's own lines begin at line 15, in week 1.
const skirt_and_headdress = """
  material cetim cm
  material tinta g
  trimming pluma un
  design a
  part saia
  permanent step corte: 150 cetim
  step plumas: 8 pluma
  step barra
  part cocar
  step plumas: 4 pluma
  week 1
  order M 5
  order G 2
  receive 2000 cetim, 100 tinta, 60 pluma

  """

// It takes lines 15 to 18.
const under_way = """
  approve a
  work saia M 1-4 corte plumas
  work saia M 1-2 barra
  work cocar M 1-5 plumas

  """

test "a # before a step's colon is refused, even in a draft or after --week" with scenarios {
  (options, after) = each(("", "approve azul"), ("", ""), ("--week 1", ""))
  dyed = "week 2\ndesign azul\npart capa\npermanent step tingir cor # 12: 5 tinta\n"
  expect_refusal(
    skirt_and_headdress + under_way + dyed + after,
    "line 22: {no_colon_first}",
    options,
  )
}

test "a # can't turn an approval for one size into one for all, even after --week" with scenarios {
  revision = "design brilho\npart cocar\nstep plumas: 6 pluma\nweek 2\napprove brilho #2 for G"
  expect_refusal(
    skirt_and_headdress + under_way + revision,
    "line 23: a name can't have a # in it, and a comment needs a space on each side of its #",
    each("", "--week 1"),
  )
}

test "a line can be all comment, or end in one whose # stands alone" with scenarios {
  revision = """
    #2 ideas from rehearsal
      #a new headdress
    design brilho # the #2 idea
    part cocar
    step plumas: 6 pluma # 2 more: for height
    approve brilho for G #
    order G 1 # 1 more dancer
    """
  expect run("cards diary", skirt_and_headdress + under_way + revision) == CommandResult {
    stdout: """
      Part   Size  Design  Finished  One piece takes
      saia   M     a       2 of 5    150 cetim, 8 pluma
      saia   G     a       0 of 3    150 cetim, 8 pluma
      cocar  M     a       5 of 5    4 pluma
      cocar  G     brilho  0 of 3    6 pluma

      """,
  }
}

// The skirt is approved for every size so far, and the headdress for any. Line 21 is in week 2.
const skirt_by_size = skirt_and_headdress + """
  approve a for M G
  design b
  part cocar
  step plumas: 6 pluma
  approve b
  week 2

  """

fn lacks_skirt(line: Int, size: Str) -> Text {
  "line {line}: size {size} has no saia, which every earlier size has: "
    + "approve or drop it for {size} in week 2"
}

test "a late size can't go without a skirt, even if it's approved the next week" with scenarios {
  weeks = "order GG 3\nwork cocar GG 1-3 plumas\nweek 3\napprove a for GG"
  expect_refusal(skirt_by_size + weeks, lacks_skirt(21, "GG"))
}

test "each of a week's new sizes needs the skirt" with scenarios {
  expect_refusal(skirt_by_size + "order GG 3\norder XG 1\napprove a for GG", lacks_skirt(22, "XG"))
}

test "a late size is checked just in the weeks followed, and before --if-approved" with scenarios {
  late = skirt_by_size + "order GG 3"
  command = "{each_what_if_command()} diary"
  expect run("{command} --if-approved a {each("", "--for GG")}", late)
    == refusal(lacks_skirt(21, "GG"))
  expect run("{command} --week 1", late)
    == CommandResult { stdout: run(command, skirt_by_size).stdout }
}

test "any other refusal in a late size's week comes first" with scenarios {
  expect_refusal(
    skirt_by_size + "order GG 3\nwork cocar GG 4 plumas",
    "line 22: cocar GG 4 hasn't been ordered",
  )
}

test "a late size can be given its own skirt, or have it dropped" with scenarios {
  week = """
    order GG 3
    design saia-gg
    part saia
    permanent step corte: 200 cetim
    approve saia-gg for GG
    order mirim 4
    design sem-saia
    drop saia
    approve sem-saia for mirim
    """
  expect run("cards diary", skirt_by_size + week) == CommandResult {
    stdout: """
      Part   Size   Design   Finished  One piece takes
      saia   M      a        0 of 5    150 cetim, 8 pluma
      saia   G      a        0 of 2    150 cetim, 8 pluma
      saia   GG     saia-gg  0 of 3    200 cetim
      cocar  M      b        0 of 5    6 pluma
      cocar  G      b        0 of 2    6 pluma
      cocar  GG     b        0 of 3    6 pluma
      cocar  mirim  b        0 of 4    6 pluma

      """,
  }
}

test "a late size needn't have a part that only some earlier sizes have" with scenarios {
  weeks =
    "approve a\ndesign b\npart capa\nstep corte: 50 cetim\napprove b for G\nweek 2\norder GG 3"
  expect run("stock diary", skirt_and_headdress + weeks) == CommandResult {
    stdout: """
      Material  Unit  Received  Issued  Salvaged  On hand  Needed  Short  To salvage
      cetim     cm        2000       0         0     2000    1600      0           0
      tinta     g          100       0         0      100       0      0           0
      pluma     un          60       0         0       60     120     60           0

      """,
  }
}

test "the old tracker forgets finished skirts while their last step has another name"
    with scenarios {
  weeks = """
    week 2
    design b
    part saia
    permanent step corte: 150 cetim
    step plumas: 8 pluma
    step bainha
    approve b
    week 3
    approve a
    """
  expect run("compare diary", skirt_and_headdress + under_way + weeks) == CommandResult {
    stdout: """
      Week 1: approved a
                                    Old  New  Difference
      Complete outfits  M             2    2
                        G             0    0
      Sent back         none
      Shortages         pluma (un)   24   24

      Week 2: approved b
                                    Old  New  Difference
      Complete outfits  M             0    0
                        G             0    0
      Sent back         saia M        2    2
      Shortages         pluma (un)   24   24

      Week 3: approved a
                                    Old  New  Difference
      Complete outfits  M             2    2
                        G             0    0
      Sent back         saia M        4    0          -4
      Shortages         pluma (un)    0   24         +24

      """,
  }
}
