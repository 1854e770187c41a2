// Slips in writing a diary, and lines that only look like them. comments.tests has those with a #.
import server/scenarios { CommandResult }
import /src/main { expect_refusal, run }
import ./diaries { fitting, ten_skirts, three_sizes, three_weeks }

test "a forgotten colon is refused, even in a draft or after --week" with scenarios {
  revision = """
    design b
    part saia
    permanent step corte 150 cetim
    step plumas: 10 pluma
    week 2
    """
  expect_refusal(
    ten_skirts + revision + each("\napprove b", ""),
    "line 17: the colon is missing before 150 cetim",
    each("", "--week 1"),
  )
}

test "a stray capital in a part is refused" with scenarios {
  revision = """
    design b
    part Saia
    permanent step corte: 150 cetim
    step plumas: 10 pluma
    week 2
    """
  expect_refusal(
    ten_skirts + revision + each("\napprove b", ""),
    "line 16: Saia differs from the earlier saia only in upper and lower case",
  )
}

test "a stray capital in a size is refused, even if it's accented or after --week" with scenarios {
  expect_refusal(
    ten_skirts + "order único 2\nweek 2\norder M 1\norder Único 5",
    "line 18: Único differs from the earlier único only in upper and lower case",
    each("", "--week 1"),
  )
}

test "a stray capital in a draft's for line is refused" with scenarios {
  expect_refusal(
    three_sizes + fitting + "for gg: 12 pluma",
    "line 31: gg differs from the earlier GG only in upper and lower case",
  )
}

test "a drop that drops nothing is refused, even in a draft or after --week" with scenarios {
  expect_refusal(ten_skirts + "design b\ndrop cpa", "line 16: no part named cpa comes before this")
  expect_refusal(
    ten_skirts + "week 2\ndesign b\ndrop Capa\napprove b",
    "line 17: no part named Capa comes before this",
    "--week 1",
  )
}

test "other patterns can have numbers and materials, and a part can be dropped again"
    with scenarios {
  revisions = """
    design b
    part capa
    permanent step corte: 50 cetim
    step franzir 2 fileiras
    step passar cetim 2
    step friso 2 cetim: 10 cetim
    design c
    drop saia
    design d
    drop saia
    week 2
    approve b
    """
  expect run("stock diary", ten_skirts + revisions) == CommandResult {
    stdout: """
      Material  Unit  Received  Issued  Salvaged  On hand  Needed  Short  To salvage
      cetim     cm        2000    1500         0      500     600    100           0
      pluma     un          40      40         0        0      40     40           0

      """,
  }
}

test "a character that can't be seen doesn't give pieces up" with scenarios {
  unseen = each("\u{a0}", "\u{200b}")
  pasted = """
    design pasted
      part skirt
        permanent step cut {unseen}: 100 satin
        step plumes: 6 gold
        step hem
    approve pasted
    """
  expect run("rework diary", three_weeks + pasted)
    == CommandResult { stdout: "Started pieces: 8 to continue, 0 to rework, 0 to give up.\n" }
}

test "a revision can declare its new material just above the step that takes it" with scenarios {
  beaded = "design beaded\npart cape\ntrimming bead each\nstep beads: 3 bead\napprove beaded"
  outcome = run("stock diary", three_weeks + beaded)
  expect outcome.stderr == ""
  expect outcome.stdout.lines()[4].words().list()
    == ["bead", "each", "0", "0", "0", "0", "30", "30", "0"]
}
