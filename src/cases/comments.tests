// When a # begins a comment, and when its line is refused.
import server/scenarios { CommandResult }
import /src/main { expect_refusal, run }
import ./diaries { skirt_and_headdress, three_weeks, under_way }

test "a line can be all comment, or end in one whose # stands alone" with scenarios {
  revision = """
    #2 ideas from rehearsal
      #a new headdress
    design brilho # the #2 idea
    part cocar
    step plumas: 6 pluma # 2 more: for height
    approve brilho for G #
    order G 1 # 1 more dancer
    """
  expect run("cards diary", skirt_and_headdress + under_way + revision) == CommandResult {
    stdout: """
      Part   Size  Design  Finished  One piece takes
      saia   M     a       2 of 5    150 cetim, 8 pluma
      saia   G     a       0 of 3    150 cetim, 8 pluma
      cocar  M     a       5 of 5    4 pluma
      cocar  G     brilho  0 of 3    6 pluma

      """,
  }
}

test "a comment doesn't hide the line after it, however its own line ends" with scenarios {
  line_break = each("\r", "\u{2028}")
  expect run("rework diary", three_weeks + "# Agreed at rehearsal.{line_break}approve short").stdout
    .starts_with("Started pieces: 0 to continue, 0 to rework, 8 to give up.")
}

const no_colon_first =
  "a step can't have a # unless its colon comes first, but a comment can go on its own line"

test "a color's number isn't taken for a comment" with scenarios {
  dyed = "design dyed\npart cape\nstep dye color #12: 5 satin\napprove dyed"
  expect_refusal(three_weeks + dyed, "line 37: {no_colon_first}")
}

test "a # before a step's colon is refused, even in a draft or after --week" with scenarios {
  (options, after) = each(("", "approve azul"), ("", ""), ("--week 1", ""))
  dyed = "week 2\ndesign azul\npart capa\npermanent step tingir cor # 12: 5 tinta\n"
  expect_refusal(
    skirt_and_headdress + under_way + dyed + after,
    "line 22: {no_colon_first}",
    options,
  )
}

test "a # can't turn an approval for one size into one for all, even after --week" with scenarios {
  revision = "design brilho\npart cocar\nstep plumas: 6 pluma\nweek 2\napprove brilho #2 for G"
  expect_refusal(
    skirt_and_headdress + under_way + revision,
    "line 23: a name can't have a # in it, and a comment needs a space on each side of its #",
    each("", "--week 1"),
  )
}
