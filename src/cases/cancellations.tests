// What `cancel` does to the reports, and when it's refused.
import server/scenarios { CommandResult }
import /src/main { each_command, expect_refusal, refusal, run }
import ./diaries { new_embroidery, seven_dancers, ten_skirts, varnished, wider_cut }

test "a cancellation lowers the needs, and what its pieces took stays issued" with scenarios {
  expect run("stock diary", seven_dancers + "cancel M 2") == CommandResult {
    stdout: """
      Material  Unit  Received  Issued  Salvaged  On hand  Needed  Short  To salvage
      cetim     cm        1000     980         0       20     330    310           0
      pluma     un          40      32         0        8      16      8           0

      """,
  }
}

test "both trackers follow a cancellation, from its own week on" with scenarios {
  expect run("compare diary", seven_dancers + "cancel M 2") == CommandResult {
    stdout: """
      Week 1: approved a
                                    Old  New  Difference
      Complete outfits  M             2    2
                        G             0    0
      Sent back         none
      Shortages         cetim (cm)  460  460
                        pluma (un)   16   16

      Week 2
                                    Old  New  Difference
      Complete outfits  M             2    2
                        G             0    0
      Sent back         none
      Shortages         cetim (cm)  310  310
                        pluma (un)    8    8

      """,
  }
}

test "a size that's all cancelled keeps its place, and can be approved for" with scenarios {
  week = "cancel M 2\norder M 1\nreceive 50 cetim\nwork capa M 4 corte barra\ncancel G 2\n"
  (options, approval) = each(("--if-approved a --for G", ""), ("", "approve a for G"))
  expect run("cards diary {options}", seven_dancers + week + approval) == CommandResult {
    stdout: """
      Part  Size  Design  Finished  One piece takes
      saia  M     a       3 of 4    150 cetim, 8 pluma
      saia  G     a       0 of 0    180 cetim, 8 pluma
      capa  M     a       3 of 4    50 cetim
      capa  G     a       0 of 0    50 cetim

      """,
  }
}

test "a later order gives cancelled numbers out again, unstarted" with scenarios {
  week = "cancel M 2\norder M 1\nreceive 150 cetim\nwork saia M 4 corte"
  expect run("stages diary", seven_dancers + week) == CommandResult {
    stdout: """
      Part  Size  Pieces at each stage
      saia  M     1 corte, 3 plumas
      saia  G     1 corte, 0 plumas
      capa  M     0 corte, 2 barra
      capa  G     0 corte, 0 barra

      """,
  }
}

test "a cancelled piece with nothing to salvage leaves the rework list" with scenarios {
  week = "design b\npart capa\npermanent step corte: 60 cetim\nstep barra\napprove b\ncancel M 1"
  expect run("rework diary", seven_dancers + week) == CommandResult {
    stdout: """
      Started pieces: 5 to continue, 0 to rework, 3 to give up.

      Part  Size  Numbers  Fate     What to do  To salvage
      capa  M     1-2      give up  discard
      capa  M     4        give up  discard

      """,
  }
}

test "cancelling too many, or work on a cancelled number, is refused in the weeks followed"
    with scenarios {
  command = "{each_command()} diary"
  (week, message) = each(
    ("cancel M 2\nreceive 50 cetim\nwork capa M 4 corte", "line 24: capa M 4 hasn't been ordered"),
    ("cancel M 2\ncancel M 4", "line 23: this cancels more than the 3 on order in size M"),
    ("cancel P 1\norder P 1", "line 22: this cancels more than the 0 on order in size P"),
    ("cancel m 1", "line 22: this cancels more than the 0 on order in size m"),
  )
  expect run(command, seven_dancers + week) == refusal(message)
  expect run("{command} --week 1", seven_dancers + week)
    == CommandResult { stdout: run("{command} --week 1", seven_dancers).stdout }
}

test "a malformed cancel line is refused, even after --week" with scenarios {
  expect_refusal(
    seven_dancers + "cancel M 0",
    "line 22: \"0\" isn't a whole number from 1 to {Int.max_value()}",
    "--week 1",
  )
}

test "a cancellation can't throw away trimmings that are listed to be salvaged" with scenarios {
  expect_refusal(
    ten_skirts + wider_cut + "cancel M 7",
    "line 21: saia M 4 has trimmings to salvage: undo plumas next, or discard it as lost, "
      + "before its number is cancelled",
  )
}

test "a cancellation is refused if only some of its pieces have been undone" with scenarios {
  week = "week 2\napprove b\nundo saia M 5 bordado\ncancel M 3"
  expect_refusal(
    varnished + new_embroidery + week,
    "line 33: saia M 4 has trimmings to salvage: undo bordado next, or discard it as lost, "
      + "before its number is cancelled",
  )
}

test "a cancellation is accepted once its pieces' trimmings are off, or lost" with scenarios {
  week = "undo saia M 4 plumas\ndiscard saia M 5 lost\ncancel M 7"
  expect run("stock diary", ten_skirts + wider_cut + week) == CommandResult {
    stdout: """
      Material  Unit  Received  Issued  Salvaged  On hand  Needed  Short  To salvage
      cetim     cm        2000    1500         0      500     630    130           0
      pluma     un          40      40         8        8      24     16          24

      """,
  }
}
