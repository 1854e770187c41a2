// Which pieces a revision sends back, and what the rework list says of them.
import server/scenarios { CommandResult }
import /src/main { run }
import ./diaries { new_embroidery, three_weeks, varnished }

test "the rework list leaves out the pieces that haven't reached the change" with scenarios {
  expect run("rework diary --week 1", three_weeks).stdout
    == "Started pieces: 8 to continue, 0 to rework, 0 to give up.\n"
  expect run("rework diary --week 2", three_weeks).stdout == """
    Started pieces: 3 to continue, 5 to rework, 0 to give up.

    Part   Size  Numbers  Fate    What to do             To salvage
    skirt  M     1-2      rework  undo hem, undo plumes  12 white
    skirt  M     3-5      rework  undo plumes            18 white

    """
}

test "a revision that only makes a step permanent sends back the pieces that have it"
    with scenarios {
  glued_hem = """
    design glued
      part skirt
        permanent step cut: 100 satin
        step plumes: 6 gold
        permanent step hem
    approve glued
    """
  expect run("rework diary", three_weeks + glued_hem).stdout == """
    Started pieces: 7 to continue, 1 to rework, 0 to give up.

    Part   Size  Numbers  Fate    What to do  To salvage
    skirt  M     1        rework  undo hem

    """
}

test "a change under a permanent step gives up just the pieces that have that step" with scenarios {
  expect run("rework diary", varnished + new_embroidery + "week 2\napprove b") == CommandResult {
    stdout: """
      Started pieces: 5 to continue, 2 to rework, 3 to give up.

      Part  Size  Numbers  Fate     What to do                        To salvage
      saia  M     1        give up  undo barra, undo plumas, discard  8 pluma
      saia  M     2        give up  undo plumas, discard              8 pluma
      saia  M     3        give up  discard
      saia  M     4-5      rework   undo bordado                      40 pedra

      """,
  }
}
