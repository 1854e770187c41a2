// When trimmings return to stock, and when a piece may be discarded with them.
import server/scenarios { CommandResult }
import /src/main { each_command, expect_refusal, refusal, run }
import ./diaries { new_embroidery, ten_skirts, three_weeks, varnished, wider_cut }

test "an approval leaves the trimmings out of stock" with scenarios {
  expect run("stock diary --week 2", three_weeks) == CommandResult {
    stdout: """
      Material  Unit  Received  Issued  Salvaged  On hand  Needed  Short  To salvage
      satin     cm         900     800         0      100     200    100           0
      white     each        40      30         0       10       0      0          30
      gold      each         0       0         0        0      60     60           0

      """,
  }
}

test "a recorded removal returns the sound trimmings to stock" with scenarios {
  expect run("stock diary", three_weeks) == CommandResult {
    stdout: """
      Material  Unit  Received  Issued  Salvaged  On hand  Needed  Short  To salvage
      satin     cm         900     800         0      100     200    100           0
      white     each        40      30        26       36       0      0           0
      gold      each        12       6         0        6      54     48           0

      """,
  }
}

test "work can take what's been salvaged, but not what was damaged" with scenarios {
  week = "week 2\napprove b\nundo saia M 5 bordado damaged 2 pedra\nwork saia M 5 bordado"
  expect_refusal(
    varnished + new_embroidery + week,
    "line 33: this takes 25 pedra, but the store has 18",
  )
}

test "a discard, lost or not, returns nothing to stock" with scenarios {
  discards = """
    undo saia M 1-3 plumas damaged 2 pluma
    discard saia M 1-3
    discard saia M 4 lost
    discard saia M 6-8
    discard saia M 9-10 lost
    """
  expect run("stock diary", ten_skirts + wider_cut + discards) == CommandResult {
    stdout: """
      Material  Unit  Received  Issued  Salvaged  On hand  Needed  Short  To salvage
      cetim     cm        2000    1500         0      500    2100   1600           0
      pluma     un          40      40        22       22      80     58           8

      """,
  }
}

test "a botched piece can be discarded with the word lost or without it" with scenarios {
  command = "{each_command()} diary"
  plain = run(command, ten_skirts + "discard saia M 4-7")
  expect plain.exit_code == 0 and plain != run(command, ten_skirts)
  expect run(command, ten_skirts + "discard saia M 4-7 lost") == plain
}

test "lost pieces leave both trackers, with all that's on them" with scenarios {
  text = ten_skirts + wider_cut + "discard saia M 1-10 lost"
  expect run("stages diary", text).stdout.lines()[1] == "saia  M     0 corte, 0 plumas"
  expect run("stock diary", text).stdout.lines()[2].words().list()
    == ["pluma", "un", "40", "40", "0", "0", "80", "80", "0"]
}

const undo_or_lose =
  "has trimmings to salvage: undo plumas next, or end this line with lost if they went with it"

test "a forgotten removal is refused, on a piece that's given up" with scenarios {
  expect_refusal(
    ten_skirts + wider_cut + "undo saia M 1-3 plumas\ndiscard saia M 1-10",
    "line 22: saia M 4 {undo_or_lose}",
  )
}

test "a forgotten removal is refused, on a piece that's to be reworked" with scenarios {
  more_plumes = """
    discard saia M 5
    design b
    part saia
    permanent step corte: 150 cetim
    step plumas: 10 pluma
    week 2
    approve b
    discard saia M 4
    """
  expect_refusal(ten_skirts + more_plumes, "line 22: saia M 4 {undo_or_lose}")
}

test "a forgotten removal counts only in the weeks that are followed" with scenarios {
  command = "{each_command()} diary"
  forgotten = ten_skirts + wider_cut + "week 3\ndiscard saia M 1-10"
  expect run("{command} --week 2", forgotten)
    == CommandResult { stdout: run(command, ten_skirts + wider_cut).stdout }
  expect run("{command} --week 3", forgotten) == refusal("line 22: saia M 1 {undo_or_lose}")
}
