// Amounts and approvals by size.
import server/scenarios { CommandResult }
import /src/main { expect_refusal, run }
import ./diaries { fitting, more_plumes_on_g, sash_for_cape, three_sizes }

test "a change to one size's figure sends back no other size" with scenarios {
  expect run("rework diary", three_sizes + more_plumes_on_g + "week 2\napprove b")
    == CommandResult {
      stdout: """
        Started pieces: 12 to continue, 2 to rework, 0 to give up.

        Part  Size  Numbers  Fate    What to do   To salvage
        saia  G     1-2      rework  undo plumas  20 pluma

        """,
    }
}

test "a fitting's salvage and needs go by each piece's own amounts" with scenarios {
  week = """
    week 2
    approve prova for G
    undo saia G 1 plumas damaged 3 pluma
    discard saia G 1
    """
  expect run("stock diary", three_sizes + fitting + week) == CommandResult {
    stdout: """
      Material  Unit  Received  Issued  Salvaged  On hand  Needed  Short  To salvage
      cetim     cm        1800    1650         0      150     770    620           0
      forro     cm         100     100         0        0       0      0           0
      pluma     un          60      44         7       23      54     31          10

      """,
  }
}

test "an approval for a size that's only ordered below it is refused, even after --week"
    with scenarios {
  expect_refusal(
    three_sizes + fitting + "week 2\napprove prova for GG\norder GG 1",
    "line 32: size GG hasn't been ordered",
    "--week 1",
  )
}

test "a size has stage counts for just its own parts" with scenarios {
  week = "week 2\napprove leve for G P\nwork faixa G 1-2 nó"
  expect run("stages diary", three_sizes + sash_for_cape + week) == CommandResult {
    stdout: """
      Part   Size  Pieces at each stage
      saia   P     1 corte, 1 plumas
      saia   M     2 corte, 2 plumas
      saia   G     1 corte, 2 plumas
      capa   M     4 corte
      faixa  P     0 nó
      faixa  G     2 nó

      """,
  }
}
