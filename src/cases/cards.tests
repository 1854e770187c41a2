// The `cards` report.
import server/scenarios { CommandResult }
import /src/main { refusal, run }
import ./diaries { fitting, more_plumes_on_g, sash_for_cape, three_sizes, three_weeks }

test "cards goes by the latest approval for each part and size" with scenarios {
  week = """
    week 2
    approve prova for G
    approve leve for P
    approve b
    approve prova for M
    order GG 1
    work faixa P 1-2 nó
    """
  expect run("cards diary", three_sizes + fitting + sash_for_cape + more_plumes_on_g + week)
    == CommandResult {
      stdout: """
        Part   Size  Design  Finished  One piece takes
        saia   P     b       1 of 2    130 cetim, 8 pluma
        saia   M     prova   0 of 4    190 cetim, 10 pluma
        saia   G     b       0 of 3    180 cetim, 20 forro, 12 pluma
        saia   GG    b       0 of 1    130 cetim, 12 pluma
        capa   M     a       4 of 4    50 cetim
        capa   G     a       1 of 3    50 cetim
        capa   GG    a       0 of 1    50 cetim
        faixa  P     leve    2 of 2

        """,
    }
}

test "cards shows what a draft would put in force for some sizes" with scenarios {
  expect run("cards diary --if-approved prova --for G,P", three_sizes + fitting) == CommandResult {
    stdout: """
      Part  Size  Design  Finished  One piece takes
      saia  P     prova   0 of 2    190 cetim, 10 pluma
      saia  M     a       2 of 4    150 cetim, 10 forro, 8 pluma
      saia  G     prova   0 of 3    190 cetim, 10 pluma
      capa  P     a       0 of 2    50 cetim
      capa  M     a       4 of 4    50 cetim
      capa  G     a       1 of 3    50 cetim

      """,
  }
}

test "cards adds up the steps, in the order that the materials were declared" with scenarios {
  cape = "design caped\npart cape\nstep trim: 1 gold, 2 white\nstep line: 3 gold, 4 satin\n"
  expect run("cards diary --if-approved caped", three_weeks + cape).stdout.lines()[2]
    == "cape   M     caped   0 of 10   4 satin, 2 white, 4 gold"
  expect run(
    "cards diary --if-approved caped",
    three_weeks + cape + "step hem: {Int.max_value()} gold",
  ) == refusal("a total is too large to count")
}

test "cards prints just its header until there's an order and an approval" with scenarios {
  (first, second) = each(("order M 1", "approve a"), ("approve a", "order M 1"))
  text = "design a\npart hat\nstep sew\nweek 1\n{first}\nweek 2\n{second}"
  expect run("cards diary --week 1", text)
    == CommandResult { stdout: "Part  Size  Design  Finished  One piece takes\n" }
}
