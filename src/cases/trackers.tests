// The `compare` and `stages` reports, which show the old tracker's answers.
import server/scenarios { CommandResult }
import /src/main { run }
import ./diaries {
  fitting, sash_for_cape, skirt_and_headdress, three_sizes, three_weeks, under_way, varnished,
}

test "the trackers agree until the design changes" with scenarios {
  expect run("compare diary --week 2", three_weeks).stdout == """
    Week 1: approved first
                                    Old  New  Difference
    Complete outfits  M               2    2
    Sent back         none
    Shortages         satin (cm)    100  100
                      white (each)   20   20

    Week 2: approved golden
                                   Old  New  Difference
    Complete outfits  M              2    0          -2
    Sent back         skirt M        6    5          -1
    Shortages         satin (cm)   700  100        -600
                      gold (each)   48   60         +12

    """
}

test "both trackers follow approvals by size" with scenarios {
  week = "week 2\napprove prova for G\napprove leve for P\nwork faixa P 1-2 nó"
  expect run("compare diary", three_sizes + fitting + sash_for_cape + week) == CommandResult {
    stdout: """
      Week 1: approved a
                                    Old  New  Difference
      Complete outfits  P             0    0
                        M             2    2
                        G             1    1
      Sent back         none
      Shortages         cetim (cm)   50   50
                        pluma (un)   18   18

      Week 2: approved prova for G, leve for P
                                    Old  New  Difference
      Complete outfits  P             1    1
                        M             2    2
                        G             1    0          -1
      Sent back         saia G        1    3          +2
      Shortages         cetim (cm)  140  520        +380
                        pluma (un)   18   38         +20

      """,
  }
}

test "a week's title gives the sizes as they were written" with scenarios {
  week = "week 2\napprove prova for M G P\napprove a"
  expect run("compare diary", three_sizes + fitting + week).stdout
    .lines()
    .has("Week 2: approved prova for M G P, a")
}

test "the old tracker forgets finished skirts while their last step has another name"
    with scenarios {
  weeks = """
    week 2
    design b
    part saia
    permanent step corte: 150 cetim
    step plumas: 8 pluma
    step bainha
    approve b
    week 3
    approve a
    """
  expect run("compare diary", skirt_and_headdress + under_way + weeks) == CommandResult {
    stdout: """
      Week 1: approved a
                                    Old  New  Difference
      Complete outfits  M             2    2
                        G             0    0
      Sent back         none
      Shortages         pluma (un)   24   24

      Week 2: approved b
                                    Old  New  Difference
      Complete outfits  M             0    0
                        G             0    0
      Sent back         saia M        2    2
      Shortages         pluma (un)   24   24

      Week 3: approved a
                                    Old  New  Difference
      Complete outfits  M             2    2
                        G             0    0
      Sent back         saia M        4    0          -4
      Shortages         pluma (un)    0   24         +24

      """,
  }
}

test "the old tracker's stage counts are shown" with scenarios {
  expect run("stages diary --week 1", three_weeks).stdout == """
    Part   Size  Pieces at each stage
    skirt  M     3 cut, 3 plumes, 2 hem

    """
}

test "a dropped part has no stage counts" with scenarios {
  expect run("stages diary", three_weeks + "design bare\ndrop skirt\napprove bare")
    == CommandResult { stdout: "Part  Size  Pieces at each stage\n" }
}

test "the stage counts lose a piece whose only step has been renamed" with scenarios {
  renamed = """
    design c
    part saia
    permanent step molde: 150 cetim
    step bordado ondas: 20 pedra
    permanent step verniz
    step plumas: 8 pluma
    step barra
    week 2
    approve c
    """
  expect run("stages diary", varnished + renamed) == CommandResult {
    stdout: """
      Part   Size  Pieces at each stage
      saia   M     0 molde, 2 bordado, 1 verniz, 1 plumas, 1 barra
      cocar  M     4 plumas

      """,
  }
}
