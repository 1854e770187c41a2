// A size that's first ordered in a later week than others has to be given their parts.
import server/scenarios { CommandResult }
import /src/main { each_what_if_command, expect_refusal, refusal, run }
import ./diaries { skirt_and_headdress, varnished }

// The skirt is approved for every size so far, and the headdress for any. Line 21 is in week 2.
const skirt_by_size = skirt_and_headdress + """
  approve a for M G
  design b
  part cocar
  step plumas: 6 pluma
  approve b
  week 2

  """

fn lacks_skirt(line: Int, size: Str) -> Text {
  "line {line}: size {size} has no saia, which every earlier size has: "
    + "approve or drop it for {size} in week 2"
}

test "a late size can't go without a skirt, even if it's approved the next week" with scenarios {
  weeks = "order GG 3\nwork cocar GG 1-3 plumas\nweek 3\napprove a for GG"
  expect_refusal(skirt_by_size + weeks, lacks_skirt(21, "GG"))
}

test "each of a week's new sizes needs the skirt" with scenarios {
  expect_refusal(skirt_by_size + "order GG 3\norder XG 1\napprove a for GG", lacks_skirt(22, "XG"))
}

test "a late size can be given its own skirt, or have it dropped" with scenarios {
  week = """
    order GG 3
    design saia-gg
    part saia
    permanent step corte: 200 cetim
    approve saia-gg for GG
    order mirim 4
    design sem-saia
    drop saia
    approve sem-saia for mirim
    """
  expect run("cards diary", skirt_by_size + week) == CommandResult {
    stdout: """
      Part   Size   Design   Finished  One piece takes
      saia   M      a        0 of 5    150 cetim, 8 pluma
      saia   G      a        0 of 2    150 cetim, 8 pluma
      saia   GG     saia-gg  0 of 3    200 cetim
      cocar  M      b        0 of 5    6 pluma
      cocar  G      b        0 of 2    6 pluma
      cocar  GG     b        0 of 3    6 pluma
      cocar  mirim  b        0 of 4    6 pluma

      """,
  }
}

test "a late size needn't have a part that only some earlier sizes have" with scenarios {
  weeks =
    "approve a\ndesign b\npart capa\nstep corte: 50 cetim\napprove b for G\nweek 2\norder GG 3"
  expect run("stock diary", skirt_and_headdress + weeks) == CommandResult {
    stdout: """
      Material  Unit  Received  Issued  Salvaged  On hand  Needed  Short  To salvage
      cetim     cm        2000       0         0     2000    1600      0           0
      tinta     g          100       0         0      100       0      0           0
      pluma     un          60       0         0       60     120     60           0

      """,
  }
}

test "a later wing has to drop the first wing's parts" with scenarios {
  wing = """
    design baianas
    part turbante
    step nó: 60 cetim
    week 2
    order baiana 2
    approve baianas for baiana
    """
  expect_refusal(varnished + wing, lacks_skirt(27, "baiana"))
}

test "a plain drop covers a late size, even if the earlier ones have the part again"
    with scenarios {
  weeks = """
    design leve
    drop cocar
    design c
    part saia
    permanent step corte: 180 cetim
    week 2
    approve leve
    approve a for M
    week 3
    order G 2
    approve c for G
    """
  expect run("cards diary", varnished + weeks) == CommandResult {
    stdout: """
      Part   Size  Design  Finished  One piece takes
      saia   M     a       1 of 6    150 cetim, 20 pedra, 8 pluma
      saia   G     c       0 of 2    180 cetim
      cocar  M     a       4 of 6    4 pluma

      """,
  }
}

test "a late size is checked just in the weeks followed, and before --if-approved" with scenarios {
  late = skirt_by_size + "order GG 3"
  command = "{each_what_if_command()} diary"
  expect run("{command} --if-approved a {each("", "--for GG")}", late)
    == refusal(lacks_skirt(21, "GG"))
  expect run("{command} --week 1", late)
    == CommandResult { stdout: run(command, skirt_by_size).stdout }
}

test "any other refusal in a late size's week comes first" with scenarios {
  expect_refusal(
    skirt_by_size + "order GG 3\nwork cocar GG 4 plumas",
    "line 22: cocar GG 4 hasn't been ordered",
  )
}
