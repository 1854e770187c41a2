// Trying a draft with --if-approved and --for.
import server/scenarios { CommandResult }
import /src/main { each_what_if_command, refusal, run }
import ./diaries { fitting, new_embroidery, three_sizes, three_weeks, varnished }

test "a draft can be tried before it's approved" with scenarios {
  expect run("rework diary --if-approved short", three_weeks).stdout == """
    Started pieces: 0 to continue, 0 to rework, 8 to give up.

    Part   Size  Numbers  Fate     What to do                      To salvage
    skirt  M     1        give up  undo hem, undo plumes, discard  6 gold
    skirt  M     2-8      give up  discard

    """
  expect run("stock diary --if-approved short", three_weeks).stdout.lines()[1].words().list()
    == ["satin", "cm", "900", "800", "0", "100", "800", "700", "0"]
  expect run("rework diary --if-approved long", three_weeks)
    == refusal("the diary has no design named long")
}

test "a draft's stock has nothing to salvage from under a permanent step" with scenarios {
  expect run("stock diary --if-approved b", varnished + new_embroidery) == CommandResult {
    stdout: """
      Material  Unit  Received  Issued  Salvaged  On hand  Needed  Short  To salvage
      cetim     cm         900     900         0        0     450    450           0
      pedra     un         100     100         0        0     150    150          40
      pluma     un          40      32         0        8      56     48          16

      """,
  }
}

test "a design can be tried by its name, typed as in the diary or as it looks" with scenarios {
  draft = "design pae\u{ad}te\u{302}\ndrop skirt"
  expect run(
    "rework diary --if-approved {each("pae\u{ad}te\u{302}", "paetê")}",
    three_weeks + draft,
  ).stdout.starts_with("Started pieces: 0 to continue, 0 to rework, 8 to give up.")
}

test "--for answers as if that approval had just been written" with scenarios {
  command = "{each_what_if_command()} diary"
  sizes = each("G", "G,P")
  written = run(command, three_sizes + fitting + "approve prova for {sizes.replace(",", " ")}")
  expect written.exit_code == 0 and written != run(command, three_sizes + fitting + "approve prova")
  expect run("{command} --if-approved prova --for {sizes}", three_sizes + fitting) == written
}

test "--for finds a size however its accents were typed" with scenarios {
  expect run(
    "rework diary --if-approved prova --for u\u{301}nico",
    three_sizes + fitting + "order único 1",
  ) == CommandResult { stdout: "Started pieces: 14 to continue, 0 to rework, 0 to give up.\n" }
}

test "--for exits with 1 for a size that's repeated, or isn't ordered in the weeks followed"
    with scenarios {
  (sizes, message) = each(
    ("G,P,G", "size G is listed twice"),
    ("g", "size g hasn't been ordered"),
    ("G,GG --week 1", "size GG hasn't been ordered"),
  )
  expect run(
    "rework diary --if-approved prova --for {sizes}",
    three_sizes + fitting + "week 2\norder GG 1",
  ) == refusal(message)
}

test "--for exits with 2 for an empty name, or without --if-approved" with scenarios {
  (options, message) = each(
    (
      "--if-approved prova --for={each("", ",", "G,", ",G", "G,,P", "G,\u{ad}")}",
      "--for: has an empty name",
    ),
    ("--for G", "--for needs --if-approved"),
  )
  expect run("stock diary {options}", three_sizes + fitting)
    == CommandResult { exit_code: 2, stderr: "costumes: {message} (see --help)\n" }
}

test "--for needs --if-approved, even for a size that's ordered" with scenarios {
  expect run("{each_what_if_command()} diary --for M", varnished)
    == CommandResult { exit_code: 2, stderr: "costumes: --for needs --if-approved (see --help)\n" }
}
