// Runs the real main, and the real Python, on a simulated machine. The tests here are of what all
// the commands share. The others are in cases/, which has a file for each subject.
import server/scenarios { CommandResult, run_command, start_command, write_file }
import ./cases/diaries { three_weeks }

pub fn run(arguments: Str, text: Str) -> CommandResult {
  var outcome = CommandResult {}
  scenarios.run(main, autostart: false, () => {
    write_file("diary", text)
    outcome = run_command(arguments)
  })

  outcome
}

// A test that calls one of these two runs once for each of its commands.
pub fn each_command() -> Str { each("rework", "stock", "cards", "compare", "stages") }

pub fn each_what_if_command() -> Str { each("rework", "stock", "cards") }

pub fn refusal(message: Str) -> CommandResult {
  CommandResult { exit_code: 1, stderr: "costumes: {message}\n" }
}

// Every command has to refuse this diary.
pub fn expect_refusal(text: Str, message: Str, options: Str = "") {
  expect run("{each_command()} diary {options}", text) == refusal(message)
}

test "a line that can't have happened stops the report" with scenarios {
  (line, message) = each(
    ("undo skirt M 1-5 plumes", "skirt M 1 has nothing to undo"),
    ("work skirt M 2-3 plumes", "this takes 12 gold, but the store has 6"),
    ("work skirt M 9-11 cut", "skirt M 11 hasn't been ordered"),
    ("work skirt m 9 cut", "skirt m 9 hasn't been ordered"),
    ("work Skirt M 9 cut", "Skirt M 9 isn't a part of the approved design"),
    ("work skirt M 9 Cut", "skirt M 9 needs cut next"),
    ("discard skirt M 1-{Int.max_value()}", "skirt M 9 hasn't been started"),
    ("order M", "expected order SIZE OUTFITS"),
  )
  expect_refusal(three_weeks + line, "line 35: {message}")
}

test "work that takes too much to count stops the report" with scenarios {
  vast = "design vast\npart cape\nstep cut: {Int.max_value()} satin\napprove vast\n"
  expect_refusal(
    three_weeks + vast + "work cape M 1-2 cut",
    "line 39: a total is too large to count",
  )
}

test "the weeks after --week are read, but aren't followed" with scenarios {
  command = each_command()
  impossible = "week 4\nundo skirt M 1-5 plumes"
  expect run("{command} diary --week 3", three_weeks + impossible)
    == CommandResult { stdout: run("{command} diary", three_weeks).stdout }
  expect run("{command} diary --week 4", three_weeks + impossible)
    == refusal("line 36: skirt M 1 has nothing to undo")
  expect run("{command} diary --week 3", three_weeks + "week 4\norder M")
    == refusal("line 36: expected order SIZE OUTFITS")
}

test "a missing diary or a wrong option exits with 2" with scenarios {
  expect run(each("stock missing", "stock diary --week 0"), three_weeks).exit_code == 2
}

test "lost output exits with 3" with scenarios {
  scenarios.run(main, autostart: false, () => {
    write_file("diary", three_weeks)
    command = start_command("stock diary")
    command.close_output()
    expect command.wait_for_exit(5s) == 3
    expect command.stderr().starts_with("costumes: the output is incomplete: ")
  })
}
