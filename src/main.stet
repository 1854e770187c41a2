// costumes COMMAND DIARY
//
// Follows a workshop's diary from its start, and prints a report. It changes no file.
import cli
import io
import system
import ./diary { BadLine }
import ./materials { Quantity }
import ./reports
import ./season { Season }
import ./store { Store }

// These are the only ways that stock goes out or comes back, so their claims cover the program.
claim never uses Store.issue except [Store.draw]
claim never uses Store.put_back except [Season.apply]

// Decides which half-made costumes can continue, need rework or give up their trimmings.
data Options {
  week: Quantity?,  // stop at the end of week N
  command: Command,
}

type Command =
  | stock(diary: cli.File)  // show the materials store and its shortages

Options is cli.Cli { week as "--week N", command as "COMMAND" }

fn Command.diary_file(self) -> cli.File {
  match self {
    :stock(file) => file
  }
}

fn report(options: Options, text: Str) -> Text {
  book = diary.parse(text)
  weeks = book.weeks.filter(week => week.number <= (options.week else week.number))
  match options.command {
    :stock(_) => {
      so_far = season.follow(weeks)
      reports.stock(book.materials.values(), so_far.floor, so_far.store)
    }
  }
}

fn complain(exit_code: u8, message: Str) -> u8 {
  io.report(exit_code, "costumes: {system.unquoted_line(message)}")
}

fn main() -> u8 {
  options = cli.read<Options>("costumes") catch e { return cli.report(e) }
  text = io.read_text(options.command.diary_file().path()) catch e { return complain(2, "{e}") }
  output = report(options, text) catch e { return complain(1, "{e}") }
  io.write_stdout(output) catch e { return complain(3, "the output is incomplete: {e}") }
  0
}
