// costumes COMMAND DIARY
//
// Follows a workshop's diary from its start, and prints a report. It changes no file.
import cli
import error
import io
import system
import ./approval { Sizes }
import ./comparison { Both }
import ./diary { Diary }
import ./materials { Quantity }
import ./reports
import ./season { Season }
import ./store { Store }
import ./workshop { Workshop }

// These are the only ways that stock comes in or goes out, so their claims cover the program.
claim never uses Store.issue except [Store.draw]
claim never uses Store.draw except [Season.apply]
claim never uses Store.receive except [Season.apply]
claim never uses Store.put_back except [Season.apply]

// Nor can a step go on to a piece, or come off one, without the store hearing of it.
claim never uses Workshop.work except [Season.apply]
claim never uses Workshop.undo except [Season.apply]

// Nor can a piece be thrown away, except by a line of the diary.
claim never uses Workshop.discard except [Season.apply]
claim never uses Workshop.cancel except [Season.apply]

// Nor can a line be followed without the check at the end of its week.
claim never uses Season.apply except [Season.follow_week]

// Decides which half-made costumes can continue, need rework or give up their trimmings.
data Options {
  week: Quantity?,  // stop at the end of week N
  command: Command,
}

type Command =
  | rework(diary: cli.File, WhatIf)  // list the pieces that revisions have sent back
  | stock(diary: cli.File, WhatIf)   // show the materials store and its shortages
  | cards(diary: cli.File, WhatIf)   // show what's in force for each part and size
  | compare(diary: cli.File)         // set the old tracker's answers beside the new, week by week
  | stages(diary: cli.File)          // show the old tracker's count of the pieces at each stage

data WhatIf {
  if_approved: Text?,  // answer as if DESIGN had just been approved
  sizes: SizeList?,    // approve it for just these sizes, as in G,GG
} where sizes is none or if_approved is not none, "--for needs --if-approved"

type SizeList = Text where not names_in(it).has(""), "has an empty name"

fn names_in(list: Str) -> List<Text> { diary.normalize(list).split(',').map(name => "{name}") }

Options is cli.Cli { week as "--week N", command as "COMMAND" }

WhatIf is cli.Cli {
  if_approved as "--if-approved DESIGN", sizes as "--for SIZES"
}

fn Command.diary_file(self) -> cli.File {
  match self {
    :rework(file, _) | :stock(file, _) | :cards(file, _) | :compare(file) | :stages(file) => file
  }
}

fn report(options: Options, text: Str) -> Text {
  book = diary.parse(text)
  weeks = book.weeks.filter(week => week.number <= (options.week else week.number))
  catalog = book.materials.values()
  match options.command {
    :rework(_, what_if) => reports.rework(what_if.applied_to(season.follow(weeks).floor, book))
    :stock(_, what_if) => {
      so_far = season.follow(weeks)
      reports.stock(catalog, what_if.applied_to(so_far.floor, book), so_far.store)
    }
    :cards(_, what_if) =>
      reports.cards(catalog, what_if.applied_to(season.follow(weeks).floor, book))
    :compare(_) => comparison.week_by_week(catalog, weeks).map(reports.side_by_side).join("\n")
    :stages(_) => {
      var both = Both.new()
      for week in weeks { both.follow(week) }
      reports.stages(both)
    }
  }
}

fn WhatIf.applied_to(self, take floor: Workshop, book: Diary) -> Workshop {
  name = @if_approved else return floor
  draft = book.designs.get(diary.normalize(name))
    else fail error.other("the diary has no design named {name}")
  sizes: Sizes = if @sizes is some(list) {
    approval.checked_sizes(names_in(list), size => floor.orders.has(size))
  } else {
    :every_size
  }

  floor.approve(draft, sizes)
  floor
}

fn complain(exit_code: u8, message: Str) -> u8 {
  io.report(exit_code, "costumes: {system.unquoted_line(message)}")
}

fn main() -> u8 {
  options = cli.read<Options>("costumes") catch e { return cli.report(e) }
  text = io.read_text(options.command.diary_file().path()) catch e { return complain(2, "{e}") }
  output = report(options, text) catch e { return complain(1, "{e}") }
  io.write_stdout(output) catch e { return complain(3, "the output is incomplete: {e}") }
  0
}
