// lodging-tax COMMAND BOOK [--as-of DATE]
//
// Exits with 1 for a mistake in the book, 2 for a wrong command line or a book that can't be read,
// and 3 if output was lost.
import cli
import io
import json
import lodging_tax { Book }
import system
import time { Date }
import zone
import ./report

// Works out the lodging tax on long stays, from a motel's book in JSON.
data Options {
  as_of: Date?,  // the last night to count, such as 2027-03-31, or else today
  command: Command,
}

type Command =
  | stays(book: cli.File)    // when each stay crosses each threshold
  | nights(book: cli.File)   // each night's tax
  | refunds(book: cli.File)  // refunds, and tax to collect for broken agreements
  | owed(book: cli.File)     // what is still to be paid or collected, by payer
  | filings(book: cli.File)  // the totals for each filing period
  | json(book: cli.File)     // all of those, for another program

Options is cli.Cli { as_of as "--as-of DATE", command as "COMMAND" }

type Failure { exit_code: u8, message: Text }

fn Command.book(self) -> cli.File {
  match self {
    :stays(file) | :nights(file) | :refunds(file) | :owed(file) | :filings(file) | :json(file) =>
      file
  }
}

fn today() -> Date {
  here = zone.local(system.time_zone()) catch e {
    fail Failure { exit_code: 2, message: "can't tell today's date, so give --as-of: {e}" }
  }

  here.to_local(Clock.now()).date
}

fn run(options: Options) {
  text = io.read(options.command.book().path()) catch e {
    fail Failure { exit_code: 2, message: "{e}" }
  }

  as_of = options.as_of else today()
  book = json.decode_strict<Book>(text) catch e { fail Failure { exit_code: 1, message: "{e}" } }
  shows_cash = book.smallest_coin is not none
  assessment = lodging_tax.assess(book, as_of) catch e {
    fail Failure { exit_code: 1, message: "{e}" }
  }

  output = match options.command {
    :stays(_) => report.stays(assessment)
    :nights(_) => report.nights(assessment)
    :refunds(_) => report.refunds(assessment)
    :owed(_) => report.owed(assessment, shows_cash)
    :filings(_) => report.filings(assessment)
    :json(_) => json.encode(assessment) + "\n"
  }

  io.with_stdout(add => add(output)) catch e {
    fail Failure { exit_code: 3, message: "the output is incomplete: {e}" }
  }
}

fn main() -> u8 {
  options = cli.read<Options>("lodging-tax") catch e { return cli.report(e) }
  run(options) catch failure {
    return io.report(failure.exit_code, "lodging-tax: {system.unquoted_line(failure.message)}")
  }

  0
}
