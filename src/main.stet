// quote MANUAL HOUSEHOLD
//
// Exits with 1 if the manual can't rate the household, with 2 if the command line or a file is
// wrong, and with 3 if the output was lost.
import cli
import io
import json
import premium { Household, Manual }
import system

// Prints the worksheet for a household's auto premium. Both files are JSON.
data Options {
  manual: cli.File,     // the insurer's rating manual
  household: cli.File,  // the drivers, cars and chosen coverages
}

Options is cli.Cli { manual as "MANUAL", household as "HOUSEHOLD" }

type Stop { exit_code: u8, message: Text }

fn read_file(file: cli.File) -> List<u8> fails Stop {
  io.read(file.path()) catch e { fail Stop { exit_code: 2, message: "{e}" } }
}

fn read_manual(file: cli.File) -> Manual fails Stop {
  source = read_file(file)
  Manual.from_json(source) catch e {
    reason = match e {
      json.Error(error) => error.public_message()
      premium.Mistake(mistake) => mistake.message
    }

    fail Stop { exit_code: 2, message: "in the manual: {reason}" }
  }
}

fn read_household(file: cli.File) -> Household fails Stop {
  source = read_file(file)
  Household.from_json(source) catch e {
    fail Stop { exit_code: 2, message: "in the household: {e.public_message()}" }
  }
}

fn run(options: Options) fails Stop {
  manual = read_manual(options.manual)
  household = read_household(options.household)
  sheet = premium.quote(manual, household) catch refusal {
    fail Stop { exit_code: 1, message: "{refusal}" }
  }

  io.write_stdout(premium.worksheet_text(sheet)) catch e {
    fail Stop { exit_code: 3, message: "the worksheet is incomplete: {e}" }
  }
}

fn main() -> u8 {
  options = cli.read<Options>("quote") catch e { return cli.report(e) }
  run(options) catch stop {
    return io.report(stop.exit_code, "quote: {system.unquoted_line(stop.message)}")
  }

  0
}
