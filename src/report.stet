// Tells the user how a run went: the listing, the messages and the exit code.
import io
import system
import ./command_line { WrongValue, program_name }
import ./ledger { Ledger }
import ./saving { Saved, Subject }

// std/cli also exits with 2 for a wrong command line. The last two are the codes that Stet exits
// with when a print fails, as that of --choices can.
table Outcome        | exit_code: u8 {
  success            | 0
  failed_save        | 1
  wrong_command_line | 2
  listing_lost       | 101
  reader_gone        | 141
}

pub fn wrong_value(wrong: WrongValue) -> u8 {
  complain(:wrong_command_line, system.unquoted_line("{wrong.option}: {wrong.message}"))
}

// Lists what was saved, gives any warnings, and then reports the failure that stopped the saving.
pub fn results(saved: [Saved], failure: io.Error?) -> u8 {
  // A picture is warned of if, and only if, it needs a warning.
  claim before warn_of(subject) {
    any entry in saved { identical(entry.subject, subject) and entry.needs_warning }
  }

  claim every entry in saved { not entry.needs_warning or warn_of(entry.subject) called }

  // A failure is reported, whatever became of the listing.
  claim if failure is not none { result == 1 and Log.line called }

  // Unlike Console.print, this returns if the reader has gone.
  var lost_listing: system.FsError? = none
  io.write_stdout(listing(saved)) catch e { lost_listing = e.reason }

  for entry in saved {
    if entry.needs_warning { warn_of(entry.subject) }
  }

  if failure is some(e) { return complain(:failed_save, "{e}") }

  match lost_listing {
    none => Outcome.success.exit_code
    some(:closed) => Outcome.reader_gone.exit_code
    some(_) =>
      io.report(Outcome.listing_lost.exit_code, "The program couldn't write its standard output.")
  }
}

fn listing(saved: [Saved]) -> Text { saved.map(entry => line_for(entry.subject)).join("") }

fn line_for(subject: Subject) -> Text {
  "{subject.file_name().pad_end(17)}{description(subject)}\n"
}

fn description(subject: Subject) -> Text {
  match subject {
    :sheet(design, arrival) => {
      Ledger { start, left, footprints } = arrival
      chalk = "{left} of {start} pixels left after {footprints.size} footprints"
      "{design.label()}. Now {design.ending.passes_for}, with {chalk}"
    }
    :model => "The whole migration, as an architect's model"
  }
}

fn warn_of(subject: Subject) {
  claim Stderr.write called

  warning = "the animal is hard to see on this background. Try another background or coat"
  io.print_error("{program_name}: {subject.file_name()}: {warning}")
}

// Writes a line to standard error, and returns the exit code.
fn complain(outcome: Outcome, message: LogLine) -> u8 {
  io.report(outcome.exit_code, "{program_name}: {message}")
}
