// Runs the command. The claims here are about a whole run.
import cli
import io
import system
import ./choice
import ./command_line { WrongValue, program_name }
import ./saving { Job, Saved, Subject }

// A print can wait forever for its reader, or end the program if that has gone. So nothing is
// printed, on either stream, until there's nothing left to save.
claim before io.save(_, _, _) {
  not (could_end_on_closed_pipe() or Stdout.write_unbuffered called or has_used_stderr())
}

claim never uses files except [io.make_folders, io.save]

// Nor can a closed standard output keep a message from standard error.
claim before Log.line(_) { not could_end_on_closed_pipe() }
claim before Stderr.write(_) { not could_end_on_closed_pipe() }

spec fn could_end_on_closed_pipe() -> Bool {
  Console.print called or Console.line called or Stdout.write called
}

spec fn has_used_stderr() -> Bool { Log.line called or Log.record called or Stderr.write called }

// Says how the saving went, and returns the exit code.
fn report(saved: [Saved], failure: io.Error?) -> u8 {
  claim before warn_of(subject) {
    any entry in saved { identical(entry.subject, subject) and entry.needs_warning }
  }

  claim every entry in saved { not entry.needs_warning or warn_of(entry.subject) called }

  claim if failure is not none { result == 1 and Log.line called }

  // Unlike Console.print, this returns if the reader has gone.
  var lost_listing: system.FsError? = none
  io.write_stdout(listing(saved)) catch e { lost_listing = e.reason }

  for entry in saved {
    if entry.needs_warning { warn_of(entry.subject) }
  }

  if failure is some(e) { return io.report(1, "{program_name}: {e}") }

  // These are the codes that Stet exits with when a print fails, as that of --choices can.
  match lost_listing {
    none => 0
    some(:closed) => 141
    some(_) => io.report(101, "The program couldn't write its standard output.")
  }
}

fn listing(saved: [Saved]) -> Text {
  saved
    .map(entry => "{entry.subject.file_name().pad_end(17)}{description(entry.subject)}\n")
    .join("")
}

fn warn_of(subject: Subject) {
  claim Stderr.write called

  (name, advice) = (subject.file_name(), "Try another background or coat")
  io.print_error("{program_name}: {name}: the animal is hard to see on this background. {advice}")
}

fn description(subject: Subject) -> Text {
  :sheet(design, ledger) = subject else return "The whole migration, as an architect's model"
  chalk = "{ledger.left} of {ledger.start} pixels left after {ledger.footprints.size} footprints"
  "{design.label()}. Now {design.fate.passes_for}, with {chalk}"
}

fn main() -> u8 {
  // A picture is warned of if, and only if, it was saved and needs a warning.
  claim before warn_of(subject) {
    any saving.save(_, _, _) returned made {
      identical(made.subject, subject) and made.needs_warning
    }
  }

  claim after saving.save(_, _, _) returned made {
    not made.needs_warning or warn_of(made.subject) called
  }

  // A save that fails is reported.
  claim io.save never failed or (result == 1 and Log.line called)

  command = command_line.read_command() catch e {
    return match e {
      cli.Error(mistake) => cli.report(mistake)
      WrongValue(wrong) =>
        io.report(2, "{program_name}: {system.unquoted_line("{wrong.option}: {wrong.message}")}")
    }
  }

  match command {
    :list_choices => {
      Console.print(choice.menu())
      0
    }
    :draw(job) => save_and_report(job)
  }
}

fn save_and_report(job: Job) -> u8 {
  var saved = List<Saved>()
  saving.save_pictures(job, edit saved) catch e { return report(saved, failure: e) }
  report(saved, failure: none)
}
