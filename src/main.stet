// Runs the command. The claims here are about a whole run.
import cli
import io
import ./choice
import ./command_line { WrongValue }
import ./report
import ./saving { Job, Saved }

// A print can wait forever for its reader, or end the program if that has gone. So nothing is
// printed, on either stream, until there's nothing left to save.
claim before io.save(_, _, _) {
  not (could_end_on_closed_pipe() or Stdout.write_unbuffered called or has_used_stderr())
}

claim never uses files except [io.make_folders, io.save]

// Nor can a closed standard output keep a message from standard error.
claim before Log.line(_) { not could_end_on_closed_pipe() }
claim before Stderr.write(_) { not could_end_on_closed_pipe() }

spec fn could_end_on_closed_pipe() -> Bool {
  Console.print called or Console.line called or Stdout.write called
}

spec fn has_used_stderr() -> Bool { Log.line called or Log.record called or Stderr.write called }

fn main() -> u8 {
  // A picture is warned of if, and only if, it was saved and needs a warning.
  claim before report.warn_of(subject) {
    any saving.save(_, _, _) returned made {
      identical(made.subject, subject) and made.needs_warning
    }
  }

  claim after saving.save(_, _, _) returned made {
    not made.needs_warning or report.warn_of(made.subject) called
  }

  // A save that fails is reported.
  claim io.save never failed or (result == 1 and Log.line called)

  command = command_line.read_command() catch e {
    return match e {
      cli.Error(mistake) => cli.report(mistake)
      WrongValue(wrong) => report.wrong_value(wrong)
    }
  }

  match command {
    :list_choices => {
      Console.print(choice.menu())
      0
    }
    :draw(job) => save_and_report(job)
  }
}

fn save_and_report(job: Job) -> u8 {
  var saved = List<Saved>()
  saving.save_pictures(job, edit saved) catch e { return report.results(saved, failure: e) }
  report.results(saved, failure: none)
}
