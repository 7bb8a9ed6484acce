// aquadose TANK LOG
//
// Exits with 1 for a mistake in either file, 2 for a wrong command line or a file that can't be
// read, and 3 if the report couldn't be written.
import cli
import io
import system
import ./events
import ./replay
import ./report
import ./setup
import ./source { Problem }

// Replays an aquarium's log, and estimates each nutrient's level after every event.
//
// The tank file has lines like these:
//   volume: 120 L
//   start: NO3 10 mg/L, K 5 mg/L
//   fertilizer KNO3: NO3 613 mg/g, K 387 mg/g
//   fertilizer Potash: K 50 mg/mL
//   water tap: NO3 5 mg/L
//   water RO: pure
//
// The log has lines like these:
//   2027-01-04 09:00 dose 1.5 g KNO3
//   2027-01-05 09:00 dose 5 mL Potash
//   2027-01-06 20:00 top-up 2 L
//   2027-01-10 10:00 change 50% tap
//   2027-01-17 10:00 change 30 L RO
data Options {
  tank: cli.File,  // the volume, starting levels, fertilizers and waters
  log: cli.File,   // the doses, water changes and top-ups
}

Options is cli.Cli { tank as "TANK", log as "LOG" }

data BadFile { name: Text, problems: List<Problem> }

fn estimate(options: Options) -> Text {
  tank_name = "{options.tank.path()}"
  log_name = "{options.log.path()}"
  aquarium = setup.read(io.read(options.tank.path())) catch source.Rejected(e) {
    fail BadFile { name: tank_name, problems: e.problems }
  }

  logged = events.read(io.read(options.log.path()), aquarium) catch source.Rejected(e) {
    fail BadFile { name: log_name, problems: e.problems }
  }

  history = replay.replay(logged, aquarium.start, aquarium.volume) catch e {
    message = "impossible amount: this dose would take a level above 1000000 mg/L"
    fail BadFile {
      name: log_name,
      problems: [Problem { line_number: e.dose.line_number, message }],
    }
  }

  report.render(aquarium, history)
}

fn print_problems(file: BadFile) {
  for problem in file.problems {
    place = if problem.line_number is some(number) { "{file.name}:{number}" } else { file.name }
    Log.line("{system.unquoted_line(place)}: {system.unquoted_line(problem.message)}")
  }
}

fn main() -> u8 {
  options = cli.read<Options>("aquadose") catch e { return cli.report(e) }
  text = estimate(options) catch e {
    return match e {
      BadFile(file) => {
        print_problems(file)
        io.report(1, "aquadose: no levels are shown, since they could be wrong")
      }
      io.Error(reason) => io.report(2, "aquadose: {reason}")
    }
  }

  io.with_stdout(add => add(text)) catch e {
    return io.report(3, "aquadose: the report is incomplete: {e}")
  }

  0
}
