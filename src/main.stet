// aquadose TANK LOG
//
// Exits with 1 for a mistake in either file, 2 for a wrong command line or a file that can't be
// read, and 3 if the report couldn't be written.
import cli
import io
import system
import ./events
import ./parsing { Problem, Rejected }
import ./replay
import ./report
import ./setup
import ./source
import ./tank { max_level }

// Replays an aquarium's log, and estimates each nutrient's level after every event.
//
// The tank file has lines like these:
//   volume: 120 L
//   start: NO3 10 mg/L, K 5 mg/L
//   fertilizer KNO3: NO3 613 mg/g, K 387 mg/g
//   fertilizer Potash: K 50 mg/mL
//   water tap: NO3 5 mg/L
//   water RO: pure
//
// The log has lines like these:
//   2027-01-04 09:00 dose 1.5 g KNO3
//   2027-01-05 09:00 dose 5 mL Potash
//   2027-01-06 20:00 top-up 2 L
//   2027-01-10 09:00 test NO3 12 mg/L, K 8 ppm
//   2027-01-10 10:00 change 50% tap
//   2027-01-17 10:00 change 30 L RO
//   2027-01-18 09:00 every 7 days until 2027-03-29 dose 1.5 g KNO3
data Options {
  tank: cli.File,  // the volume, starting levels, fertilizers and waters
  log: cli.File,   // the doses, water changes, top-ups and tests
}

Options is cli.Cli { tank as "TANK", log as "LOG" }

data BadFile { name: Text, problems: List<Problem> }

fn estimate(options: Options) -> Text {
  // The report is made from the whole of both files, and from nothing else.
  claim before report.render(aquarium, _) {
    any io.read(tank_path, _) returned tank {
      tank_path == options.tank.path() and setup.describes(tank, aquarium)
    }
  }

  claim before report.render(aquarium, history) {
    any io.read(log_path, _) returned log {
      log_path == options.log.path() and any logged: List<replay.Event> {
        events.are_events_of(log, aquarium, logged)
          and replay.is_history_of(history, logged, aquarium.start, aquarium.volume)
      }
    }
  }

  // No report counts one fertilizer, or one water, twice at a timestamp.
  claim before report.render(_, history) { replay.has_no_doubles(history.events) }

  // There's no report if any part of either file isn't text.
  claim before report.render(_, _) {
    every io.read(_, _) returned contents { source.is_all_text(contents) }
  }

  claim if succeeds { last report.render returned text and text == result }

  // It refuses the files only for a mistake that was found, and passes on every one.
  claim if fails BadFile(file) {
    any setup.read(_) failed Rejected(e) {
      file.name == "{options.tank.path()}" and file.problems == e.problems
    }
      or any events.read(_, _) failed Rejected(e) {
        file.name == "{options.log.path()}" and file.problems == e.problems
      }
      or any replay.replay(_, _, _) failed replay.LevelTooHigh(e) {
        file.name == "{options.log.path()}"
          and file.problems.size == 1
          and file.problems[0].line_number == e.dose.line_number
      }
  }

  claim if fails io.Error(_) { io.read failed _ }

  tank_name = "{options.tank.path()}"
  log_name = "{options.log.path()}"
  aquarium = setup.read(io.read(options.tank.path())) catch Rejected(e) {
    fail BadFile { name: tank_name, problems: e.problems }
  }

  logged = events.read(io.read(options.log.path()), aquarium) catch Rejected(e) {
    fail BadFile { name: log_name, problems: e.problems }
  }

  history = replay.replay(logged, aquarium.start, aquarium.volume) catch e {
    message = "impossible amount: this dose would take a level above {max_level} mg/L"
    fail BadFile {
      name: log_name,
      problems: [Problem { line_number: e.dose.line_number, message }],
    }
  }

  proof replay.nothing_is_doubled(history, logged, aquarium.start, aquarium.volume)
  report.render(aquarium, history)
}

fn print_problems(file: BadFile) {
  for problem in file.problems {
    place = if problem.line_number is some(number) { "{file.name}:{number}" } else { file.name }
    Log.line("{system.unquoted_line(place)}: {system.unquoted_line(problem.message)}")
  }
}

fn main() -> u8 {
  claim never uses files except [files.read]
  claim cli.read<Options> failed _ or estimate called
  claim before estimate(options) {
    any cli.read<Options>(_, _, _, _, _) returned given { identical(given, options) }
  }

  claim before io.with_stdout(_) { estimate returned _ }
  claim if estimate failed _ { result != 0 and io.printed() == "".bytes }
  claim if estimate failed BadFile(_) { result == 1 }
  claim every estimate(_) returned text {
    if result == 0 { io.printed() == text.bytes }
  }

  // A wrong command line never exits with 0.
  claim every cli.read<Options>(_, _, _, _, _) failed e {
    if result == 0 { e.reason is :help }
  }

  options = cli.read<Options>("aquadose") catch e { return cli.report(e) }
  text = estimate(options) catch e {
    return match e {
      BadFile(file) => {
        print_problems(file)
        io.report(1, "aquadose: no levels are shown, since they could be wrong")
      }
      io.Error(reason) => io.report(2, "aquadose: {reason}")
    }
  }

  io.with_stdout(add => add(text)) catch e {
    return io.report(3, "aquadose: the report is incomplete: {e}")
  }

  0
}
