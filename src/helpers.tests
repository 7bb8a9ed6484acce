// What several files of tests share.
import server/scenarios { CommandResult, run_command }
import ./events
import ./main
import ./parsing { Problem }
import ./replay { Event }
import ./setup

pub const example_tank: [u8] = embed "../examples/tank.txt"
pub const example_log: [u8] = embed "../examples/log.txt"

// Its numbers are round, so that the levels can be worked out by hand.
pub const round_tank = """
  volume: 100 L
  start: NO3 20 mg/L, K 10 mg/L
  fertilizer Mix: NO3 100 mg/mL, K 50 mg/mL
  fertilizer Potash Plus: K 50 mg/mL
  water RO: pure
  """

// Runs the real main on a simulated machine.
pub fn expect_run(tank: [u8], log: [u8], expected: CommandResult) {
  scenarios.run(main.main, autostart: false, () => {
    scenarios.write_file("tank", tank)
    scenarios.write_file("log", log)
    expect run_command("tank log") == expected
  })
}

pub fn refused(problems: [Str]) -> CommandResult {
  summary = "aquadose: no levels are shown, since they could be wrong"
  CommandResult { exit_code: 1, stderr: "{problems.join("\n")}\n{summary}\n" }
}

// Reads the log, for a tank that has a powder, a liquid and one water.
pub fn events_in(log: Str) -> List<Event> {
  events.read(log, setup.read("""
    volume: 100 L
    start: NO3 10 mg/L, K 0 mg/L
    fertilizer KNO3: NO3 613 mg/g, K 387 mg/g
    fertilizer Potash Plus: K 50 mg/mL
    water tap: NO3 5 mg/L
    """))
}

// Both of these return each problem with its line's number, or an empty list if there are none.
pub fn problems_in_log(log: Str) -> List<Text> {
  _ = events_in(log) catch e { return e.problems.map(problem_text) }
  []
}

pub fn problems_in_tank(tank: Str) -> List<Text> {
  _ = setup.read(tank) catch e { return e.problems.map(problem_text) }
  []
}

fn problem_text(problem: Problem) -> Text {
  if problem.line_number is some(number) { "{number}: {problem.message}" } else { problem.message }
}
