// What several files of tests share.
import server/scenarios { CommandResult, run_command }
import ./main

pub const example_tank: [u8] = embed "../examples/tank.txt"
pub const example_log: [u8] = embed "../examples/log.txt"

// Its numbers are round, so that the levels can be worked out by hand.
pub const round_tank = """
  volume: 100 L
  start: NO3 20 mg/L, K 10 mg/L
  fertilizer Mix: NO3 100 mg/mL, K 50 mg/mL
  fertilizer Potash Plus: K 50 mg/mL
  water RO: pure
  """

// Runs the real main on a simulated machine.
pub fn expect_run(tank: [u8], log: [u8], expected: CommandResult) {
  scenarios.run(main.main, autostart: false, () => {
    scenarios.write_file("tank", tank)
    scenarios.write_file("log", log)
    expect run_command("tank log") == expected
  })
}

pub fn refused(problems: [Str]) -> CommandResult {
  summary = "aquadose: no levels are shown, since they could be wrong"
  CommandResult { exit_code: 1, stderr: "{problems.join("\n")}\n{summary}\n" }
}
