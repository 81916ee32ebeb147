// Runs the real main on a simulated machine. A test that calls these says `with scenarios`.
import server/scenarios { CommandResult, run_command }
import ./main

// Runs the command on a file named a.types, with the samples on standard input.
pub fn outcome_of(types: Str, samples: Str, options: Str = "") -> CommandResult {
  var outcome = CommandResult {}
  scenarios.run(main.main, autostart: false, files: [("a.types", types)], () => {
    outcome = run_command("{options} a.types", input: samples)
  })

  outcome
}

pub fn expect_report(types: Str, samples: Str, printed: Str, options: Str = "") {
  expect outcome_of(types, samples, options) == CommandResult { stdout: "{printed}\n" }
}

pub fn refusal(exit_code: u8, message: Str) -> CommandResult {
  CommandResult { exit_code, stderr: "boxplan: {message}\n" }
}
