// Runs the real main on a simulated machine.
import server/scenarios { CommandResult }
import ../main

// The model is in a file called "in".
pub fn with_model(model: Str, scene: fn()) {
  scenarios.run(main.main, autostart: false, files: [("in", model)], scene)
}

pub fn refusal(exit_code: Int, message: Str) -> CommandResult {
  CommandResult { exit_code, stderr: "pipetrim: {message}\n" }
}
