// Runs the real main on a simulated machine.
import server/scenarios { CommandResult, read_file, run_command }
import ./sketch
import ../main

// The model is in a file called "in".
pub fn with_model(model: Str, scene: fn()) {
  scenarios.run(main.main, autostart: false, files: [("in", model)], scene)
}

pub fn refusal(exit_code: Int, message: Str) -> CommandResult {
  CommandResult { exit_code, stderr: "pipetrim: {message}\n" }
}

// Returns the junctions that are left after a run with these options.
pub fn junctions_left(options: Str) -> Text {
  expect run_command("in -o out -m map {options}").exit_code == 0
  output = read_file("out") else panic("it succeeded")
  sketch.squeezed(output.cut_text("[RESERVOIRS]").0.trim_prefix("[JUNCTIONS]"))
}
