// The tests in this folder run the real main, and the real Python, on a simulated machine. There's
// a file for each topic, and all use these helpers. A test of one module goes beside that module.
import server/scenarios { CommandResult, run_command }
import ../main

const rents = """
  region,rent
  Ash,0
  Birch,420
  Cedar,
  Elm,999.60
  Fir,1130
  Oak,1480
  """

// The scene can call run_command, on a machine that has the file rents.csv.
pub fn with_tool(scene: fn()) {
  scenarios.run(main.main, autostart: false, files: [("rents.csv", rents)], scene)
}

// Runs the command once, with `input` as its file.
pub fn run_on(input: [u8], options: Str) -> CommandResult {
  var ended: CommandResult? = none
  with_tool(() => ended = run_command("- {options}", input: input))
  ended else panic("the scene ran")
}

// The rest are the ways for a run to end. Each adds the last line ending to its text.

pub fn success(output: Str) -> CommandResult { CommandResult { stdout: "{output}\n" } }

pub fn success_with_warning(output: Str, warning: Str) -> CommandResult {
  CommandResult { stdout: "{output}\n", stderr: "{warning}\n" }
}

pub fn impossible(reason: Str) -> CommandResult { refusal(1, "no legend is possible: {reason}") }
pub fn bad_input(message: Str) -> CommandResult { refusal(2, message) }
pub fn internal_error(message: Str) -> CommandResult { refusal(3, message) }

fn refusal(exit_code: Int, message: Str) -> CommandResult {
  CommandResult { exit_code, stderr: "legends: {message}\n" }
}
