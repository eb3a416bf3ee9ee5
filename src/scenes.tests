// Helpers for the tests that run the real main on a simulated machine, with the real Go code.
import server/scenarios { CommandResult, read_file, run_command, write_file }
import ./main as tool

pub const line55: Str = embed "../examples/line55.csv"

// It begins as a pack does, so a command that went ahead would replace it.
pub const earlier_pack = "BSTP earlier"

// Plays the scene on a machine whose only file is this timetable, in.csv.
pub fn with_timetable(text: Str, scene: fn()) {
  scenarios.run(tool.main, autostart: false, files: [("in.csv", text)], scene)
}

// A test that calls this runs once for each of them.
pub fn each_saving_command() -> Text { each("write", "write-old", "fit --max-bytes 999") }

// Runs the command from in.csv to vehicle.pack, where there's an earlier pack. Unless the command
// succeeds, it has to leave that alone.
pub fn run_over_earlier_pack(command: Str, options: Str = "") -> CommandResult {
  write_file("vehicle.pack", earlier_pack)
  ended = run_command("{command} in.csv vehicle.pack {options}")
  expect ended.exit_code == 0 or read_file("vehicle.pack") == earlier_pack
  ended
}

pub fn expect_fit_refuses(options: Str, reason: Str) {
  expect run_over_earlier_pack("fit", options)
    == CommandResult { exit_code: 2, stderr: "stoppack: {reason}\n" }
}

pub fn file_refusal(path: Str, reason: Str) -> CommandResult {
  CommandResult { exit_code: 2, stderr: "stoppack: \"{path}\": {reason}\n" }
}
