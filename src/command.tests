// Runs the real main on a simulated machine, for the tests.
import server/scenarios { CommandResult, read_file, run_command, write_file }
import ./helpers { table_of }
import ./main

pub const small_table = "day,volts\nMon,1\nMon,2\nTue,-3\n"

// The machine starts with the small table in in.csv.
pub fn with_tool(scene: fn()) {
  scenarios.run(main.main, autostart: false, files: [("in.csv", small_table)], scene)
}

pub fn refusal(exit_code: Int, message: Str) -> CommandResult {
  CommandResult { exit_code, stderr: "stand-on-end: {message}\n" }
}

// How a run ends if it saves its film, but has something to mention.
pub fn warned(message: Str) -> CommandResult {
  CommandResult { stderr: "stand-on-end: {message}\n" }
}

// Runs the command on a table of those groups, and returns the film that it saves.
pub fn chart(options: Str, groups: [Text]) -> Text {
  write_file("t.csv", table_of(groups))
  expect run_command("t.csv -v v -g g {options} -o film.svg") == CommandResult {}
  read_file("film.svg") else panic("there's no film")
}
