// What the tests of the whole program share: ways to run the real main on a simulated machine, and
// the messages to expect of it. Those are written out here, and not taken from the program.
import server/scenarios { CommandResult, run_command, write_file }
import ./main

pub fn with_tool(scene: fn()) { scenarios.run(main.main, autostart: false, scene) }

// Gives the tool `file` on standard input. It's called inside `with_tool`.
pub fn run_on(file: Str) -> CommandResult { run_command("-", input: file) }

// Runs the tool on `file`, both by name and on standard input.
pub fn expect_run(file: Str, expected: CommandResult) {
  with_tool(() => {
    write_file("pressing.txt", file)
    expect run_command("pressing.txt") == expected
    expect run_on(file) == expected
  })
}

// Returns the rows of part 4, each as "name grams", from a statement that ends there.
pub fn shares_in(result: CommandResult) -> List<Text> {
  (_, some(last_table)) = result.stdout.cut_text("Share (g)\n") else return []
  last_table.lines().filter(line => not line.is_blank()).map(line => line.words().list().join(" "))
}

pub fn refusal(problems: [Str]) -> CommandResult {
  lines = problems.map(problem => "oilshare: {problem}\n").join("")
  CommandResult { exit_code: 1, stderr: "{lines}oilshare: nothing was divided\n" }
}

pub const no_oil_found = "no delivery has any oil in it, so there are no claims to divide by"

pub fn row_of_totals(line_number: Int) -> Text {
  "oilshare: warning: line {line_number}: this name reads like a row of totals, "
    + "so check that it's a grower\n"
}

pub fn unlikely_test(line_number: Int, percent: Str) -> Text {
  "oilshare: warning: line {line_number}: the test result {percent}% is unlikely, "
    + "so check its digits: most are from 5% to 40%\n"
}

pub fn skipped_delivery(line_number: Int) -> Text {
  "oilshare: warning: line {line_number}: this comment reads like a delivery, "
    + "so check that it's meant to get no oil\n"
}

pub const heavy_tank = "oilshare: warning: the oil weighs more than all the fruit, "
  + "so check the weights and their units\n"

pub const far_tank = "oilshare: warning: the tank is far from the oil that the tests found, "
  + "so check the weights and their units\n"
