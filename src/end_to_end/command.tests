// Runs the real main on a simulated machine, for the tests in this folder and in main.tests.
import server/scenarios { CommandResult, run_command }
import ../main as command

// Gives it the text as standard input.
pub fn run_on(input: Str) -> CommandResult { run("", [], input) }

// Gives it the texts as roster.txt and concert.txt.
pub fn run_on_files(roster: Str, concert: Str) -> CommandResult {
  run("roster.txt concert.txt", [("roster.txt", roster), ("concert.txt", concert)])
}

// Each of the files is a name and its contents.
pub fn run(arguments: Str, files: [(Str, [u8])], input: Str = "") -> CommandResult {
  var ran = CommandResult {}
  scenarios.run(command.main, autostart: false, files: files, () => {
    ran = run_command(arguments, input: input)
  })

  ran
}

pub fn success(stdout: Str) -> CommandResult { CommandResult { stdout } }

pub fn refusal(exit_code: u8, message: Str) -> CommandResult {
  CommandResult { exit_code, stderr: "{message}\n" }
}
