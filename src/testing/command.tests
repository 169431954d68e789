// Runs the real main on a simulated machine. A test that uses this has to be `with scenarios`.
import server/scenarios { CommandResult, run_command }
import ../main

// `files` are the names and contents of the files that are on the machine.
pub fn jointgen(arguments: Str = "", input: [u8] = [], files: [(Str, [u8])] = []) -> CommandResult {
  var result = CommandResult {}
  scenarios.run(main.main, autostart: false, files: files, () => {
    result = run_command(arguments, input)
  })

  result
}
