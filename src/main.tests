// The command lines that are refused. The other tests of the whole program are in end_to_end/.
import server/scenarios { CommandResult, run_command }
import ./newsroom { with_library }

test "a wrong command line or folder is refused" with scenarios {
  with_library(() => {
    expect run_command("shows --votes 0").exit_code == 2
    expect run_command("x")
      == CommandResult { exit_code: 1, stderr: "transcript-fixes: \"x\": no such file or folder\n" }
  })
}

test "commands don't go together, and only some take files" with scenarios {
  with_library(() => {
    for words in [
      "--sign-off",
      "--reopen",
      "shows/news/1.txt",
      "--once shows/news/1.txt",
      "--sign-off --reopen shows/news/1.txt",
      "--sign-off shows/news/1.txt --once",
      "--report --once",
      "--report shows/news/1.txt",
      "--report --reopen shows/news/1.txt",
    ] {
      expect run_command("shows --votes 2 {words}").exit_code == 2
    }
  })
}
