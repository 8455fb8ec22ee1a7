// These tests run the real main on a simulated machine.
import server/scenarios { CommandResult, run_command }

test "a folder that's missing, or a wrong option, ends with 2" with scenarios {
  scenarios.run(main, autostart: false, files: [("in/a.csv", "a,b\n1,2\n")], () => {
    expect run_command("x")
      == CommandResult { exit_code: 2, stderr: "column-tree: \"x\": no such file or folder\n" }
    expect run_command("in/a.csv").exit_code == 2
    expect run_command("in --bytes 0").exit_code == 2
    expect run_command("--help").stdout.contains("usage")
  })
}
