// These tests run the real main on a simulated machine.
import server/scenarios { CommandResult, run_command }

test "a folder that's missing, or a wrong option, ends with 2" with scenarios {
  scenarios.run(main, autostart: false, files: [("in/a.csv", "a,b\n1,2\n")], () => {
    expect run_command("x")
      == CommandResult { exit_code: 2, stderr: "column-tree: \"x\": no such file or folder\n" }
    expect run_command("in/a.csv").exit_code == 2
    expect run_command("in --bytes 0").exit_code == 2
    expect run_command("--help").stdout.contains("usage")
  })
}

const small_archive: [(Str, [u8])] = [
  ("in/Ames/2004.csv", "Wheat trial\nPlot,Yield\n1,4.5\n"),
  ("in/Ames/2005.csv", "plot;yield\n1;4,6\n"),
  ("in/b\u{1b}[2J.zip", "PK\u{0}"),
]

test "every file is under its layout or has a reason" with scenarios {
  scenarios.run(main, autostart: false, files: small_archive, () => {
    expect run_command("in --files") == CommandResult {
      stdout: """
        3 files: 2 in 1 layout, 1 unassigned

        Family tree
        ===========
        L1 (2004 to 2005)  Plot | Yield

        Layouts
        =======
        L1  Plot | Yield
            Ames: 2 files, 2004 to 2005
              - Ames/2004.csv
              - Ames/2005.csv

        Combining
        =========
        L1 (2 files): can be stacked on all columns

        Unassigned
        ==========
        b\u{fffd}[2J.zip: not text, so perhaps compressed or a spreadsheet

        """,
    }

    expect run_command("in --bytes 20").stdout.contains("Ames/2004.csv: no header with rows")
  })
}

test "a file or a folder that can't be read is listed, and the run ends with 1" with scenarios {
  scenarios.run(main, autostart: false, files: small_archive, () => {
    path = each("Ames", "Ames/2004.csv")
    scenarios.main_host().edit_disk(disk => { disk.denied = ["in/{path}"] })
    outcome = run_command("in")
    expect outcome.exit_code == 1
    expect outcome.stdout.lines()
      .any(line => line.starts_with("{path}: ") and line.contains("denied"))
  })
}
