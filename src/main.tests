// These tests run the real main on a simulated machine.
import json
import server/scenarios { CommandResult, run_command }

test "a folder that's missing, or a wrong option, ends with 2" with scenarios {
  scenarios.run(main, autostart: false, files: [("in/a.csv", "a,b\n1,2\n")], () => {
    expect run_command("x")
      == CommandResult { exit_code: 2, stderr: "column-tree: \"x\": no such file or folder\n" }
    expect run_command("in/a.csv").exit_code == 2
    expect run_command("in --bytes 0").exit_code == 2
    expect run_command("--help").stdout.contains("usage")
  })
}

const small_archive: [(Str, [u8])] = [
  ("in/Ames/2004.csv", "Wheat trial\nPlot,Yield\n1,4.5\n"),
  ("in/Ames/2005.csv", "plot;yield\n1;4,6\n"),
  ("in/b\u{1b}[2J.zip", "PK\u{0}"),
]

test "every file is under its layout or has a reason" with scenarios {
  scenarios.run(main, autostart: false, files: small_archive, () => {
    expect run_command("in --files") == CommandResult {
      stdout: """
        3 files: 2 in 1 layout, 1 unassigned

        Family tree
        ===========
        L1 (2004 to 2005)  Plot | Yield

        Layouts
        =======
        L1  Plot | Yield
            Ames: 2 files, 2004 to 2005
              - Ames/2004.csv
              - Ames/2005.csv

        Combining
        =========
        L1 (2 files): can be stacked on all columns

        Unassigned
        ==========
        b\u{fffd}[2J.zip: not text, so perhaps compressed or a spreadsheet

        """,
    }

    expect run_command("in --bytes 20").stdout.contains("Ames/2004.csv: no header with rows")
  })
}

test "a file or a folder that can't be read is listed, and the run ends with 1" with scenarios {
  scenarios.run(main, autostart: false, files: small_archive, () => {
    path = each("Ames", "Ames/2004.csv")
    scenarios.main_host().edit_disk(disk => { disk.denied = ["in/{path}"] })
    outcome = run_command("in")
    expect outcome.exit_code == 1
    expect outcome.stdout.lines()
      .any(line => line.starts_with("{path}: ") and line.contains("denied"))
  })
}

table Place | folder: Str {
  top       | ""
  hidden    | ".old/"
  deep      | "Ames/2004/a.csv/b/"
}

table Ending  | text: Str {
  csv         | ".csv"
  none_at_all | ""
  backup      | ".csv~"
  spaced      | " é.XLS"
}

// `fate` is the columns of the file's layout, or how its reason begins.
table Content | text: Str                           | fate: Str {
  plain       | "plot,yield\n1,4\n"                 | "plot | yield"
  respelled   | "Trial\n\nPLOT;Yield\n;t/ha\n1;4\n" | "plot | yield"
  reordered   | "yield,plot\n4,1\n"                 | "yield | plot"
  repeated    | "plot,yield,yield\n1,4,4\n"         | "plot | yield | yield (2)"
  empty       | ""                                  | "empty"
  binary      | "PK\u{0}"                           | "not text"
  prose       | "Sown late.\n"                      | "no header"
  denied      | "plot,yield\n1,4\n"                 | "can't be read"
}

data Drawn { place: Place, ending: Ending, content: Content }
type Archive = List<Drawn> where 1 <= it.size <= 8

// Returns each path that's printed, with its layout's columns or its reason.
fn fates_in_report(text: Str) -> List<(Text, Text)> {
  var fates = List<(Text, Text)>(), columns = "", section = ""
  for line in text.lines() {
    if line is "Layouts" | "Apparent renames" | "Unit warnings" | "Combining" | "Unassigned" {
      section = line
    } else if section == "Layouts" and line.starts_with("L") {
      columns = line.cut(' ').1?.trim().lower_ascii() else panic("there are no columns")
    } else if section == "Layouts" and line.strip_prefix("      - ") is some(path) {
      fates.push((path, columns))
    } else if section == "Unassigned" and line.cut_text(": ") is (path, some(reason)) {
      fates.push((path, reason))
    }
  }

  fates
}

data Printed is json.Json { files: List<PrintedFile>, layouts: List<PrintedLayout> }
data PrintedFile { path: Text, layout: Text?, reason: Text? }
data PrintedLayout { label: Text, columns: List<PrintedColumn> }
data PrintedColumn { key: Text }

fn fates_in_json(text: Str) -> List<(Text, Text)> {
  printed = json.decode<Printed>(text)
  printed.files.map(file => {
    layout = printed.layouts.first_where(own => own.label == file.layout)
    columns = layout?.columns.map(column => column.key).join(" | ")
    expect (columns is none) != (file.reason is none)
    (file.path, columns else file.reason else "")
  })
}

test "whatever the names and contents, each file is printed once, with its fate" (drawn: Archive)
    with scenarios {
  paths = List.filled_by(drawn.size, at => "{drawn[at].place.folder}{at}{drawn[at].ending.text}")
  full_paths = paths.map(path => "in/{path}")
  files = List.filled_by(drawn.size, at => (full_paths[at][..], drawn[at].content.text.bytes))
  denied = List.filled_by(drawn.size, at => at).filter(at => drawn[at].content == :denied)
  scenarios.run(main, autostart: false, files: files, () => {
    scenarios.main_host().edit_disk(disk => { disk.denied = denied.map(at => full_paths[at]) })
    text = run_command("in --files")
    document = run_command("in --json")
    expect text.exit_code == document.exit_code == if denied.is_empty() { 0 } else { 1 }
    for fates in [fates_in_report(text.stdout), fates_in_json(document.stdout)] {
      expect fates.map(fate => fate.0).sorted() == paths.sorted()
      for (path, fate) in fates {
        wanted = drawn[paths.find(path) else panic("unknown")].content.fate
        expect if wanted.has('|') { fate == wanted } else { fate.starts_with(wanted) }
      }
    }
  })
}

fn with_decisions(path: Str, text: Str) -> List<(Str, [u8])> {
  [
    ("in/Ames/2005.csv", "Plot,Yld,Oil\n1,5200,41\n2,5400,43\n"),
    ("in/Boone/2006.csv", "Plot,GY,Oil\n1,5250,42\n2,5350,41\n"),
    (path, text.bytes),
  ]
}

test "decisions that can't be read or understood end with 2, and no report" with scenarios {
  files = with_decisions("d.txt", "# From the field books\nstation|Ames|*\nstation|Boone\n")
  scenarios.run(main, autostart: false, files: files, () => {
    for (path, reason) in [
      ("d.txt", "line 3: expected "),
      ("x.txt", "can't be read: no such file"),
      ("in/Ames", "not a regular file"),
    ] {
      outcome = run_command("in --decisions {path}")
      expect outcome.exit_code == 2 and outcome.stdout == ""
      expect outcome.stderr.starts_with("column-tree: --decisions: {reason}")
    }

    scenarios.main_host().edit_disk(disk => { disk.denied = ["d.txt"] })
    outcome = run_command("in --decisions d.txt")
    expect outcome.exit_code == 2 and outcome.stdout == "" and outcome.stderr.contains("denied")
  })
}

test "decisions aren't cut by --bytes, and outrank --stations-by-folder" with scenarios {
  text = "#{" ".repeat(70_000)}\nstation|Clay|*"
  scenarios.run(main, autostart: false, files: with_decisions("d.txt", text), () => {
    expect run_command("in --bytes 40 --stations-by-folder --decisions d.txt").stdout
        .count("Clay: 1 file")
      == 2
  })
}

test "the decisions file is no table and rules out no rename, however it's spelled" with scenarios {
  files = with_decisions("in/d.txt", "# Yld|GY|Oil\nstation|1|2\nstation|3|4\n")
  scenarios.run(main, autostart: false, files: files, () => {
    expect not run_command("in").stdout.contains("Yld → GY")
    outcome = run_command("in --decisions {each("in/d.txt", "./in//d.txt", "in/Ames/../d.txt")}")
    expect outcome.exit_code == 0 and outcome.stdout.contains("Yld → GY")
    expect outcome.stdout.contains("\nd.txt: the decisions file\n")
  })
}

test "a same line that can't be obeyed is refused, with what stands in its way" with scenarios {
  (text, reason) = each(
    ("same | Yld | GY\nsame | GY | Oil\n", "two columns of Ames/2005.csv"),
    ("\nsame|Yld|GY\ndifferent|gy|yld\n", "two headings that line 3 keeps apart"),
  )

  scenarios.run(main, autostart: false, files: with_decisions("d.txt", text), () => {
    expect run_command("in --decisions d.txt") == CommandResult {
      exit_code: 2,
      stderr: "column-tree: --decisions: line 2: it would join {reason}\n",
    }
  })
}

test "JSON gives confirmed renames, those to confirm and unused lines" with scenarios {
  files: List<(Str, [u8])> = [
    ("in/Ames/2005.csv", "Plot,Yld,Moisture %\n1,5200,13.1\n2,5400,13.5\n3,5300,12.9\n"),
    ("in/Ames/2006.csv", "Plot,GY,Protein %\n1,5250,12.8\n2,5350,13.2\n3,5150,13.0\n"),
    ("in/decisions.txt", "same|Yld|GY\nunit|Moisture %|%|Boone/*\n"),
  ]

  ending = [
    `"renamed":[["yld","gy"],["moisture %","protein %"]],"reordered":false}}],"renames":[`,
    `{"from":"yld","to":"gy","earlier":"L1","later":"L2","likely":true,"evidence":["decided"]},`,
    `{"from":"moisture %","to":"protein %","earlier":"L1","later":"L2","likely":false,`,
    `"evidence":["similar_numbers","same_place","succession"]}],"warnings":[],`,
    `"combinations":[{"layouts":["L1","L2"],"columns":["plot","gy","protein %"],"whole":true,`,
    `"warnings":[],"confirm":[["moisture %","protein %"]]}],"unused":[2]}`,
  ]

  scenarios.run(main, autostart: false, files: files, () => {
    document = run_command("in --json --decisions in/Ames/../decisions.txt").stdout
    expect document.contains(`{"path":"decisions.txt","reason":"the decisions file"}`)
    expect document.ends_with("{ending.join("")}\n")
  })
}

test "only tables are skipped, each by the last line that matches it" with scenarios {
  ames = "Date,Plot,Yield\n2005-08-01,1,5100\n2005-08-02,2,5300\n2005-08-03,3,4900\n"
  boone = "Date,Plot,Yield\n2006-08-01,1,5200\n2006-08-02,2,5500\n2006-08-03,3,5000\n"
  decided = """
    skip|first try|Boone/2006.bak
    skip|backup|*.bak
    skip|sent twice|Ames/*.bak
    skip|not data|*.txt
    skip|wrong case|ames/*

    """

  files: List<(Str, [u8])> = [
    ("in/Ames/2005.csv", ames.bytes),
    ("in/Ames/2005.bak", ames.bytes),
    ("in/Boone/2006.csv", boone.bytes),
    ("in/Boone/2006.bak", boone.bytes),
    ("in/Boone/notes.txt", "Sown late.\n"),
    ("in/decisions.txt", decided.bytes),
  ]

  scenarios.run(main, autostart: false, files: files, () => {
    expect run_command("in --decisions in/decisions.txt") == CommandResult {
      stdout: """
        6 files: 2 in 1 layout, 4 unassigned

        Family tree
        ===========
        L1 (2005-08 to 2006-08)  Date | Plot | Yield

        Layouts
        =======
        L1  Date | Plot | Yield
            Ames: 1 file, 2005-08
            Boone: 1 file, 2006-08

        Combining
        =========
        L1 (2 files): can be stacked on all columns

        Unassigned
        ==========
        Ames/2005.bak: skipped on line 3: sent twice
        Boone/2006.bak: skipped on line 2: backup
        Boone/notes.txt: no header of two or more columns with rows that line up beneath it
        decisions.txt: the decisions file

        Unused decisions
        ================
        line 1: skip|first try|Boone/2006.bak
        line 4: skip|not data|*.txt
        line 5: skip|wrong case|ames/*

        """,
    }
  })
}

test "a skip line with an empty field ends with 2, and no report" with scenarios {
  files = with_decisions("d.txt", "skip|backup|*.bak\nskip| |*.csv\n")
  scenarios.run(main, autostart: false, files: files, () => {
    expect run_command("in --decisions d.txt") == CommandResult {
      exit_code: 2,
      stderr: "column-tree: --decisions: line 2: a field is empty\n",
    }
  })
}

test "a file that can't be read isn't skipped, and the run still ends with 1" with scenarios {
  scenarios.run(main, autostart: false, files: with_decisions("d.txt", "skip|old|Ames/*"), () => {
    scenarios.main_host().edit_disk(disk => { disk.denied = ["in/Ames/2005.csv"] })
    outcome = run_command("in --decisions d.txt")
    expect outcome.exit_code == 1 and outcome.stdout.contains("\nAmes/2005.csv: can't be read")
    expect outcome.stdout.ends_with("\nline 1: skip|old|Ames/*\n")
  })
}

test "--stations-by-folder outranks a preamble and a station column" with scenarios {
  files: List<(Str, [u8])> = [
    ("in/Ames/2005.csv", "Station: North Farm\nPlot,Yield\n1,4.5\n2,4.6\n"),
    ("in/Boone/2006.csv", "Station,Plot,Yield\nClay,1,4.5\nDale,2,4.6\n"),
  ]

  scenarios.run(main, autostart: false, files: files, () => {
    expect run_command("in --stations-by-folder") == CommandResult {
      stdout: """
        2 files: 2 in 2 layouts, 0 unassigned

        Family tree
        ===========
        L1 (2005)  Plot | Yield
        └─ L2 (2006)  added Station

        Layouts
        =======
        L1  Plot | Yield
            Ames: 1 file, 2005
        L2  Station | Plot | Yield
            Boone: 1 file, 2006

        Combining
        =========
        L1 + L2 (2 files): can be stacked on Plot, Yield

        """,
    }
  })
}

test "--bytes drops the line that it cuts, and may leave a file with no header" with scenarios {
  files: List<(Str, [u8])> = [
    ("in/Ames/a.csv", "Year,Yield\n2005,4.5\n2005,4.6\n2006,4.7\n"),
    ("in/Ames/b.csv", "Winter wheat trial, sown late after rain\n\nYear,Yield\n2007,4.5\n"),
    ("in/Boone/c.csv", "Year,Yield\n2008,4.4\n2008,4.7\n"),
    ("in/Boone/d.csv", ""),
  ]

  scenarios.run(main, autostart: false, files: files, () => {
    expect run_command("in --bytes 35") == CommandResult {
      stdout: """
        4 files: 2 in 1 layout, 2 unassigned

        Family tree
        ===========
        L1 (2005 to 2008)  Year | Yield

        Layouts
        =======
        L1  Year | Yield
            Ames: 1 file, 2005
            Boone: 1 file, 2008

        Combining
        =========
        L1 (2 files): can be stacked on all columns

        Unassigned
        ==========
        Ames/b.csv: no header with rows beneath it in the part that was read (see --bytes)
        Boone/d.csv: empty

        """,
    }
  })
}

test "--files lists the files on each side of a warning about one station" with scenarios {
  files: List<(Str, [u8])> = [
    ("in/Ames/2001.csv", "Plot,Height\n1,80\n2,82\n3,84\n"),
    ("in/Ames/2002.csv", "Plot,Height\n1,79\n2,81\n3,83\n"),
    ("in/Ames/2003.csv", "Plot,Height\n1,31\n2,32\n3,33\n"),
    ("in/Ames/2004.csv", "Plot,Height\n1,32\n2,33\n3,34\n"),
    ("in/Boone/2001.csv", "Plot,Height\n1,44\n2,45\n3,46\n"),
    ("in/Boone/2002.csv", "Plot,Height\n1,59\n2,60\n3,61\n"),
  ]

  scenarios.run(main, autostart: false, files: files, () => {
    expect run_command("in --files") == CommandResult {
      stdout: """
        6 files: 6 in 1 layout, 0 unassigned

        Family tree
        ===========
        L1 (2001 to 2004)  Plot | Height

        Layouts
        =======
        L1  Plot | Height
            Ames: 4 files, 2001 to 2004
            Boone: 2 files, 2001 to 2002
              - Ames/2001.csv
              - Boone/2001.csv
              - Ames/2002.csv
              - Boone/2002.csv
              - Ames/2003.csv
              - Ames/2004.csv

        Unit warnings
        =============
        W1  Height seems to have changed units at Ames
            values near 82
                Ames: 2 files, 2001 to 2002
              - Ames/2001.csv
              - Ames/2002.csv
            values near 33, 2.48 times smaller, as if in inches rather than cm
                Ames: 2 files, 2003 to 2004
              - Ames/2003.csv
              - Ames/2004.csv

        Combining
        =========
        L1 (6 files): can be stacked on all columns
            but first settle the units of Height (W1)

        """,
    }
  })
}

test "a table with no decision may get a warning though it agrees with one that was given a unit"
    with scenarios {
  files: List<(Str, [u8])> = [
    ("in/Ames/maize2004.csv", "Plot,Height\n1,226\n2,232\n3,229\n"),
    ("in/Ames/maize2005.csv", "Plot,Height\n1,230\n2,236\n3,228\n"),
    ("in/Ames/soy2006.csv", "Plot,Height\n1,88\n2,92\n3,90\n"),
    ("in/Boone/2007.csv", "Plot,Height\n1,89\n2,91\n3,90\n"),
    ("in/decisions.txt", "unit|Height|cm|Ames/*\n"),
  ]

  scenarios.run(main, autostart: false, files: files, () => {
    expect run_command("in --decisions in/decisions.txt --files") == CommandResult {
      stdout: """
        5 files: 4 in 1 layout, 1 unassigned

        Family tree
        ===========
        L1 (2004 to 2007)  Plot | Height

        Layouts
        =======
        L1  Plot | Height
            Ames: 3 files, 2004 to 2006
            Boone: 1 file, 2007
              - Ames/maize2004.csv
              - Ames/maize2005.csv
              - Ames/soy2006.csv
              - Boone/2007.csv

        Unit warnings
        =============
        W1  Height seems to have changed units
            labeled cm, values near 229
                Ames: 3 files, 2004 to 2006
              - Ames/maize2004.csv
              - Ames/maize2005.csv
              - Ames/soy2006.csv
            values near 90, 2.54 times smaller, as if in inches rather than cm
                Boone: 1 file, 2007
              - Boone/2007.csv

        Combining
        =========
        L1 (4 files): can be stacked on all columns
            but first settle the units of Height (W1)

        Unassigned
        ==========
        decisions.txt: the decisions file

        """,
    }
  })
}
