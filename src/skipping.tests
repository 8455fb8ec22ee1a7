// Tables that a skip line leaves out of the survey.
import ./decisions { Refusal }
import ./export
import ./fixtures { plots, survey_of, survey_of_years, unused_lines }
import ./report
import ./survey { Survey }
import ./tables { Reason }

const of_2005 = "Date,Plot,Yield\n2005-08-01,1,5100\n2005-08-02,2,5300\n2005-08-03,3,4900\n"
const of_2006 = "Date,Plot,Yield\n2006-08-01,1,5200\n2006-08-02,2,5500\n2006-08-03,3,5000\n"
const real_tables: [(Str, Str)] = [("Ames/2005.csv", of_2005), ("Ames/2006.csv", of_2006)]

test "a skipped table counts for no station or period, and is listed by its path" {
  trial = "Date,Plot,Yield\n2001-08-01,1,5000\n2001-08-02,2,5100\n2001-08-03,3,5200\n"
  found = survey_of(
    real_tables + [("Ames/2005 copy.csv", of_2005), ("Scratch/try/2001.csv", trial)],
    "# Not for analysis\nskip | working copy | * copy.csv\nskip|a test of the form|Scratch/*\n",
  )

  expect report.render(found, true) == """
    4 files: 2 in 1 layout, 2 unassigned

    Family tree
    ===========
    L1 (2005-08 to 2006-08)  Date | Plot | Yield

    Layouts
    =======
    L1  Date | Plot | Yield
        Ames: 2 files, 2005-08 to 2006-08
          - Ames/2005.csv
          - Ames/2006.csv

    Combining
    =========
    L1 (2 files): can be stacked on all columns

    Unassigned
    ==========
    Ames/2005 copy.csv: skipped on line 2: working copy
    Scratch/try/2001.csv: skipped on line 3: a test of the form

    """
}

test "a skipped draft brings no warning, and no unit or station line counts for it" {
  draft = "Date,Plot,Yield\n2006-08-01,1,5.2\n2006-08-02,2,5.5\n2006-08-03,3,5.0\n"
  files = real_tables + [("Ames/2006_draft.csv", draft)]
  expect survey_of(files).warnings.size == 1

  found =
    survey_of(files, "unit|Yield|t/ha|*draft*\nskip|draft|*_draft.csv\nstation|Boone|*draft*\n")
  expect report.render(found, false) == """
    3 files: 2 in 1 layout, 1 unassigned

    Family tree
    ===========
    L1 (2005-08 to 2006-08)  Date | Plot | Yield

    Layouts
    =======
    L1  Date | Plot | Yield
        Ames: 2 files, 2005-08 to 2006-08

    Combining
    =========
    L1 (2 files): can be stacked on all columns

    Unassigned
    ==========
    Ames/2006_draft.csv: skipped on line 2: draft

    Unused decisions
    ================
    line 1: unit|Yield|t/ha|*draft*
    line 3: station|Boone|*draft*

    """
}

test "layouts are numbered from the tables that remain, and only their headings can be paired" {
  found = survey_of(
    [
      (
        "Ames/old/2003.csv",
        "Date,Plot,Yld\n2003-08-01,1,5000\n2003-08-02,2,5400\n2003-08-03,3,4800\n",
      ),
      ("Ames/2005.csv", of_2005),
      (
        "Ames/2009.csv",
        "Date,Plot,Yield,Height\n2009-08-01,1,5200,85\n2009-08-02,2,5500,88\n2009-08-03,3,5000,83\n",
      ),
    ],
    "same|Yld|Yield\nskip|superseded|*/old/*\n",
  )

  expect report.render(found, false) == """
    3 files: 2 in 2 layouts, 1 unassigned

    Family tree
    ===========
    L1 (2005-08)  Date | Plot | Yield
    └─ L2 (2009-08)  added Height

    Layouts
    =======
    L1  Date | Plot | Yield
        Ames: 1 file, 2005-08
    L2  Date | Plot | Yield | Height
        Ames: 1 file, 2009-08

    Combining
    =========
    L1 + L2 (2 files): can be stacked on Date, Plot, Yield

    Unassigned
    ==========
    Ames/old/2003.csv: skipped on line 2: superseded

    Unused decisions
    ================
    line 1: same|Yld|Yield

    """
}

test "JSON gives a skipped table its reason, and nothing else" {
  draft = "Date,Plot,Yield,Note\n2006-08-01,1,5.2,wet\n2006-08-02,2,5.5,dry\n2006-08-03,3,5.0,wet\n"
  found = survey_of(
    real_tables + [("Ames/2006_draft.csv", draft)],
    "skip|draft|*draft*\nskip|backup|*.bak\n",
  )

  document = [
    `{"files":[{"path":"Ames/2005.csv","layout":"L1","delimiter":"comma","header_line":1,`,
    `"stations":["Ames"],"period":{"first":"2005-08-01","last":"2005-08-03"}},`,
    `{"path":"Ames/2006.csv","layout":"L1","delimiter":"comma","header_line":1,`,
    `"stations":["Ames"],"period":{"first":"2006-08-01","last":"2006-08-03"}},`,
    `{"path":"Ames/2006_draft.csv","reason":"skipped on line 1: draft"}],`,
    `"layouts":[{"label":"L1","columns":[{"key":"date","heading":"Date","kind":"date"},`,
    `{"key":"plot","heading":"Plot","kind":"number"},`,
    `{"key":"yield","heading":"Yield","kind":"number"}],"usage":[{"station":"Ames","files":2,`,
    `"period":{"first":"2005-08-01","last":"2006-08-03"}}]}],"renames":[],"warnings":[],`,
    `"combinations":[{"layouts":["L1"],"columns":["date","plot","yield"],"whole":true,`,
    `"warnings":[]}],"unused":[2]}`,
  ]

  expect export.render(found) == "{document.join("")}\n"
}

test "every table can be skipped" {
  expect report.render(survey_of(real_tables, "skip|withdrawn|*\n"), false) == """
    2 files: 0 in 0 layouts, 2 unassigned

    Unassigned
    ==========
    Ames/2005.csv: skipped on line 1: withdrawn
    Ames/2006.csv: skipped on line 1: withdrawn

    """
}

test "a skipped table still rules out a rename, and refuses a same line" {
  texts = [plots("Yld", 5000.0), plots("Yield", 5000.0), "plot,Yld,Yield\n1,5000,5000\n"]
  expect survey_of_years(texts[..2]).renames.size == 1
  expect survey_of_years(texts, "skip|working copy|*2002*").renames.is_empty()
  expect survey_of_years(texts, "skip|working copy|*2002*\nsame|Yld|Yield") fails Refusal {
    line: 2,
    problem: :side_by_side("Ames/2002.csv"),
  }
}

test "a skipped table has no say in how the others are spelled or read" {
  found = survey_of(
    [
      ("NORTH FARM/2000.csv", plots("Seed Mg", 40.0)[..]),
      ("North Farm/2001.csv", plots("seed_mg", 40.0)[..]),
    ],
    "skip|draft|*2000*",
  )

  expect found.layouts[0].usage.map(use => use.station else "") == ["North Farm"]
  expect found.layouts[0].columns[1].unit()?.shown == "mg"
}

test "a line doesn't name the repeated heading of a skipped table" {
  texts: List<Text> = ["plot,Depth,Depth\n1,5,15\n", plots("Depth (2)", 15.0)]
  expect unused_lines(survey_of_years(texts, "unit|Depth (2)|cm|*2001*")) == [1]

  found = survey_of_years(texts, "unit|Depth (2)|cm|*2001*\nskip|draft|*2000*")
  expect found.unused.is_empty() and found.layouts[0].columns[1].unit()?.shown == "cm"

  // With no layout that repeats Depth, these are one heading, and that's the first fault.
  expect survey_of_years(texts, "same|Depth (2)|depth_2\n?\nskip|draft|*2000*") fails Refusal {
    line: 1,
    problem: :one_heading_twice,
  }
}

table Content | text: Str                                | is_table: Bool {
  in_kg       | "plot,oil,yield\n1,40,5000\n2,41,5200\n" | true
  in_tonnes   | "plot,oil,yield\n1,40,5.0\n2,41,5.2\n"   | true
  labeled     | "plot,oil,yield\n,%,lb/ac\n1,40,4500\n2,41,4700\n" | true
  renamed     | "plot,oil,yld\n1,40,5000\n2,41,5200\n"   | true
  with_both   | "plot,oil,yld,yield\n1,40,5000,5000\n"   | true
  prose       | "Sown late.\n"                           | false
}

type Station = ames | boone

data Drawn { station: Station, is_draft: Bool, content: Content }

table Choice | pattern: Str {
  everything | "*"
  drafts     | "*_draft.csv"
  at_ames    | "ames/*"
  nothing    | "Ames/*"
}

fn Choice.takes(self, file: Drawn) -> Bool {
  match self {
    :everything => true
    :drafts => file.is_draft
    :at_ames => file.station == :ames
    :nothing => false
  }
}

type Line = skip(Choice) | unit(Choice) | station(Choice) | same | different

fn Line.text(self) -> Text {
  match self {
    :skip(choice) => "skip|{choice.name}|{choice.pattern}"
    :unit(choice) => "unit|yield|kg/ha|{choice.pattern}"
    :station(choice) => "station|Clay|{choice.pattern}"
    :same => "same|yld|yield"
    :different => "different|yld|yield"
  }
}

// Returns the number of the line that skips a file, and the reason that it gives.
fn slowly_skipped(file: Drawn, lines: [Line]) -> (Int, Text)? {
  var last: (Int, Text)? = none
  for at, line in lines {
    if file.content.is_table and line is :skip(choice) and choice.takes(file) {
      last = (at + 1, choice.name)
    }
  }

  last
}

fn path_of(file: Drawn, at: Int) -> Text {
  "{file.station.name}/{2000 + at}{if file.is_draft { "_draft" } else { "" }}.csv"
}

type Outcome = surveyed(Survey) | refused(Refusal)

fn outcome_of(files: [(Text, Text)], lines: [Text]) -> Outcome {
  found = survey_of(files.map(((path, text)) => (path[..], text[..])), lines.join("\n")) catch e {
    return :refused(e)
  }

  :surveyed(found)
}

type Archive = List<Drawn> where it.size <= 8
type Lines = List<Line> where it.size <= 5

// A damaged file is in no layout either, and its header rules out renames too.
test "the rest are surveyed as if the skipped tables were damaged" (drawn: Archive, lines: Lines) {
  var files = List<(Text, Text)>(), damaged = List<(Text, Text)>(), skips = Map<Text, (Int, Text)>()
  for at, file in drawn {
    path = path_of(file, at)
    if slowly_skipped(file, lines) is some(skip) { skips[path] = skip }
    files.push((path, file.content.text))
    damaged.push((path, file.content.text + if skips.has(path) { "\u{0}" } else { "" }))
  }

  actual = outcome_of(files, lines.map(line => line.text()))
  model = outcome_of(damaged, lines.map(line => if line is :skip(_) { "" } else { line.text() }))
  (:surveyed(found), :surveyed(wanted)) = (actual, model) else {
    expect actual is :refused(refusal) and model is :refused(same) and refusal == same
    return
  }

  var text = report.render(Survey { ..wanted, unused: [] }, true)
  for path, (line, why) in skips {
    text =
      text.replace("{path}: {Reason.not_text.message()}", "{path}: skipped on line {line}: {why}")
  }

  expect report.render(Survey { ..found, unused: [] }, true) == text

  idle = List.filled_by(lines.size, at => at + 1).filter(number => {
    lines[number - 1] is :skip(_) and not skips.any((_, skip) => skip.0 == number)
  })

  expect unused_lines(found) == (idle + unused_lines(wanted)).sorted()

  offered = found.combinations.flat_map(set => set.layouts.flat_map(at => found.layouts[at].files))
  on_sides = found.warnings.flat_map(warning => warning.sides.flat_map(side => side.files))
  for at in offered + on_sides { expect not skips.has(found.files[at].path) }
}
