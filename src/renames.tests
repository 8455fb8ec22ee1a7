import ./fixtures { new_trial, old_trial, plots, renames_in, survey_of, survey_of_years }
import ./report

test "a rename is shown in the tree, and with its evidence" {
  text =
    report.render(survey_of([("Ames/2004.csv", old_trial), ("Ames/2005.csv", new_trial)]), false)
  expect text.contains("└─ L2 (2005)  renamed cultivar → variety; renamed yld → grain yield\n")
  expect text.contains("""
    cultivar → variety (likely, L1 to L2)
        the same words in the cells, the same place in the header, one ends before the other begins
    """)
}

test "two columns of a table aren't joined through a third name" {
  expect renames_in(survey_of([
    ("Ames/2004.csv", plots("yld", 5.0)),
    ("Ames/2005.csv", plots("yield", 5.0)),
    ("Ames/2006.csv", plots("grain yield", 5.0)),
    ("Boone/2000.csv", "bag,yld,grain yield\nx,900,900\n"),
  ])).size == 1
}

test "names with nothing in common need values, place and dates to agree" {
  old_table = plots("ertrag", 5.0)
  expect renames_in(survey_of([
    ("Ames/2004.csv", old_table),
    ("Ames/2005.csv", plots("yield", 5.1)),
  ])) == ["ertrag > yield"]
  expect renames_in(survey_of([
    ("Ames/2004.csv", old_table),
    ("Ames/2005.csv", plots("yield", 12.0)),
  ])).is_empty()
  expect renames_in(survey_of([
    ("Ames/2004a.csv", old_table),
    ("Ames/2004b.csv", plots("yield", 5.1)),
  ])).is_empty()
}

test "a station may rename every column at once" {
  expect renames_in(survey_of([
    ("Ames/2004.csv", "tmin,tmax\n5,20\n6,21\n"),
    ("Ames/2005.csv", "temp_min,temp_max\n5,20\n6,21\n"),
  ])) == ["tmin > temp min", "tmax > temp max"]
}

test "a tie is left alone" {
  expect renames_in(survey_of([
    ("Ames/2004.csv", "yield,plot\n4,1\n5,2\n"),
    ("Ames/2005.csv", "plot,yield a,yield b\n1,4,4\n2,5,5\n"),
  ])).is_empty()
}

test "a unit warning follows a column through its rename" {
  found =
    survey_of([("Ames/2004.csv", plots("yld", 5000.0)), ("Ames/2005.csv", plots("yield", 5.0))])
  expect found.warnings.map(warning => warning.keys) == [["yld", "yield"]]
}

table Heading | text: Str {
  yld         | "yld"
  whole       | "yield"
  grain       | "grain yield"
  tonnes      | "yield t ha"
}

test "whatever the headers, no two columns of a table are linked by renames" (
  headers: List<(Heading, Heading?)>,
) {
  tables = headers.map(((first, second)) => {
    if second is some(other) {
      "plot,{first.text},{other.text}\n1,5,5\n"
    } else {
      "plot,{first.text}\n1,5\n"
    }
  })

  found = survey_of_years(tables)
  for (first, second) in headers {
    var reached = Set.of([copy first.text])
    for _ in found.renames {
      for rename in found.renames {
        if reached.has(rename.from) or reached.has(rename.to) {
          reached.extend([rename.from, rename.to])
        }
      }
    }

    if second is some(other) and other != first { expect not reached.has(other.text) }
  }
}
