import ./export
import ./fixtures { survey_of, survey_of_years, table_of }
import ./headings/marked { Heading, Mark, Marks }
import ./report

test "a heading with a footnote's mark is the same column, shown as it's spelled" {
  found = survey_of([
    ("Ames/2005.csv", "Date,Plot,Yld\n2005-07-10,1,4.5\n2005-07-11,2,4.6\n"),
    ("Ames/2006.csv", "Date,Plot,Yld*,Grain yield\n2006-07-10,1,5.1,4.5\n2006-07-11,2,5.2,4.6\n"),
    ("Ames/2007.csv", "Date,Plot,Grain yield\n2007-07-10,1,4.5\n2007-07-11,2,4.6\n"),
    ("Ames/2008.csv", "Date,Plot,Grain yield†\n2008-07-10,1,4.4\n2008-07-11,2,4.7\n"),
  ])

  expect report.render(found, false) == """
    4 files: 4 in 3 layouts, 0 unassigned

    Family tree
    ===========
    L1 (2005-07)  Date | Plot | Yld
    └─ L2 (2006-07)  added Grain yield
       └─ L3 (2007-07 to 2008-07)  removed Yld*

    Layouts
    =======
    L1  Date | Plot | Yld
        Ames: 1 file, 2005-07
    L2  Date | Plot | Yld* | Grain yield
        Ames: 1 file, 2006-07
    L3  Date | Plot | Grain yield
        Ames: 2 files, 2007-07 to 2008-07

    Combining
    =========
    L3 (2 files): can be stacked on all columns
    L1 + L2 + L3 (4 files): can be stacked on Date, Plot

    """
}

// Returns all that's found, with no marks in it.
fn findings_in(texts: [Text], decided: Str = "") -> Text {
  found = survey_of_years(texts, decided)
  var findings = report.render(found, true) + export.render(found)
  for mark in Mark.all { findings = findings.replace(mark.text, "") }
  findings
}

test "marks in a heading change nothing but how it's shown" (
  heading: Heading,
  marks: Marks,
  place: u8,
) {
  plain = heading.marked([], 0)
  marked = heading.marked(marks, place)
  earlier = table_of(plain, "", 5)
  later = table_of(heading.later, "", 5)
  expect findings_in([table_of(marked, "", 5), later]) == findings_in([earlier, later])
  expect survey_of_years([table_of(marked, "", 5)]).layouts[0].columns[2].shown() == marked

  decided = each("same|~|Other", "different|~|{heading.later}", "unit|~|bags|*")
  texts = [earlier, later, table_of("Other", "", 5)]
  expect findings_in(texts, decided.replace("~", marked))
    == findings_in(texts, decided.replace("~", plain))
}
