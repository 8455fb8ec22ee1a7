// Helpers that the tests share.
import ./archive { Head }
import ./report
import ./survey { Survey }
import ./tables

// Surveys files that are given as paths and texts.
pub fn survey_of(files: [(Str, Str)]) -> Survey {
  survey.of(files.map(((path, text)) => {
    tables.examine(path, Head { bytes: copy text.bytes, is_cut: false })
  }))
}

// Returns a table of plots 1 to 5, with a column whose values lie within 10% of `middle`.
pub fn plots(heading: Str, middle: F64) -> Text {
  rows = List.filled_by(5, i => "{i + 1},{middle * (0.9 + 0.05 * F64(i))}\n")
  "plot,{heading}\n{rows.join("")}"
}

// Returns a table whose last column has this heading, over `unit` in a row of units.
pub fn table_of(heading: Str, unit: Str, value: Int) -> Text {
  "Plot,Height,{heading}\n,cm,{unit}\n1,80,{value}\n2,82,{value}\n"
}

// Surveys one station's tables, a year apart.
pub fn survey_of_years(texts: [Text]) -> Survey {
  paths = List.filled_by(texts.size, at => "Ames/{2000 + at}.csv")
  survey_of(List.filled_by(texts.size, at => (paths[at][..], texts[at][..])))
}

// Returns the sides of each warning about one station's tables, as they're printed.
pub fn sides_in(texts: [Text]) -> List<Text> {
  lines = report.render(survey_of_years(texts), false)
  lines.lines().filter(line => line.contains("values near")).map(line => "{line.trim()}")
}

pub fn count_units(meanings: [Int?]) -> Int { Set.of(meanings.filter_map(meaning => meaning)).size }
