// Helpers that the tests share.
import ./archive { Head }
import ./survey { Survey }
import ./tables

// Surveys files that are given as paths and texts.
pub fn survey_of(files: [(Str, Str)]) -> Survey {
  survey.of(files.map(((path, text)) => {
    tables.examine(path, Head { bytes: copy text.bytes, is_cut: false })
  }))
}

// Returns a table of plots 1 to 5, with a column whose values lie within 10% of `middle`.
pub fn plots(heading: Str, middle: F64) -> Text {
  rows = List.filled_by(5, i => "{i + 1},{middle * (0.9 + 0.05 * F64(i))}\n")
  "plot,{heading}\n{rows.join("")}"
}
