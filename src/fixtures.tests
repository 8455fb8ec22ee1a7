// Helpers that the tests share.
import ./archive { Head }
import ./survey { Survey }
import ./tables

// Surveys files that are given as paths and texts.
pub fn survey_of(files: [(Str, Str)]) -> Survey {
  survey.of(files.map(((path, text)) => {
    tables.examine(path, Head { bytes: copy text.bytes, is_cut: false })
  }))
}
