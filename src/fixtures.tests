// Helpers that the tests share.
import ./archive { Head }
import ./cells { Cell }
import ./combining { Combination }
import ./decisions
import ./report
import ./samples { Sample }
import ./survey { Survey }
import ./tables { File, Table }

pub fn file_of(bytes: [u8], path: Str = "a.csv", is_cut: Bool = false) -> File {
  tables.examine(path, Head { bytes: copy bytes, is_cut })
}

pub fn table_in(text: Str, path: Str = "a.csv") -> Table {
  file_of(text, path).table() else panic("there's no table")
}

// Surveys files that are given as paths and texts, with the text of a decisions file.
pub fn survey_of(files: [(Str, Str)], decided: Str = "") -> Survey {
  examined = files.map(((path, text)) => file_of(text, path))
  survey.of(examined, decisions.about(examined, decided))
}

pub fn survey_at(paths: [Text], texts: [Text], decided: Str = "") -> Survey {
  survey_of(List.filled_by(paths.size, at => (paths[at][..], texts[at][..])), decided)
}

// Surveys one station's tables, a year apart. So the survey has them in this order.
pub fn survey_of_years(texts: [Text], decided: Str = "") -> Survey {
  survey_at(List.filled_by(texts.size, at => "Ames/{2000 + at}.csv"), texts, decided)
}

pub fn renames_in(found: Survey) -> List<Text> {
  found.renames.map(rename => "{rename.from} > {rename.to}")
}

pub fn cells_in(texts: [Str]) -> List<Cell> {
  texts.map(text => Cell { text, kind: cells.kind_of(text) })
}

pub fn sample_of(texts: [Str]) -> Sample { samples.of_column(cells_in(texts), :plain) }

pub fn unused_lines(found: Survey) -> List<Int> { found.unused.map(decision => decision.line) }

// Returns a table of plots 1 to 5, with a column whose values lie within 10% of `middle`.
pub fn plots(heading: Str, middle: F64) -> Text {
  rows = List.filled_by(5, i => "{i + 1},{middle * (0.9 + 0.05 * F64(i))}\n")
  "plot,{heading}\n{rows.join("")}"
}

// Returns a table whose last column has this heading, over `unit` in a row of units.
pub fn table_of(heading: Str, unit: Str, value: Int) -> Text {
  "Plot,Height,{heading}\n,cm,{unit}\n1,80,{value}\n2,82,{value}\n"
}

// Returns the sides of each warning about one station's tables, as they're printed.
pub fn sides_in(texts: [Text]) -> List<Text> {
  lines = report.render(survey_of_years(texts), false)
  lines.lines().filter(line => line.contains("values near")).map(line => "{line.trim()}")
}

pub fn count_units(meanings: [Int?]) -> Int { Set.of(meanings.filter_map(meaning => meaning)).size }

// Soil P seems to become Soil K, which does become Avail soil K.
pub const soil_tests: [(Str, Str)] = [
  ("Ames/2005.csv", "Plot,pH,Soil P (ppm)\n1,6.1,40\n2,6.4,44\n3,6.2,42\n"),
  ("Ames/2006.csv", "Plot,pH,Soil K (ppm)\n1,6.2,41\n2,6.3,45\n3,6.0,43\n"),
  ("Ames/2007.csv", "Plot,pH,Soil K (ppm),Clay %\n1,6.2,42,21\n2,6.5,44,24\n3,6.1,41,22\n"),
  ("Ames/2008.csv", "Plot,pH,Avail soil K (ppm),Clay %\n1,6.3,43,22\n2,6.4,45,23\n3,6.1,40,21\n"),
]

// Returns a key and all those that a chain of these pairs leads to.
pub fn linked_to(key: Text, pairs: [(Text, Text)]) -> Set<Text> {
  var reached = Set.of([key])
  for _ in pairs {
    for (a, b) in pairs {
      if reached.has(a) or reached.has(b) { reached.extend([a, b]) }
    }
  }

  reached
}

// Leaves out each possible rename in turn, and returns those that the stacked headings need.
pub fn needed_guesses(set: Combination, found: Survey) -> List<Int> {
  pairs = found.renames.map(rename => (copy rename.from, copy rename.to))
  keys = Set.of(set.layouts.flat_map(at => found.layouts[at].keys()))
  List.filled_by(pairs.size, at => at).filter(at => {
    others = pairs[..at] + pairs[at + 1..]
    not found.renames[at].is_likely() and set.columns.any(key => {
      not linked_to(key, others).has_all(linked_to(key, pairs).intersection(keys))
    })
  })
}

pub type Encoding = utf8 | marked_utf8 | latin1 | little_endian | big_endian

// In Latin-1 a byte-order mark is left as UTF-8, as when two files were made one.
pub fn Encoding.bytes(self, text: Str) -> List<u8> {
  match self {
    :utf8 => copy text.bytes
    :marked_utf8 => copy "\u{feff}{text}".bytes
    :latin1 => text.replace("\u{feff}", "ï»¿").char_list().map(char => u8(Int(char)))
    :little_endian => "\u{feff}{text}".to_utf16().flat_map(unit => copy unit.le_bytes()[..])
    :big_endian => "\u{feff}{text}".to_utf16().flat_map(unit => copy unit.be_bytes()[..])
  }
}

// These two share a measurement, so they're related even if the yields aren't one column.
pub const old_trial = "plot,cultivar,yld,oil\n1,Apollo,4.5,40\n2,Brock,5.0,41\n3,Cadenza,5.5,42\n"

pub const new_trial =
  "plot,variety,grain yield,oil\n1,Brock,4.6,40\n2,Cadenza,5.2,41\n3,Apollo,5.4,42\n"
