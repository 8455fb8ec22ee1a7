// What the tests of headers share.
import ../fixtures { survey_of }
import ../header
import ../report
import ../samples { Sample }
import ./choice

pub fn header_of(text: Str, is_cut: Bool = false) -> Text? {
  blocks = header.find(text).blocks
  (try choice.choose(blocks, is_cut)).headings().join("|")
}

pub table Preamble | text: Str {
  nothing          | ""
  title            | "Winter wheat trial\n"
  prose            | "Sown late, after rain, by hand, in rows, as agreed, see the diary.\n"
  labels           | "Station: Ames, Iowa\nYear: 2004\n"
  settings         | "Station,Ames\nLatitude,42.0\nOperator,Bo\nElevation,280\n"
  padded           | "Station,Ames,,\nYear,2004,,\n,,,\n"
  comments         | "# Wheat, barley, oats\n# checked; twice\n"
  stray_quote      | "\"Quoted title\n"
  dictionary       | "column,meaning,source\nplot,its number,map\ndry,weighed,scale\n\n"
}

// A column, with its cell in odd rows and in even ones.
pub table Field | heading: Str          | odd: Str        | even: Str {
  plot          | "Plot no"             | "1"             | "2"
  station       | "Station"             | "North Farm"    | "Ames"
  variety       | "Variety name"        | "Apollo"        | "Brock"
  day           | "Date"                | "12 March 2006" | "2006-04-01"
  moisture      | "Moisture at 13 days" | "12"            | "14"
  height        | "Height, cm"          | "80"            | "82"
  nitrogen      | "N rate (kg N/ha)"    | "120"           | "NA"
  oil           | "Oil"                 | "40"            | "41"
}

pub type Gap = Int where 2 <= it <= 5

pub type FewRows = Int where 2 <= it <= 6

pub table Frame | above: Str                       | beneath: Str {
  nothing       | ""                               | ""
  two_words     | "Wheat trial\n"                  | "Checked by Ann\n"
  three         | "Winter wheat trial\n"           | "End of file\n"
  four          | "Late sown wheat trial\n"        | "\nThis is the end\n"
  labels        | "Station: Clay   Year: 2006\n\n" | ""
  settings      | "Operator  Bo\nSoil      loam\n" | ""
}

pub fn lined_up(lines: [List<Str>], gap: Int, is_flush_right: Bool) -> Text {
  widths = List.filled_by(lines[0].size, at => lines.map(cells => cells[at].size).max() else 0)
  texts = lines.map(cells => {
    padded = List.filled_by(cells.size, at => {
      if is_flush_right { cells[at].pad_start(widths[at]) } else { cells[at].pad_end(widths[at]) }
    })

    "{padded.join(" ".repeat(gap))}\n"
  })

  texts.join("")
}

// Lines that could pass for a header with blank headings, or with a legend.
pub table Lookalike | text: Str {
  nothing           | ""
  padded            | "Station,Clay,,\n"
  one_blank         | "Station,Clay,\n"
  settings          | "Station,Clay,\nYear,2005,\n"
  three_words       | "Site,Clay,Iowa,\n"
  pairs             | "Station,Clay,Crop,Wheat,\n"
  equals            | "Trial = Wheat, Sown = autumn\n"
  bracketed         | "Design (reps = 4),blocks\n"
}

// Returns the report on one table, and all that was sampled from it.
pub fn findings_in(text: Str) -> (Text, List<Sample>) {
  found = survey_of([("Dale/a.csv", text)])
  samples = found.layouts.flat_map(layout => layout.columns.map(column => column.sample))
  (report.render(found, true), samples)
}
