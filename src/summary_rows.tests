// Whole surveys of tables whose station column ends in summaries.
import ./fixtures { survey_of }
import ./report

test "summary rows name no station" {
  found = survey_of([
    (
      "trials/2005.csv",
      "Station,Yield\nAmes,5.1\nMeander Creek,4.3\nSE Farm,4.7\nGrand mean,4.7\nLSD (0.05),0.3\nCV %,8\n",
    ),
    ("Boone/2008.csv", "Station,Yield\nTOTAL,4.9\nAverage,4.5\n"),
  ])

  expect report.render(found, false) == """
    2 files: 2 in 1 layout, 0 unassigned

    Family tree
    ===========
    L1 (2005 to 2008)  Station | Yield

    Layouts
    =======
    L1  Station | Yield
        Ames: 1 file, 2005
        Boone: 1 file, 2008
        Meander Creek: 1 file, 2005
        SE Farm: 1 file, 2005

    Combining
    =========
    L1 (2 files): can be stacked on all columns

    """
}

type Statistic = mean | average | total | lsd | cv
type Casing = lower | upper | capitalized

table Wording | before: Str | after: Str {
  alone       | ""          | ""
  grand       | "Grand "    | ""
  level       | ""          | " (0.05)"
  percent     | ""          | "%"
  run_on      | "site_"     | "_2005"
  footnote    | ""          | "†"
  spread      | ""          | "±SE"
}

// Some of these have a statistic inside a longer word.
table Place | text: Str {
  ames      | "Ames"
  meander   | "Meander Creek"
  cvetkovo  | "Cvetkovo"
  code      | "CV2"
  accented  | "Totalán"
}

type Cell = station(Place) | summary(Statistic, Casing, Wording)

fn Cell.text(self) -> Text {
  match self {
    :station(place) => place.text
    :summary(statistic, casing, wording) => {
      name = statistic.name
      word = match casing {
        :lower => "{name}"
        :upper => name.upper_ascii()
        :capitalized => "{name[..1].upper_ascii()}{name[1..]}"
      }

      "{wording.before}{word}{wording.after}"
    }
  }
}

type Cells = List<Cell> where it.size >= 1

test "a table's stations are the places in its column, or else its folder" (cells: Cells) {
  rows = cells.map(cell => "{cell.text()},4.5\n").join("")
  found = survey_of([("Dale/2005.csv", "Station,Yield\n{rows}"[..])])
  places = Set.of(cells.filter(cell => cell is :station(_)).map(cell => cell.text())).keys()
  expect found.files[0].table()?.stations == if places.is_empty() { ["Dale"] } else { places }
}
