import ./export
import ./fixtures { survey_of, unused_lines }
import ./report
import ./survey { Survey }

fn stations_in(found: Survey) -> List<Text> {
  found.files.filter_map(file => file.table()?.stations.join(", "))
}

const trial = "Plot,Yield\n1,4\n"

test "a given station is a table's only one, whatever else names one" {
  text = each(trial, "Station: BNE\n\nPlot,Yield\n1,4\n", "Station,Yield\nClay,4\nDale,5\n")
  expect stations_in(survey_of([("Ames/a.csv", text)], "station|Boone|*")) == ["Boone"]
}

test "a given station is compared as any other is" {
  files = [("North Farm/2000.csv", trial), ("Ames/2001.csv", trial)]
  expect stations_in(survey_of(files, "station|north_farm|Ames/*")) == ["North Farm", "North Farm"]
  expect stations_in(survey_of(files, "station|NORTH FARM|*")) == ["NORTH FARM", "NORTH FARM"]
}

test "the last station line counts, and those that count for no table are listed last" {
  found = survey_of(
    [("a/2000.csv", trial), ("b/2001.csv", trial), ("c/notes.txt", "")],
    "station|Dale|a/*\nstation|Ames|*\nstation|Boone|b/*\n station | Clay | c/* ",
  )

  expect stations_in(found) == ["Ames", "Boone"] and unused_lines(found) == [1, 4]
  expect export.render(found).ends_with("],\"unused\":[1,4]}\n")
  expect report.render(found, false).ends_with("""
    c/notes.txt: empty

    Unused decisions
    ================
    line 1: station|Dale|a/*
    line 4: station | Clay | c/*

    """)
}
