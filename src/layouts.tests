import ./fixtures { survey_of }

test "files are grouped by their columns and order, however those are typed" {
  found = survey_of([
    ("north_farm/2006.csv", "PLOT;yield_t_ha\n1;5\n"),
    ("Boone/2005.csv", "Yield (t/ha),Plot\n4,1\n"),
    ("2004.csv", "Station: North Farm\nPlot,Yield (t/ha)\n1,4\n"),
    ("loose.csv", "plot\tyield t/ha\n1\t6\n"),
    ("empty.csv", ""),
  ])

  expect found.layouts.map(layout => layout.files.map(at => found.files[at].path))
    == [["2004.csv", "north_farm/2006.csv", "loose.csv"], ["Boone/2005.csv"]]
  first = found.layouts[0]
  expect first.columns.map(column => column.heading) == ["Plot", "Yield (t/ha)"]
  expect first.usage.map(use => "{use.station else "?"} {use.files} {use.period?.text() else "?"}")
    == ["North Farm 2 2004 to 2006", "? 1 ?"]
}
