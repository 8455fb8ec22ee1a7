// Whole surveys of files that state their units.
import ./export
import ./fixtures { survey_of }
import ./report

test "a unit that can't be converted still brings a warning" {
  found = survey_of([
    ("Ames/2005.csv", "Plot,Yield,Height\n,t/ha,cm\n1,4.9,80\n2,5.1,82\n3,5.3,84\n"),
    ("Ames/2008.csv", "Plot,Yield,Height\n,ton/ac,cm\n1,2.2,80\n2,2.3,82\n3,2.4,84\n"),
  ])

  expect report.render(found, false) == """
    2 files: 2 in 1 layout, 0 unassigned

    Family tree
    ===========
    L1 (2005 to 2008)  Plot | Yield | Height

    Layouts
    =======
    L1  Plot | Yield | Height
        Ames: 2 files, 2005 to 2008

    Unit warnings
    =============
    W1  Yield seems to have changed units
        labeled t/ha, values near 5.1
            Ames: 1 file, 2005
        labeled ton/ac, values near 2.3
            Ames: 1 file, 2008

    Combining
    =========
    L1 (2 files): can be stacked on all columns
        but first settle the units of Yield (W1)

    """
}

test "spellings of an unfamiliar unit agree, and a missing value states nothing" {
  found = survey_of([
    ("Ames/2005.csv", "Day,Rain,Radiation\n,mm,MJ/m2\n1,4.5,17.5\n2,5.5,18.5\n3,6.5,19.5\n"),
    ("Ames/2006.csv", "Day,Rain,Radiation\n,mm,-\n1,4.5,17.5\n2,5.5,18.5\n3,6.5,19.5\n"),
    ("Ames/2008.csv", "Day,Rain,Radiation\n,(mm),[mj/m²]\n1,4.5,17.5\n2,5.5,18.5\n3,6.5,19.5\n"),
  ])

  expect report.render(found, false) == """
    3 files: 3 in 1 layout, 0 unassigned

    Family tree
    ===========
    L1 (2005 to 2008)  Day | Rain | Radiation

    Layouts
    =======
    L1  Day | Rain | Radiation
        Ames: 3 files, 2005 to 2008

    Combining
    =========
    L1 (3 files): can be stacked on all columns

    """
}

test "JSON gives unfamiliar units" {
  found = survey_of([
    ("Ames/2005.csv", "Day,Rain,Radiation\n,mm,(MJ/m2)\n1,4.5,17.5\n2,5.5,18.5\n3,6.5,19.5\n"),
    ("Ames/2008.csv", "Day,Rain,Radiation\n,mm,(kWh/m2)\n1,4.5,4.9\n2,5.5,5.1\n3,6.5,5.4\n"),
  ])

  expect export.render(found)
    == `{"files":[{"path":"Ames/2005.csv","layout":"L1","delimiter":"comma","header_line":1,`
      + `"stations":["Ames"],"period":{"first":"2005-01-01","last":"2005-12-31"}},`
      + `{"path":"Ames/2008.csv","layout":"L1","delimiter":"comma","header_line":1,`
      + `"stations":["Ames"],"period":{"first":"2008-01-01","last":"2008-12-31"}}],`
      + `"layouts":[{"label":"L1","columns":[{"key":"day","heading":"Day","kind":"number"},`
      + `{"key":"rain","heading":"Rain","kind":"number","unit":"mm"},`
      + `{"key":"radiation","heading":"Radiation","kind":"number"}],`
      + `"usage":[{"station":"Ames","files":2,"period":{"first":"2005-01-01","last":"2008-12-31"}}]}],`
      + `"renames":[],"warnings":[{"label":"W1","columns":["radiation"],`
      + `"scales":[{"unit":"MJ/m2","typical":18.5,"files":["Ames/2005.csv"]},`
      + `{"unit":"kWh/m2","typical":5.1,"files":["Ames/2008.csv"]}]}],`
      + `"combinations":[{"layouts":["L1"],"columns":["day","rain","radiation"],"whole":true,"warnings":["W1"]}]}`
      + "\n"
}
