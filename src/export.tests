import ./fixtures { survey_of }

test "the JSON has every file, and each finding" {
  text = render(survey_of([
    ("Ames/2004.csv", "Trial\nPlot;Yld (kg/ha)\n1;5000\n2;5000\n"),
    ("Ames/2005.csv", "plot,yield\n1,5\n2,5\n"),
    ("empty.csv", ""),
  ]))

  document = json.parse(text)
  first_year = `"period":{"first":"2004-01-01","last":"2004-12-31"}`
  expect document.at("files").item(0).json()
    == `{"path":"Ames/2004.csv","layout":"L1","delimiter":"semicolon","header_line":2,`
      + `"stations":["Ames"],`
      + first_year
      + "}"
  expect document.at("files").item(2).json() == `{"path":"empty.csv","reason":"empty"}`
  expect document.at("layouts").item(0).at("columns").item(1).json()
    == `{"key":"yld kg ha","heading":"Yld (kg/ha)","kind":"number","unit":"kg/ha"}`
  expect document.at("layouts").item(1).at("descent").json()
    == `{"parent":"L1","added":[],"removed":[],"renamed":[["yld kg ha","yield"]],"reordered":false}`
  expect document.at("renames").item(0).at("evidence").json()
    == `["similar_name","converted_numbers","same_place","succession"]`
  expect document.at("warnings").item(0).at("scales").item(1).json()
    == `{"typical":5,"conversion":["kg/ha","t/ha"],"files":["Ames/2005.csv"]}`
  expect document.at("combinations").json()
    == `[{"layouts":["L1","L2"],"columns":["plot","yield"],"whole":true,"warnings":["W1"]}]`
}

test "the delimiter is spaces for a table that's read by its gaps, and for one read word by word" {
  found = survey_of([
    (
      "Ames/2005.txt",
      "Plot  Grain yield  N rate\n      t/ha         kg N/ha\n1     4.5          120\n2     4.7          130\n",
    ),
    ("Ames/2006.txt", "Operator  Bo\nSoil  loam\nDay Rain\n1    4.5\n2    0.5\n"),
  ])

  document = [
    `{"files":[{"path":"Ames/2005.txt","layout":"L1","delimiter":"spaces","header_line":1,`,
    `"stations":["Ames"],"period":{"first":"2005-01-01","last":"2005-12-31"}},`,
    `{"path":"Ames/2006.txt","layout":"L2","delimiter":"spaces","header_line":3,`,
    `"stations":["Ames"],"period":{"first":"2006-01-01","last":"2006-12-31"}}],`,
    `"layouts":[{"label":"L1","columns":[{"key":"plot","heading":"Plot","kind":"number"},`,
    `{"key":"grain yield","heading":"Grain yield","kind":"number","unit":"t/ha"},`,
    `{"key":"n rate","heading":"N rate","kind":"number","unit":"kg N/ha"}],`,
    `"usage":[{"station":"Ames","files":1,"period":{"first":"2005-01-01",`,
    `"last":"2005-12-31"}}]},{"label":"L2","columns":[{"key":"day","heading":"Day",`,
    `"kind":"number"},{"key":"rain","heading":"Rain","kind":"number"}],`,
    `"usage":[{"station":"Ames","files":1,"period":{"first":"2006-01-01",`,
    `"last":"2006-12-31"}}]}],"renames":[],"warnings":[],"combinations":[]}`,
  ]

  expect render(found) == "{document.join("")}\n"
}

test "JSON gives unfamiliar units" {
  found = survey_of([
    ("Ames/2005.csv", "Day,Rain,Radiation\n,mm,(MJ/m2)\n1,4.5,17.5\n2,5.5,18.5\n3,6.5,19.5\n"),
    ("Ames/2008.csv", "Day,Rain,Radiation\n,mm,(kWh/m2)\n1,4.5,4.9\n2,5.5,5.1\n3,6.5,5.4\n"),
  ])

  expect render(found)
    == `{"files":[{"path":"Ames/2005.csv","layout":"L1","delimiter":"comma","header_line":1,`
      + `"stations":["Ames"],"period":{"first":"2005-01-01","last":"2005-12-31"}},`
      + `{"path":"Ames/2008.csv","layout":"L1","delimiter":"comma","header_line":1,`
      + `"stations":["Ames"],"period":{"first":"2008-01-01","last":"2008-12-31"}}],`
      + `"layouts":[{"label":"L1","columns":[{"key":"day","heading":"Day","kind":"number"},`
      + `{"key":"rain","heading":"Rain","kind":"number","unit":"mm"},`
      + `{"key":"radiation","heading":"Radiation","kind":"number"}],`
      + `"usage":[{"station":"Ames","files":2,"period":{"first":"2005-01-01","last":"2008-12-31"}}]}],`
      + `"renames":[],"warnings":[{"label":"W1","columns":["radiation"],`
      + `"scales":[{"unit":"MJ/m2","typical":18.5,"files":["Ames/2005.csv"]},`
      + `{"unit":"kWh/m2","typical":5.1,"files":["Ames/2008.csv"]}]}],`
      + `"combinations":[{"layouts":["L1"],"columns":["day","rain","radiation"],"whole":true,"warnings":["W1"]}]}`
      + "\n"
}
