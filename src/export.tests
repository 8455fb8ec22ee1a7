import ./fixtures { survey_of }

test "the JSON has every file, and each finding" {
  text = render(survey_of([
    ("Ames/2004.csv", "Trial\nPlot;Yld (kg/ha)\n1;5000\n2;5000\n"),
    ("Ames/2005.csv", "plot,yield\n1,5\n2,5\n"),
    ("empty.csv", ""),
  ]))

  document = json.parse(text)
  first_year = `"period":{"first":"2004-01-01","last":"2004-12-31"}`
  expect document.at("files").item(0).json()
    == `{"path":"Ames/2004.csv","layout":"L1","delimiter":"semicolon","header_line":2,`
      + `"stations":["Ames"],`
      + first_year
      + "}"
  expect document.at("files").item(2).json() == `{"path":"empty.csv","reason":"empty"}`
  expect document.at("layouts").item(0).at("columns").item(1).json()
    == `{"key":"yld kg ha","heading":"Yld (kg/ha)","kind":"number","unit":"kg/ha"}`
  expect document.at("layouts").item(1).at("descent").json()
    == `{"parent":"L1","added":[],"removed":[],"renamed":[["yld kg ha","yield"]],"reordered":false}`
  expect document.at("renames").item(0).at("evidence").json()
    == `["similar_name","converted_numbers","same_place","succession"]`
  expect document.at("warnings").item(0).at("scales").item(1).json()
    == `{"typical":5,"conversion":["kg/ha","t/ha"],"files":["Ames/2005.csv"]}`
  expect document.at("combinations").json()
    == `[{"layouts":["L1","L2"],"columns":["plot","yield"],"whole":true,"warnings":["W1"]}]`
}
