import ../fixtures { plots, sides_in, survey_of_years, table_of }
import ../report
import ../survey { Survey }

// The file with no values goes with the larger side.
test "each side is spelled as in its own earliest file" {
  expect sides_in([
    table_of("Sun", "MJ/m2", 18),
    table_of("Sun", "", 18_000),
    "Plot,Height,Sun\n,cm,[mj/m²]\n1,80,NA\n",
    table_of("Sun", "Mj/M2", 18_000),
    table_of("Sun", "MJ/m2", 18_000),
  ]) == ["labeled MJ/m2, values near 18", "labeled mj/m², values near 18000, 1000 times larger"]
}

test "there's no guess at a conversion if either unit is unfamiliar" {
  (a, b) = each(("kg/ha", "ton/ac"), ("ton/ac", "t/ha"), ("ton/ac", "ton/ac"))
  expect sides_in([table_of("Yield", a, 5000), table_of("Yield", b, 5)])
    == ["labeled {a}, values near 5000", "labeled {b}, values near 5, 1000 times smaller"]
}

// Returns the files on each side of each warning. The first heights are given a unit.
fn sides_for(given: [F64], others: [F64]) -> List<List<Int>> {
  survey_of_heights(given, others).warnings
    .flat_map(warning => warning.sides.map(side => side.files))
}

fn survey_of_heights(given: [F64], others: [F64]) -> Survey {
  survey_of_years(
    (given + others).map(middle => plots("height", middle)),
    List.filled_by(given.size, at => "unit|height|cm|*{2000 + at}*\n").join(""),
  )
}

test "tables with no decision are compared with each of those that were given a unit" {
  expect sides_for([230.0, 90.0], [228.0, 232.0, 235.0]).is_empty()
  expect sides_for([230.0, 90.0, 230.0], [each(2.3, 36.0, 91.0)]) == [[0, 1, 2], [3]]
  expect sides_for([230.0, 90.0, 90.0], [each(2.3, 36.0)]) == [[0, 1, 2], [3]]
  expect sides_for([230.0, 90.0], [228.0, 232.0, 235.0, 36.0]) == [[0, 1, 2, 3, 4], [5]]

  // With cm in their rows of units, these would get no warning either.
  expect sides_for([230.0, 90.0, 90.0], [91.0]).is_empty()
}

test "tables with no decision are compared with each other, beside those that were given a unit" {
  expect sides_for([230.0, 90.0], [40.0, 40.0, 400.0]) == [[0, 1, 4], [2, 3]]
  expect sides_for([230.0, 230.0, 90.0], [45.0, 400.0]) == [[0, 1, 2, 3], [4]]
}

test "a warning shows the values of the given tables that it's about" {
  expect report.render(survey_of_heights([900.0, 90.0, 90.0], [90.0]), false).contains("""
    W1  height seems to have changed units
        labeled cm, values near 900
            Ames: 3 files, 2000 to 2002
        values near 90, 10 times smaller
    """)
}
