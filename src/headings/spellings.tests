import ../fixtures { sides_in, survey_of_years, table_of }

test "spellings of one heading are one column, with one unit" {
  spellings = ["n_rate_kg_n_ha", "N rate (kg N/ha)", "N rate kg (N/ha)", "N RATE [KG N/HA]"]
  texts = spellings.map(heading => table_of(heading, "", 150))
  expect sides_in(texts) == []
  expect sides_in(texts + [table_of("N rate (lb N/ac)", "", 135)])
    == ["labeled kg N/ha, values near 150", "labeled lb N/ac, values near 135"]
}

test "brackets count as a word when another spelling takes their unit away" {
  names = ["Seed weight Mg", "Seed weight (mg)", "Seed weight (g)"]
  expect sides_in(names.map(heading => table_of(heading, "", 5)))
    == ["labeled mg, values near 5", "labeled g, values near 5"]
}

test "brackets with a slash outrank a capital" {
  texts = ["Price USD/T", "Price (USD/T)"].map(heading => table_of(heading, "", 5))
  expect survey_of_years(texts).layouts[0].columns[2].unit()?.shown == "USD/T"
}

test "a spelling without the brackets or the colon has the same serial number, and the same unit" {
  spellings = ["temp_f_lgr_s_n_7", "Temp °F (LGR S/N 7)", "Temp °F (LGR S/N: 7)"]
  texts = spellings.map(heading => table_of(heading, "", 20))
  expect sides_in(texts) == []
  found = survey_of_years(texts + [table_of("Temp °C", "", 20)])
  expect found.warnings[0].sides.map(side => (side.unit?.shown, side.files))
    == [("°F", [0, 1, 2]), ("°C", [3])]
}
