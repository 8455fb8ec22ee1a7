import ./fixtures { sample_of, survey_of }
import ./headings
import ./headings/names

fn column_of(heading: Str, cells: Str, unit: Str = "") -> Suspect {
  key = headings.key_of(heading)
  sample = sample_of(cells.words().list())
  suspect(Column {
    key,
    heading,
    name: names.name_of(heading, key),
    unit_below: stated.in_cell(unit),
    sample,
  })
}

fn by_name(a: Str, b: Str) -> List<Clue>? { compare(column_of(a, ""), column_of(b, "")) }
fn by_values(a: Str, b: Str) -> List<Clue>? { compare(column_of("x", a), column_of("y", b)) }

test "abbreviations, added words and slips are similar names" {
  (a, b) = each(
    ("yld", "Grain yield (t/ha)"),
    ("plant height", "ht"),
    ("tmax", "temp_max"),
    ("TKW", "thousand kernel weight"),
    ("yeild", "yield"),
    ("soil n", "soil nitrogen"),
  )
  expect by_name(a, b) == [:similar_name] and by_name(b, a) == [:similar_name]
}

expect by_name("PlotID", "plot_id") == [:same_name]
expect by_name("yield (kg/ha)", "yield (t/ha)") == [:same_name]
expect by_name("p", "ph") == [] and by_name("total n", "total p") == []

test "some names rule a rename out" {
  (a, b) =
    each(("tmin", "tmax"), ("depth 10", "depth 20"), ("height", "moisture"), ("plot", "yield"))
  expect by_name(a, b) is none and by_name(b, a) is none
}

test "values support a rename, say nothing, or rule it out" {
  expect by_values("4 5 6", "4.5 5.5 7") == [:similar_numbers]
  expect by_values("oats rye corn", "Rye Oats Corn Rice") == [:same_words]
  expect by_values("2004-08-01", "2005-08-20") == [:same_season]
  expect by_values("4 5 6", "8 9 10") == [] and by_values("oats", "rye") == []
  expect by_values("4 5 6", each("40 50 60", "oats rye", "2004-08-01")) is none
  expect compare(column_of("yld", "4000 5000"), column_of("yield", "4 5"))
    == [:similar_name, :converted_numbers]
}

test "values in units that can't be converted are no evidence either way" {
  later = column_of("yield", each("4 5 6", "400 500 600", "4000 5000 6000"), "cwt/ac")
  expect compare(column_of("yld", "4 5 6", each("t/ha", "ton/ac")), later) == [:similar_name]
  expect compare(column_of("height", "4 5 6", "hands"), later) is none
}

test "values in one unfamiliar unit are evidence" {
  earlier = column_of("x", "4 5 6", "MJ/m2")
  expect compare(earlier, column_of("y", "4 5 6", "mj/m²")) == [:similar_numbers]
  expect compare(earlier, column_of("y", "40 50 60", "mj/m²")) is none
}

expect compare(column_of("weight", "4000", "kg/ha"), column_of("weight", "2", "ton/ac"))
  == [:same_name]

fn timing_of(old_years: Str, new_years: Str) -> Clue? {
  old_text = "year,a\n{old_years.replace(" ", ",1\n")},1\n"
  new_text = "year,b\n{new_years.replace(" ", ",1\n")},1\n"
  found = survey_of([("Ames/a.csv", old_text[..]), ("Ames/b.csv", new_text[..])])
  timing(found.layouts[0], found.layouts[1])
}

expect timing_of("2000 2004", "2005 2009") == :succession
expect timing_of("2000 2004", "2004 2009") is none
expect timing_of("2000 2008", "2004 2009") == :concurrent
