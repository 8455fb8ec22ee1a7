import ./export
import ./fixtures { needed_guesses, soil_tests, survey_of, survey_of_years }
import ./report

test "advice asks for the possible renames that it needs, directly or in a chain" {
  found = survey_of(soil_tests)
  expect report.render(found, false).ends_with("""
    L1 + L2 (2 files): can be stacked on all columns
        but first confirm Soil P (ppm) → Soil K (ppm)
    L3 + L4 (2 files): can be stacked on all columns
    L1 + L2 + L3 + L4 (4 files): can be stacked on Plot, pH, Avail soil K (ppm)
        but first confirm Soil P (ppm) → Soil K (ppm)

    """)

  document = export.render(found)
  expect document.count(`"warnings":[],"confirm":[["soil p ppm","soil k ppm"]]}`) == 2
  expect document.count("confirm") == 2
}

test "renames are to be confirmed before units are settled" {
  found = survey_of([
    ("Ames/2005.csv", "Day,Wind (knots),Rain (mm)\n1,5.8,4.5\n2,6.2,5.5\n3,6.6,6.5\n"),
    ("Ames/2008.csv", "Day,Wind (m/s),Rain (mm)\n1,3.0,4.5\n2,3.2,5.5\n3,3.4,6.5\n"),
  ])

  expect report.render(found, false).ends_with("""
    L1 + L2 (2 files): can be stacked on all columns
        but first confirm Wind (knots) → Wind (m/s)
        but first settle the units of Wind (knots) / Wind (m/s) (W1)

    """)
}

test "a chain may lead through a heading that isn't stacked" {
  chains = Chains([("a", "b"), ("c", "b"), ("c", "d"), ("b", "e")].map(((from, to)) => {
    Rename { from, to, earlier: 0, later: 1 }
  }))

  expect chains.between("a", Set.of(["a", "c"])).sorted() == [0, 1]
  expect chains.between("d", Set.of(["d", "c", "e"])).sorted() == [1, 2, 3]
  expect chains.between("f", Set.of(["f"])).is_empty()
}

type Heading = yld | yield | ertrag | rendement | oogst
type Other = oil | clay | sand

test "advice asks for just the possible renames that its headings fall apart without" (
  tables: List<(Heading, Other?)>,
) {
  found = survey_of_years(tables.map(((heading, other)) => {
    (name, value) = if other is some(own) { (",{own.name}", ",40") } else { ("", "") }
    "plot,height,{heading.name}{name}\n1,900,5{value}\n2,900,5{value}\n"
  }))

  for set in found.combinations { expect set.to_confirm == needed_guesses(set, found) }
}
