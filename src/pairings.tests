import ./fixtures { plots, soil_tests, survey_of, survey_of_years, unused_lines }
import ./report
import ./survey { Survey }

fn renames_in(found: Survey) -> List<Text> {
  found.renames.map(rename => "{rename.from} > {rename.to}")
}

test "different headings aren't stacked, even through a chain of renames" {
  found = survey_of(soil_tests, "different | soil_p_ppm | Avail soil K (ppm)\n")
  expect renames_in(found) == ["soil k ppm > avail soil k ppm"]
  text = report.render(found, false)
  expect text.contains("└─ L2 (2006)  added Soil K (ppm); removed Soil P (ppm)\n")
  expect text.ends_with("""
    =========
    L3 + L4 (2 files): can be stacked on all columns
    L1 + L2 + L3 + L4 (4 files): can be stacked on Plot, pH

    """)
}

test "a different line settles a tie" {
  texts: List<Text> = ["yield,plot\n4,1\n5,2\n", "plot,yield a,yield b\n1,4,4\n2,5,5\n"]
  expect renames_in(survey_of_years(texts, "different|yield a|yield")) == ["yield > yield b"]
}

test "different headings get no warning, though they differ only in their units" {
  texts = [plots("N (%)", 2.0), plots("N (kg/ha)", 90.0)]
  expect survey_of_years(texts).warnings.size == 1
  expect survey_of_years(texts, "different|N (%)|N (kg/ha)").warnings.is_empty()
}

test "a different line is unused only if a heading is in no layout" {
  found = survey_of(
    soil_tests + [("cut.csv", "Plot,Sand\n1,2\n\u{0}")],
    "different|Plot|pH\ndifferent|Plot|Sand\ndifferent|Silt|pH",
  )

  expect unused_lines(found) == [2, 3]
}
