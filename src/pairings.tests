import ./fixtures { plots, soil_tests, survey_of, survey_of_years, unused_lines }
import ./report
import ./survey { Survey }

fn renames_in(found: Survey) -> List<Text> {
  found.renames.map(rename => "{rename.from} > {rename.to}")
}

test "different headings aren't stacked, even through a chain of renames" {
  found = survey_of(soil_tests, "different | soil_p_ppm | Avail soil K (ppm)\n")
  expect renames_in(found) == ["soil k ppm > avail soil k ppm"]
  text = report.render(found, false)
  expect text.contains("└─ L2 (2006)  added Soil K (ppm); removed Soil P (ppm)\n")
  expect text.ends_with("""
    =========
    L3 + L4 (2 files): can be stacked on all columns
    L1 + L2 + L3 + L4 (4 files): can be stacked on Plot, pH

    """)
}

test "a different line settles a tie" {
  texts: List<Text> = ["yield,plot\n4,1\n5,2\n", "plot,yield a,yield b\n1,4,4\n2,5,5\n"]
  expect renames_in(survey_of_years(texts, "different|yield a|yield")) == ["yield > yield b"]
}

test "different headings get no warning, though they differ only in their units" {
  texts = [plots("N (%)", 2.0), plots("N (kg/ha)", 90.0)]
  expect survey_of_years(texts).warnings.size == 1
  expect survey_of_years(texts, "different|N (%)|N (kg/ha)").warnings.is_empty()
}

test "a different line is unused only if a heading is in no layout" {
  found = survey_of(
    soil_tests + [("cut.csv", "Plot,Sand\n1,2\n\u{0}")],
    "different|Plot|pH\ndifferent|Plot|Sand\ndifferent|Silt|pH",
  )

  expect unused_lines(found) == [2, 3]
}

test "same lines are renames whatever the evidence, in their lines' order" {
  found = survey_of(
    [
      ("Ames/2005.csv", "Plot,Variety,Yld\n1,Apollo,5200\n2,Brock,5400\n3,Cadenza,5300\n"),
      ("Kiel/2006.csv", "Parzelle,Sorte,Ertrag\n1,Akteur,5.3\n2,Bussard,5.5\n3,Cubus,5.1\n"),
    ],
    """
      # Kiel writes in German
      same | Ertrag | yld

      same|Plot|Parzelle
        same | Variety | Sotre
      same | Variety | Sorte
      """,
  )

  expect report.render(found, false) == """
    2 files: 2 in 2 layouts, 0 unassigned

    Family tree
    ===========
    L1 (2005)  Plot | Variety | Yld
    └─ L2 (2006)  renamed Plot → Parzelle; renamed Variety → Sorte; renamed Yld → Ertrag

    Layouts
    =======
    L1  Plot | Variety | Yld
        Ames: 1 file, 2005
    L2  Parzelle | Sorte | Ertrag
        Kiel: 1 file, 2006

    Apparent renames
    ================
    Yld → Ertrag (confirmed, L1 to L2)
        decided on line 2
    Plot → Parzelle (confirmed, L1 to L2)
        decided on line 4
    Variety → Sorte (confirmed, L1 to L2)
        decided on line 6

    Unit warnings
    =============
    W1  Yld / Ertrag seems to have changed units
        values near 5300
            Ames: 1 file, 2005
        values near 5.3, 1000 times smaller, as if in t/ha rather than kg/ha
            Kiel: 1 file, 2006

    Combining
    =========
    L1 + L2 (2 files): can be stacked on all columns
        but first settle the units of Yld / Ertrag (W1)

    Unused decisions
    ================
    line 5: same | Variety | Sotre

    """
}

test "a guess gives way to a same line, and doesn't stand in the way of the next best" {
  texts: List<Text> = ["yield,plot,yld\n4,1,4\n5,2,5\n", "plot,yield a,yield b\n1,4,4\n2,5,5\n"]
  expect renames_in(survey_of_years(texts)) == ["yld > yield a", "yield > yield b"]
  expect renames_in(survey_of_years(texts, "same|yld|yield b"))
    == ["yld > yield b", "yield > yield a"]
}

test "a confirmed rename helps to relate two layouts" {
  texts: List<Text> = ["plot,yld,a,b\n1,4,1,90\n2,5,1,90\n", "plot,yield,c,d\n1,4,x,x\n2,5,y,y\n"]
  expect renames_in(survey_of_years(texts)).is_empty()
  expect renames_in(survey_of_years(texts, "same|a|c")) == ["a > c", "yld > yield"]
}

test "a confirmed rename needs no confirming" {
  found = survey_of(soil_tests, "same|Soil P (ppm)|{each("Soil K (ppm)", "Avail soil K (ppm)")}")
  expect found.renames.size == 2 and found.combinations.size == 3
  expect found.combinations.all(set => set.to_confirm.is_empty())
}

test "any header that rules out a rename refuses a same line" {
  witness =
    each("Soil P ppm,Soil K ppm\n1,2\n\u{0}", "a,b\n1,2\n3,4\n\nSoil P ppm,Soil K ppm\n3,4\n")
  expect survey_of(
    soil_tests + [("x.csv", witness)],
    "same|Soil P (ppm)|Soil K (ppm)",
  ) fails Refusal { line: 1, problem: :side_by_side("x.csv") }
}
